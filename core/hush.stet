// Times the quiet that the receiver is in, which may reach much further back than a block's view.
import ./scores { block_frames }
import ./silence { Quiet, edge_frames }

// A quiet that the audio can't explain is given 20 s.
const patience_blocks = 100

pub type Hush {
  // How many quiet blocks in a row came just before the next one.
  pub readonly count: Size = 0,
}

pub fn Hush.new() -> Hush { Hush {} }

// Takes in the next block.
pub fn Hush.add(edit self, found: Quiet?) {
  @count = if found is none { 0 } else { @count + 1 }
}

// Returns whether the next block is past the first 20 s of the quiet.
pub fn Hush.is_long(self) -> Bool { @count >= patience_blocks }

// Returns whether the next block may be in a pause of under 20 s, with the soft speech beside it.
pub fn Hush.may_be_short_pause(self, quiet: Quiet) -> Bool {
  length = @count * block_frames + quiet.stretch.end - quiet.block.start
  not @is_long() or length <= patience_blocks * block_frames + edge_frames
}
