// Times the quiet that the receiver is in, which may reach much further back than a block's view.
import ./frames { Span, Track }
import ./schedule { changeover_blocks }
import ./scores { block_frames, frames_of }
import ./silence { Quiet, block_level, count_sound, edge_frames, least_dead_frames, static_frames }

// A quiet that the audio can't explain is given 20 s.
const patience_blocks = 100

pub type Hush {
  // How many quiet blocks in a row came just before the next one.
  pub readonly count: Size = 0,
  // Whether the receiver had sound before them, or has been quiet from the start.
  pub readonly follows_sound: Bool = false,
  // How many of them have passed since the studio's sound was first due, at the latest delay.
  pub readonly overdue_count: Size = 0,
  // The same for sound that can't have come before the quiet, at any delay.
  pub readonly missed_count: Size = 0,
  // Whether any of that sound has been the present feed's, since the last changeover.
  pub readonly misses_feed: Bool = false,
  // Whether the usual rules have found dead air in the quiet, or a feed after its first 20 s.
  pub readonly is_explained: Bool = false,
  // A block below this level is still the receiver's noise. It's none in the quiet's first 2 s.
  sound_db: Int? = none,
}

pub fn Hush.new() -> Hush { Hush {} }

// Takes in a block that isn't quiet. Hiss that has only wavered over the limit doesn't end a quiet.
pub fn Hush.add_sound(edit self, block: Int, received: Track) {
  proved require received.holds_view(10 * block)

  if @sound_db is some(limit)
      and block_level(received, frames_of(block)) is some(level)
      and level < limit {
    @count_block(is_due: false, is_missed: false)
  } else {
    @end()
  }
}

pub fn Hush.end(edit self) { self = Hush { follows_sound: true } }

pub spec fn Hush.has_ended(self) -> Bool { self == Hush { follows_sound: true } }

// Which of the expected feed's sound a transmitter that follows the schedule owes the receiver.
pub type Debt =
  // None, since what would arrive now at the latest delay was sent before its slot began.
  | nothing
  // It's in the slot, but at some delay it comes in a changeover, when the switch may not be made.
  | maybe
  | all

// `age` is the number of blocks since the latest change, if there has been one.
pub fn Debt.new(age: Int?, is_changeover: Bool, reach: Size) -> Debt {
  if age is some(blocks) {
    if blocks * block_frames < reach { return :nothing }
    if (blocks - changeover_blocks) * block_frames < 2 * reach { return :maybe }
  }

  if is_changeover { :maybe } else { :all }
}

// Takes in a quiet block. `delays` are those at which the expected `feed` is searched for.
pub fn Hush.add_quiet(edit self, quiet: Quiet, feed: Track, delays: Span, debt: Debt) {
  proved require feed.holds_views(quiet.block.start, delays)

  // Less sound than this could be split between two blocks, and pass for static in both.
  latest = delays.end - 1
  sound_count = count_sound(feed, quiet.block.earlier(latest), quiet.audible_db, block_frames)
  is_due = debt is not :nothing and sound_count > 2 * static_frames
  is_missed = is_due
    and debt is :all
    and (not @follows_sound or @count * block_frames >= latest - delays.start)
  @count_block(is_due, is_missed)
  if @count * block_frames >= least_dead_frames { @sound_db = quiet.clear_sound_db() }
}

fn Hush.count_block(edit self, is_due: Bool, is_missed: Bool) {
  @count += 1
  if is_due or @overdue_count > 0 { @overdue_count += 1 }
  if is_missed or @missed_count > 0 { @missed_count += 1 }
  if is_missed { @misses_feed = true }
}

// Takes in a changeover. The quiet carries on, but the new feed's sound has yet to be missed.
pub fn Hush.change_feed(edit self) { @misses_feed = false }

// Notes that the quiet hasn't been overlooked.
pub fn Hush.explain(edit self) { @is_explained = true }

// Returns whether the next block is past the first 20 s of the quiet.
pub fn Hush.is_long(self) -> Bool { @count >= patience_blocks }

// Returns whether it's also 20 s past the latest time at which the studio's sound could have come.
pub fn Hush.is_overdue(self) -> Bool { @missed_count > 0 and @overdue_count >= patience_blocks }

// Returns whether nothing explains the quiet, though sound has been missing for 20 s longer than a
// jump of `reach` frames could account for.
pub fn Hush.is_overlooked(self, reach: Size) -> Bool {
  not @is_explained and (@missed_count - patience_blocks) * block_frames >= reach
}

// Returns whether the next block may be in a pause of under 20 s, with the soft speech beside it.
pub fn Hush.may_be_short_pause(self, quiet: Quiet) -> Bool {
  length = @count * block_frames + quiet.stretch.end - quiet.block.start
  not @is_long() or length <= patience_blocks * block_frames + edge_frames
}
