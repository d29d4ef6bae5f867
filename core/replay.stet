// Tells when the receiver's quiet may be a pause that a network jump is playing again.
part proofs/replay

import ./frames { Span, Track }
import ./scores { block_frames, frames_of }
import ./silence { Quiet, count_sound, has_pause_in, may_be_pause, static_frames }

// What the feed has been doing, at the delay last heard, since the receiver went quiet.
pub type Lull {
  pub readonly pause_db: Int,
  // The largest jump, in frames.
  pub readonly reach: Size,
  // For how many frames the feed has had nothing to hear, and the received frame that ended them.
  length: Size = 0,
  end: Int = 0,
  // The received frame at which the longest possible replay would end.
  replay_end: Int = 0,
  // Whether the feed's sound has gone missing. No jump can be heard after that, so later pauses
  // don't put off the alarm.
  is_cut: Bool = false,
}

pub fn Lull.new(pause_db: Int, reach: Size) -> Lull { Lull { pause_db, reach } }

// Takes in a block that isn't quiet. A crash of static in a pause changes nothing.
pub fn Lull.add_sound(edit self, block: Int, feed: Track, delay: Int) {
  proved require feed.holds_view(10 * block - delay)
  claim @wait()
    == (old self).wait().after(step_of(block, none, feed, feed, delay, @pause_db), block, @reach)
  claim @pause_db == old @pause_db and @reach == old @reach

  if not may_be_pause(feed, frames_of(block).earlier(delay), @pause_db) {
    self = Lull.new(@pause_db, @reach)
  }
}

pub fn Lull.add_quiet(edit self, quiet: Quiet, received: Track, feed: Track, delay: Int) {
  proved require received.holds_view(quiet.block.start)
    and feed.holds_view(quiet.block.start - delay)
  claim every block: Int {
    if quiet.block.start == 10 * block {
      @wait() == (old self).wait()
        .after(step_of(block, quiet, received, feed, delay, @pause_db), block, @reach)
    }
  }

  if @is_cut { return }

  sent = quiet.block.earlier(delay)
  if count_sound(feed, sent, quiet.softest_audible_db, block_frames) > static_frames {
    (@length, @is_cut) = (0, quiet.lacks_sound(received, feed, delay))
    return
  }

  (@length, @end) = (@length + block_frames, quiet.block.end)
  if has_pause_in(feed, sent, @pause_db) {
    @replay_end = max(@replay_end, @end + min(@length, @reach))
  }
}

// Returns whether the quiet began in a pause, and hasn't yet outlasted a second playing of it.
pub fn Lull.may_be_repeating(self, quiet: Quiet) -> Bool { quiet.block.start < @replay_end }

// Returns whether the feed is pausing, at one of the `delays`, for all of the quiet after the lull.
// A jump may land in a different pause from the one that it left.
pub fn Lull.may_have_jumped(self, quiet: Quiet, feed: Track, delays: Span) -> Bool {
  proved require feed.holds_views(quiet.block.start, delays) and @wait().end <= quiet.block.start
  claim if quiet.will_lose_sound(feed, delays) { not result }
  claim if not result {
    every delay in delays.start..delays.end {
      if feed.is_within(quiet.block.start - delay) {
        feed.has_sound(
          max(quiet.stretch.start, @end) - delay,
          quiet.stretch.end - delay,
          quiet.audible_db,
        )
      }
    }
  }

  quiet.may_have_paused(feed, max(quiet.stretch.start, @end), delays)
}
