// Tells what a block shows of the expected feed's own sound, since a match may rest on less.
import ./frames { Track }
import ./scores { block_frames, frames_near, frames_of }
import ./silence { Quiet, count_sound, has_pause_in, static_frames }

pub type Presence =
  // The feed really pauses.
  | pause
  // Its sound is heard in this very block.
  | heard
  // Its sound isn't heard, but passes for a pause: it's too soft to hear, or at the edge of one.
  | faint
  // Its sound is loud enough to hear, and the quiet receiver lacks it.
  | missing
  | unknown

// Returns whether the feed has sound that may not have been sent.
pub fn Presence.is_lost(self) -> Bool { self is :faint | :missing }

// Returns whether a match here is only a shared pause, which needs no working transmitter.
pub fn Presence.passes_for_pause(self) -> Bool { self is :pause | :faint }

// `is_audible` says whether the feed fits the second around the block, at this delay.
pub fn Presence.of(
  block: Int,
  found_quiet: Quiet?,
  is_audible: Bool,
  received: Track,
  feed: Track,
  delay: Int,
  pause_db: Int,
) -> Presence {
  proved require received.holds_view(10 * block) and feed.holds_view(10 * block - delay)
  proved require if found_quiet is some(quiet) { quiet.block.start == 10 * block }
  spec first = 10 * block
  spec start = first - delay

  claim (result is :pause)
    == (feed.touches_pause(start, start + 10, pause_db)
      and feed.sound_count(start, start + 10, pause_db) <= 3)
  claim if result is :heard { is_audible }
  claim if not is_audible and found_quiet is some(quiet) and quiet.is_shared_pause(feed, delay) {
    result.passes_for_pause()
  }

  claim if not is_audible
      and found_quiet is some(quiet)
      and feed.sound_count(start, start + 10, quiet.softest_audible_db)
        > received.sound_count(first, first + 10, quiet.faintest_sound_db) + 3 {
    result is :pause or result.is_lost()
  }

  // A pause may have as many loud frames at its edge as a quiet block may.
  sent = frames_of(block).earlier(delay)
  if count_sound(feed, sent, pause_db, block_frames) <= static_frames
      and has_pause_in(feed, sent, pause_db) {
    return :pause
  }

  quiet = found_quiet else return if is_audible { :heard } else { :unknown }
  is_missing = quiet.lacks_sound(received, feed, delay)

  // All sound stops and starts much alike, so the edge of a pause can fit though it wasn't sent.
  if is_missing and has_pause_in(feed, frames_near(block).earlier(delay), pause_db) {
    return :faint
  }

  if is_audible { return :heard }
  if quiet.is_shared_pause(feed, delay) { return :faint }
  if is_missing { :missing } else { :unknown }
}
