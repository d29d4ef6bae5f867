// Tells what a block shows of the expected feed's own sound, since a match may rest on less.
import ./frames { Track }
import ./scores { block_frames, frames_of }
import ./silence { Quiet, count_sound, has_pause_in, static_frames }

pub type Presence =
  // The feed really pauses.
  | pause
  // Its sound is heard in this very block.
  | heard
  // Its sound isn't heard, and is so soft that it passes for a pause in the quiet receiver.
  | faint
  | unknown

// `is_audible` says whether the feed fits the second around the block, at this delay.
pub fn Presence.of(
  block: Int,
  found_quiet: Quiet?,
  is_audible: Bool,
  feed: Track,
  delay: Int,
  pause_db: Int,
) -> Presence {
  proved require feed.holds_view(10 * block - delay)
  proved require if found_quiet is some(quiet) { quiet.block.start == 10 * block }

  // A pause may have as many loud frames at its edge as a quiet block may.
  sent = frames_of(block).earlier(delay)
  if count_sound(feed, sent, pause_db, block_frames) <= static_frames
      and has_pause_in(feed, sent, pause_db) {
    return :pause
  }

  if is_audible { return :heard }
  quiet = found_quiet else return :unknown
  if quiet.is_shared_pause(feed, delay) { :faint } else { :unknown }
}
