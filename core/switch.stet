// Tells when the receiver's quiet may be a switch from a pause in one feed to a pause in the next.
// Either feed alone may then have sound that's missing from it, at every delay.
import ./frames { Span, Track }
import ./schedule { Outlook, changeover_blocks, recent_blocks }
import ./scores { block_frames }
import ./silence { Quiet }

const changeover_frames = changeover_blocks * block_frames

// Returns whether there's a change nearby, and a transmitter that made it at the right moment would
// have been quiet for the whole stretch. It may as well stay on each feed while that's pausing.
pub fn may_be_switch(outlook: Outlook, quiet: Quiet, feeds: [Track], delays: Span) -> Bool {
  proved require every feed in feeds { feed.holds_views(quiet.block.start, delays) }
  claim if outlook.feeds[55] is some(feed)
      and feed < feeds.size
      and not outlook.is_changeover()
      and quiet.will_lose_sound(feeds[feed], delays) {
    not result
  }

  var start = quiet.stretch.start, has_change = false
  for offset in 1 - recent_blocks..changeover_blocks + 1 {
    // After a changeover, the old feed explains none of the quiet from the block on.
    invariant outlook.is_changeover() or start <= quiet.block.start

    before = outlook.at(offset - 1)
    if outlook.at(offset) == before { continue }
    change = quiet.block.start + offset * block_frames
    span = Span { start, end: max(start, min(change + changeover_frames, quiet.stretch.end)) }
    start = if before is some(feed) {
      pause_end(quiet, feeds[feed], span, delays)
    } else {
      span.end
    }

    if start < change - changeover_frames { return false }
    has_change = true
  }

  if not has_change { return false }
  last = outlook.at(changeover_blocks) else return true
  quiet.may_have_paused(feeds[last], start, delays)
}

// Returns how far into a span of the stretch the feed may have been pausing, at one of the delays.
fn pause_end(quiet: Quiet, feed: Track, span: Span, delays: Span) -> Int {
  proved require feed.holds_views(quiet.block.start, delays)
  proved require quiet.stretch.start <= span.start <= span.end <= quiet.stretch.end
  claim span.start <= result <= span.end

  var end = span.start
  for delay in delays.start..delays.end {
    while end + block_frames <= span.end {
      longer = Span { start: span.start, end: end + block_frames }
      if quiet.has_lost_sound(feed, longer.earlier(delay)) { break }
      end = longer.end
    }
  }

  end
}
