// Tells whether two feeds carry the same audio. Their scores can't show that. The loudness of
// chords or applause changes faster than a frame, so the feed whose frames line up best with the
// receiver's can score far more than its twin. Summed over a block, their patterns still agree.
import ./frames { Frame, Span, Track, band_count, pattern_length }
import ./scores { block_frames }

// What each frame adds to a strength or a difference, if a full pattern lasts for a whole block.
const full = block_frames * pattern_length * pattern_length

// Twins differ by up to about 1.5% of that. In sound that changes fast, such as applause, other
// audio hardly differs by more, since most of its pattern cancels within a block. There a twin is
// told by differing less than the feed does from silence.
fn most_difference(feed: Track, span: Span) -> Int {
  proved require feed.holds(span.start, span.end)

  whole = full * (span.end - span.start)
  min(whole * 3 / 100, strength(feed, span) * 2 / 5 + whole / 250)
}

// Returns whether some received blocks may have the same audio from `feed` at `delay` as from
// `other` at one of the `delays`.
pub fn is_twin(
  blocks: Span,
  feed: Track,
  delay: Int,
  other: Track,
  delays: Span,
  pause_db: Int,
) -> Bool {
  proved require feed.holds(blocks.start - delay, blocks.end - delay)
  proved require other.holds(blocks.start - (delays.end - 1), blocks.end - delays.start)

  span = blocks.earlier(delay)
  limit = most_difference(feed, span)
  any other_delay in delays.start..delays.end {
    difference(feed, span, other, other_delay - delay, pause_db, limit) < limit
  }
}

// Returns whether a feed would be the twin of an idle one.
pub fn is_idle(blocks: Span, feed: Track, delay: Int, pause_db: Int) -> Bool {
  proved require feed.holds(blocks.start - delay, blocks.end - delay)

  var idle = Track.new()
  idle.close()
  is_twin(blocks, feed, delay, idle, Span { start: 0, end: 1 }, pause_db)
}

// Adds up the square of the feed's pattern in each block.
fn strength(feed: Track, span: Span) -> Int {
  proved require feed.holds(span.start, span.end)

  var total = 0
  for start in span.start..span.end by block_frames {
    for band in 0..band_count {
      var sum = 0
      for index in start..min(start + block_frames, span.end) {
        sum += Int(feed.at(index).pattern[band])
      }

      total += sum * sum
    }
  }

  total
}

// Adds up the squared difference between the feeds' patterns in each block, and stops at `enough`.
fn difference(feed: Track, span: Span, other: Track, lag: Int, pause_db: Int, enough: Int) -> Int {
  proved require feed.holds(span.start, span.end)
  proved require other.holds(span.start - lag, span.end - lag)

  var total = 0
  for start in span.start..span.end by block_frames {
    var sums = [0; band_count]
    for index in start..min(start + block_frames, span.end) {
      (first, second) = (feed.at(index), other.at(index - lag))
      if not can_differ(first, second, pause_db) { continue }
      for band in 0..band_count {
        sums[band] += Int(first.pattern[band]) - Int(second.pattern[band])
      }
    }

    total += sums.sum(sum => sum * sum)
    if total >= enough { break }
  }

  total
}

// What either feed skipped may have been the same. The pattern of a pause is left from the sound
// before it, which may have been skipped too.
fn can_differ(first: Frame, second: Frame, pause_db: Int) -> Bool {
  not first.is_unsure
    and not second.is_unsure
    and [first, second].any(frame => frame.level is some(level) and level >= pause_db)
}
