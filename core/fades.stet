// Measures how weak the program is, from just a second of it. That's too little for a match, but
// it may be all that's heard between a pause and the bottom of a fade.
import ./frames { Span, Track, frames_per_second, pattern_length }
import ./scores { block_frames, frames_near, frames_of, product, view_blocks }
import ./silence { block_level, gain_at }

// How much louder the receiver is than the feed, in dB.
pub data Gain {
  decibels: Int,
  // Whether the patterns show that it's the feed's sound. Otherwise it may be a burst of noise.
  is_certain: Bool,
}

// A crash of static, or the edge of dead air, has fewer frames than this.
const least_frames = 5

// A frame has to be this far above the noise, since the patterns of a sound outlast it.
const least_rise_db = 2

// Returns the gain in the second around a block, if the feed's loud frames can be heard there.
// Frames that are lost in the noise don't count, so the start of dead air is no fade.
pub fn gain_near(block: Int, received: Track, feed: Track, delay: Int, loud_db: F64) -> Gain? {
  proved require received.holds_view(10 * block) and feed.holds_view(10 * block - delay)

  span = frames_near(block)
  is_certain = is_alike(span, received, feed, delay)
  later = levels_later(block, received)
  noise_db = try later.min()
  sinking_db = (try later.max()) + sinking_margin_db

  var gains = List<Int>()
  for index in span.start..span.end {
    (heard, sent) = (received.at(index), feed.at(index - delay))
    heard_db = heard.level else continue
    sent_db = sent.level else continue
    if F64(sent_db) < loud_db or heard_db < noise_db + least_rise_db { continue }

    // Static, a fast fade or a jump spoils the patterns. But sound that's louder than all that
    // follows it isn't the receiver's noise either.
    agrees = is_certain and 2 * product(heard, sent) > pattern_length * pattern_length
    if agrees or is_sustained(received, index, sinking_db) { gains.push(heard_db - sent_db) }
  }

  if gains.size < least_frames { return none }

  // If the delay has jumped, soft frames are set against loud ones, so this leans to the high side.
  gains.sort()
  Gain { decibels: gains[gains.size * 3 / 4], is_certain }
}

// A steady sound changes by no more than this in a second.
const steady_db = 4

// A fade in one may sink by this much. The start of dead air loses more.
const steady_fade_db = 10

// Returns the gain in the second around a block, if the feed and the receiver are both steady
// there. Such sound has too little pattern to show that it's the feed's, and hiss is steady too.
pub fn steady_gain_near(block: Int, received: Track, feed: Track, delay: Int) -> Gain? {
  proved require received.holds_view(10 * block) and feed.holds_view(10 * block - delay)

  if not is_steady(feed, frames_near(block).earlier(delay)) { return none }
  if not is_steady(received, frames_near(block), steady_fade_db) { return none }
  heard_db = try block_level(received, frames_of(block))
  sent_db = try block_level(feed, frames_of(block).earlier(delay))
  Gain { decibels: heard_db - sent_db, is_certain: false }
}

// Returns the gain in the second around a block, if the feed has a steady sound there, and the
// receiver is heard to have that very sound. So unlike the gain above, this can show a recovery.
pub fn heard_steady_gain(block: Int, received: Track, feed: Track, delay: Int) -> Int? {
  proved require received.holds_view(10 * block) and feed.holds_view(10 * block - delay)

  span = frames_near(block)
  if not is_steady(feed, span.earlier(delay)) { return none }

  // Held chords have some pattern. But so has hiss, for 2 s after a louder sound has stopped.
  settled = Span { start: span.start - 2 * frames_per_second, end: span.end }
  is_heard = is_same_tone(span, received, feed, delay)
    or (is_alike(span, received, feed, delay) and is_steady(received, settled, steady_fade_db))
  if not is_heard { return none }

  var gains = List<Int>()
  for index in span.start..span.end {
    if gain_at(index, received, feed, delay) is some(gain) { gains.push(gain) }
  }

  // Dead air may begin within the second, so this leans to the high side.
  gains.sort()
  gains.get(gains.size * 3 / 4)
}

// Noise pulls a weak tone's pitch by up to this much.
const pitch_slack = 2

// Returns whether the receiver has the feed's tone in three quarters of a span. Another station's
// notes may have its pitch, but their level wavers from frame to frame.
fn is_same_tone(span: Span, received: Track, feed: Track, delay: Int) -> Bool {
  proved require received.holds(span.start - 1, span.end)
  proved require feed.holds(span.start - delay, span.end - delay)

  var count = 0
  for index in span.start..span.end {
    heard = received.at(index)
    pitch_gap = Int(heard.pitch else continue) - Int(feed.at(index - delay).pitch else continue)
    step_db = (heard.level else continue) - (received.at(index - 1).level else continue)
    count += Int(pitch_gap.abs() <= pitch_slack and step_db.abs() <= 1)
  }

  4 * count >= 3 * (span.end - span.start)
}

// Returns whether every block in a span was supplied, and their levels are within a range.
pub fn is_steady(track: Track, span: Span, range_db: Int = steady_db) -> Bool {
  proved require track.holds(span.start, span.end)

  var levels = List<Int>()
  for start in span.start..span.end by block_frames {
    block = Span { start, end: min(start + block_frames, span.end) }
    levels.push(block_level(track, block) else return false)
  }

  levels.all(first => levels.all(second => first - second <= range_db))
}

// Hiss doesn't reach this correlation with a feed, and a program that's no louder than hiss does.
const least_correlation = 0.42

// Another station can, but its patterns are strong, and the feed seldom explains this much of them.
const least_share = 0.55

fn is_alike(span: Span, received: Track, feed: Track, delay: Int) -> Bool {
  proved require received.holds(span.start, span.end)
  proved require feed.holds(span.start - delay, span.end - delay)

  var shared = 0, heard_whole = 0, sent_whole = 0
  for index in span.start..span.end {
    (heard, sent) = (received.at(index), feed.at(index - delay))
    shared += product(heard, sent)
    heard_whole += product(heard, heard)
    sent_whole += product(sent, sent)
  }

  F64(shared) > least_correlation * (F64(heard_whole) * F64(sent_whole)).sqrt()
    and F64(shared) > least_share * F64(heard_whole)
}

// A fade is given 2 s to sink. Other stations and wavering noise seldom drop by this margin and
// stay there.
pub const sinking_blocks = 10
const sinking_margin_db = 4

fn levels_later(block: Int, received: Track) -> List<Int> {
  proved require received.holds_view(10 * block)

  var levels = List<Int>()
  for later in block + sinking_blocks..block + view_blocks {
    if block_level(received, frames_of(later)) is some(level) { levels.push(level) }
  }

  levels
}

// Returns whether a frame reaches a level, and so does more of its block than static would.
fn is_sustained(received: Track, index: Int, level_db: Int) -> Bool {
  proved require received.holds(index - 10, index + 10)

  received.at(index).level is some(own)
    and own >= level_db
    and block_level(received, frames_of(index.floor_div(block_frames))) is some(level)
    and level >= level_db
}
