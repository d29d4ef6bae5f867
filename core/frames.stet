// What's kept of a stream of audio: one small record for each 20 ms. Frames are numbered from the
// stream's first sample, so streams with different sample rates line up.

pub const frames_per_second = 50
pub const band_count = 6

// The length of a pattern in which the loudness clearly changes.
pub const pattern_length = 127

pub data Frame {
  // The power of all the bands, in dB from full scale. It's none if the audio wasn't supplied.
  level: Int?,
  // Which bands have just grown louder or softer. It doesn't depend on the gain.
  pattern: [i8; band_count],
}

pub const missing = Frame { level: none, pattern: [0; band_count] }

// A range of frames, or of delays in frames. It includes `start` and not `end`.
pub data Span { start: Int, end: Int }

pub fn Span.has(self, index: Int) -> Bool { @start <= index < @end }

pub fn Span.middle(self) -> Int { (@start + @end).floor_div(2) }

// Returns the part of a feed that's heard during this span, if it arrives `delay` frames late.
pub fn Span.earlier(self, delay: Int) -> Span { Span { start: @start - delay, end: @end - delay } }

// The frames of one stream that are still needed.
pub type Track { frames: Deque<Frame> = Deque(), first: Size = 0 }

pub fn Track.new() -> Track { Track {} }

// Returns the number of the next frame to come.
pub fn Track.end(self) -> Int { @first + @frames.size }

pub fn Track.at(self, index: Int) -> Frame {
  if @first <= index < @end() { @frames[index - @first] } else { missing }
}

pub fn Track.supplied_count(self, span: Span) -> Int {
  var count = 0
  for index in span.start..span.end { count += Int(@at(index).level is not none) }
  count
}

pub spec fn Track.is_supplied(self, index: Int) -> Bool {
  @first <= index < @first + @frames.size and @frames[index - @first].level is not none
}

// Whether some frame from `start` up to `end` was supplied, and reaches a level.
pub spec fn Track.has_sound(self, start: Int, end: Int, level_db: Int) -> Bool {
  any index in max(start, @first)..min(end, @first + @frames.size) {
    @frames[index - @first].level is some(level) and level >= level_db
  }
}

// Whether all the frames from `start` up to `end` were supplied, and stay below a level.
pub spec fn Track.is_pause(self, start: Int, end: Int, level_db: Int) -> Bool {
  every index in start..end { @is_supplied(index) } and not @has_sound(start, end, level_db)
}

pub fn Track.push(edit self, frame: Frame) { @frames.push_back(frame) }

pub fn Track.forget_before(edit self, index: Int) {
  while @first < index and @frames.pop_front() is not none { @first += 1 }
}
