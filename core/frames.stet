// What's kept of a stream of audio: one small record for each 20 ms. Frames are numbered from the
// stream's first sample, so streams with different sample rates line up.

pub const frames_per_second = 50
pub const band_count = 6

// The length of a pattern in which the loudness clearly changes.
pub const pattern_length = 127

// A frequency, in tenths of the way from one band to the next. A tenth is about 4%.
pub type Pitch = u8 where it <= 50

pub data Frame {
  // The power of all the bands, in dB from full scale. It's none if the audio wasn't supplied.
  level: i16?,
  // Which bands have just grown louder or softer. It doesn't depend on the gain.
  pattern: [i8; band_count],
  // Whether this frame was skipped, or its pattern is still thrown off by one that was.
  is_unsure: Bool = false,
  // This is none unless most of the power is near one frequency, as a tone's is.
  pitch: Pitch? = none,
}

pub const missing = Frame { level: none, pattern: [0; band_count] }

// A range of frames, or of delays in frames. It includes `start` and not `end`.
pub data Span { start: Int, end: Int }

pub fn Span.has(self, index: Int) -> Bool { @start <= index < @end }

pub fn Span.middle(self) -> Int { (@start + @end).floor_div(2) }

// Returns the part of a feed that's heard during this span, if it arrives `delay` frames late.
pub fn Span.earlier(self, delay: Int) -> Span { Span { start: @start - delay, end: @end - delay } }

// The frames of one stream that are still needed.
pub type Track {
  frames: Deque<Frame> = Deque(),
  pub readonly first: Size = 0,
  // Claims are about every frame that the stream has had, and not just those that are kept.
  pub readonly history: ProofOnly<List<Frame>> = proof_only([]),
  pub readonly is_over: ProofOnly<Bool> = proof_only(false),
}
  claim @history.size == @first + @frames.size
  claim every index in @first..@history.size { @history[index] == @frames[index - @first] }

pub fn Track.new() -> Track { Track {} }

// Returns the number of the next frame to come.
pub fn Track.end(self) -> Int { @first + @frames.size }

// Nothing reads a frame that has been dropped, or is yet to come. Either would pass for one that
// wasn't supplied, and the second would make a verdict depend on the order of the pushes.
pub fn Track.at(self, index: Int) -> Frame {
  proved require @holds(index, index + 1)
  claim result == @frame(index)

  if @first <= index < @end() { @frames[index - @first] } else { missing }
}

// Returns whether a frame is within the stream, whether it was supplied or skipped.
pub fn Track.has_frame(self, index: Int) -> Bool {
  proved require @holds(index, index + 1)
  claim result == @is_within(index)

  0 <= index < @end()
}

pub fn Track.supplied_count(self, span: Span) -> Size {
  proved require @holds(span.start, span.end)

  var count: Size = 0
  for index in span.start..span.end { count += Int(@at(index).level is not none) }
  count
}

pub fn Track.push(edit self, frame: Frame) {
  proved require not @is_over
  claim @history == old @history + [frame] and @first == old @first and not @is_over

  @frames.push_back(frame)
  @history = proof_only(@history + [frame])
}

// Says that no more frames will come.
pub fn Track.close(edit self) { @is_over = proof_only(true) }

pub fn Track.forget_before(edit self, index: Int) {
  claim @first <= max(old @first, index)
  claim @history == old @history and @is_over == old @is_over

  while @first < index and @frames.pop_front() is not none { @first += 1 }
}

pub spec fn Track.frame(self, index: Int) -> Frame {
  if 0 <= index < @history.size { @history[index] } else { missing }
}

// Whether this is a later state of a track.
pub spec fn Track.continues(self, earlier: Track) -> Bool {
  earlier.history.is_prefix_of(@history)
    and if earlier.is_over { @is_over and @history.size == earlier.history.size }
}

pub spec fn all_continue(tracks: [Track], earlier: [Track]) -> Bool {
  tracks.size == earlier.size and every index, track in tracks { track.continues(earlier[index]) }
}

// Whether the frames before `end` can no longer change.
pub spec fn Track.is_settled(self, end: Int) -> Bool { end <= @history.size or @is_over }

// Whether no frame from `start` up to `end` has been dropped, or is yet to come.
pub spec fn Track.holds(self, start: Int, end: Int) -> Bool {
  @first <= max(start, 0) and @is_settled(end)
}

// The same for the 6 s on either side of a frame.
pub spec fn Track.holds_view(self, index: Int) -> Bool { @holds(index - 300, index + 300) }

// The same for a received frame, at each of the delays.
pub spec fn Track.holds_views(self, index: Int, delays: Span) -> Bool {
  @holds_view(index - delays.start) and @holds_view(index - (delays.end - 1))
}

pub spec fn Track.is_within(self, index: Int) -> Bool { 0 <= index < @history.size }

pub spec fn Track.is_supplied(self, index: Int) -> Bool { @frame(index).level is not none }

// Whether some frame from `start` up to `end` was supplied, and reaches a level.
pub spec fn Track.has_sound(self, start: Int, end: Int, level_db: Int) -> Bool {
  any index in start..end { @frame(index).level is some(level) and level >= level_db }
}

pub spec fn Track.sound_count(self, start: Int, end: Int, level_db: Int) -> Int {
  decreases end - start
  claim result >= 0 and (result > 0) == @has_sound(start, end, level_db)

  if end <= start { return 0 }
  is_sound = @frame(end - 1).level is some(level) and level >= level_db
  @sound_count(start, end - 1, level_db) + Int(is_sound)
}

// Whether some frame from `start` up to `end` is in 0.8 s that has no sound.
pub spec fn Track.touches_pause(self, start: Int, end: Int, level_db: Int) -> Bool {
  any first in start - 39..end { not @has_sound(first, first + 40, level_db) }
}

// Whether all the frames from `start` up to `end` are within the stream, and none is known to reach
// a level. One that was skipped may have been part of a pause.
pub spec fn Track.is_pause(self, start: Int, end: Int, level_db: Int) -> Bool {
  every index in start..end {
    @is_within(index) and if @frame(index).level is some(level) { level < level_db }
  }
}

// What's true of settled frames stays true.
pub proof fn frames_last(track: Track, later: Track, settled: Int) {
  require later.continues(track) and track.is_settled(settled)
  claim every index in 0..settled { later.frame(index) == track.frame(index) }
}

pub proof fn count_lasts(track: Track, later: Track, start: Int, end: Int, level_db: Int) {
  require later.continues(track) and track.is_settled(end)
  claim later.sound_count(start, end, level_db) == track.sound_count(start, end, level_db)
  decreases end - start

  if start < end { count_lasts(track, later, start, end - 1, level_db) }
}

pub proof fn count_splits(track: Track, start: Int, middle: Int, end: Int, level_db: Int) {
  require start <= middle <= end
  claim track.sound_count(start, end, level_db)
    == track.sound_count(start, middle, level_db) + track.sound_count(middle, end, level_db)
  decreases end - middle

  if middle < end { count_splits(track, start, middle, end - 1, level_db) }
}
