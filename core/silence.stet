// Tells whether the receiver is quiet, and whether a pause in a feed explains that.
import ./fades { Gain, sinking_blocks }
import ./frames { Span, Track, count_splits }
import ./scores { block_frames, frames_near, frames_of, view_blocks }

// Dead air lasts at least 2 s.
pub const least_dead_frames = 100

// A lull of 0.8 s is a pause. Shorter ones are part of speech.
const pause_frames = 40

// Dead air has to have swallowed at least 0.4 s of the studio's sound.
const least_lost_frames = 20

// A quiet block may have this many loud frames, so that static doesn't break up dead air.
pub const static_frames = 3

// A quiet block is this far below the loud parts of the program...
const quiet_margin_db = 11.0

// ...or else below this, which takes a muted receiver.
const muted_db = -80

// Sound would have been heard if it had come out this far above the receiver's noise.
const audible_margin_db = 6

// A steady hiss doesn't waver by this much.
const hiss_margin_db = 3

// The soft edges of speech can add 0.6 s to the quiet of a pause.
pub const edge_frames = 30

// Knows how loud the program is in the receiver when it's there.
pub type Listener {
  pub readonly pause_db: Int,
  silence_db: Int,
  // The level of the feed's sound, in dB.
  sent: Average = Average {},
  // In the louder half of that sound: the received level, and how far that is above the feed's.
  level: Average = Average {},
  gain: Average = Average {},
  // How far the gain was below its average in the last frames that could be heard.
  sag_db: F64 = 0.0,
  // The same for the last second in which the program could be heard, however faintly.
  drop_db: F64 = 0.0,
  // The block in which either was last measured.
  measured_block: Int = 0,
  // The drop at which a steady sound was last heard, or 0 if the program has matched since.
  steady_drop_db: F64 = 0.0,
}

// The mean of about the last hundred numbers.
type Average { mean: F64 = 0.0, count: Size = 0 }

fn Average.add(edit self, number: Int) {
  @count = min(@count + 1, 100)
  @mean += (F64(number) - @mean) / F64(@count)
}

fn Average.raise_to(edit self, number: Int) {
  if @count == 0 { @add(number) } else { @mean = max(@mean, F64(number)) }
}

pub fn Listener.new(pause_db: Int, silence_db: Int) -> Listener {
  Listener { pause_db, silence_db }
}

// Returns a listener with the same settings that has learned nothing.
pub fn Listener.fresh(self) -> Listener { Listener.new(@pause_db, @silence_db) }

// How far the sag moves toward each frame's.
const sag_step = 0.25

// A fade is taken to have gone on a little after it was last heard.
const sag_weight = 1.5

// Learns from a block in which `feed` was heard.
pub fn Listener.learn(edit self, block: Int, received: Track, feed: Track, delay: Int) {
  proved require received.holds_view(10 * block) and feed.holds_view(10 * block - delay)

  (@measured_block, @steady_drop_db) = (block, 0.0)
  span = frames_of(block)
  for index in span.start..span.end {
    heard = received.at(index).level else continue
    sent = feed.at(index - delay).level else continue
    if sent < @pause_db { continue }
    @sent.add(sent)
    if F64(sent) < @sent.mean { continue }

    // The block may have the start of dead air in it, which mustn't look like a fade.
    if @level.count > 0 and is_cut_off(index, received, feed, delay) { continue }
    level = if @level.count == 0 { heard } else { max(heard, @quiet_after_sag_db()) }

    // But once a fade has been heard sinking, the noise is the bottom of that fade.
    if level > heard and @drop_db < quiet_margin_db and is_noise(heard, block, received) {
      continue
    }

    @level.add(level)
    @gain.add(level - sent)
    if level == heard {
      @sag_db += sag_step * (@gain.mean - F64(heard - sent) - @sag_db)
    }
  }
}

// No fade loses this much in 40 ms.
const cut_db = 15

// Returns whether the sound stops in a frame or beside it. Such a frame is partly sound, so it's
// weak without being quiet.
fn is_cut_off(index: Int, received: Track, feed: Track, delay: Int) -> Bool {
  proved require received.holds(index - 1, index + 2)
  proved require feed.holds(index - delay - 1, index - delay + 2)

  before = gain_at(index - 1, received, feed, delay) else return false
  after = gain_at(index + 1, received, feed, delay) else return false
  before - after > cut_db
}

pub fn gain_at(index: Int, received: Track, feed: Track, delay: Int) -> Int? {
  proved require received.holds(index, index + 1) and feed.holds(index - delay, index - delay + 1)

  (try received.at(index).level) - (try feed.at(index - delay).level)
}

// Returns whether a level is no more than the hiss in the 2 s that begin with a block.
fn is_noise(level_db: Int, block: Int, received: Track) -> Bool {
  proved require received.holds_view(10 * block)

  not any later in block..block + least_dead_frames / block_frames {
    block_level(received, frames_of(later)) is some(level) and level_db >= level + hiss_margin_db
  }
}

// `learn` only follows a fade that matches, and sinks frame by frame. This finds one that has sunk
// unheard, as it does during a pause, or that's in a sound too steady to match.
pub fn Listener.follow_fade(
  edit self,
  block: Int,
  received: Track,
  feed: Track,
  delay: Int,
  is_in_doubt: Bool,
) {
  proved require received.holds_view(10 * block) and feed.holds_view(10 * block - delay)

  // A soft moment in another station, set against a loud one in the feed, measures like a fade. It
  // was none if the receiver is loud just afterward. A fade that was heard in a steady sound is
  // real.
  if 0 < block - @measured_block <= sinking_blocks and @is_loud(block, received) {
    (@sag_db, @drop_db) = (0.0, @steady_drop_db)
  }

  // Nothing follows that station's last moments, so in doubt they're judged by what came before.
  var found = fades.gain_near(block, received, feed, delay, @sent.mean)
  if is_in_doubt
      and found is some(Gain { is_certain: false, .. })
      and any earlier in block - sinking_blocks..=block { @is_loud(earlier, received) } {
    found = none
  }

  // Dead air is quiet at once. A steady sound that isn't has only sunk a little since it was last
  // measured.
  if found is none and quiet_level(received, block, @quiet_db()) is none {
    found = fades.steady_gain_near(block, received, feed, delay)
  }

  gain = found else return
  drop_db = @gain.mean - F64(gain.decibels)

  // Only the program itself can show that a fade is over.
  if gain.is_certain or drop_db > @drop_db { (@drop_db, @measured_block) = (drop_db, block) }
}

// A steady sound that has dropped by this much is in a fade.
const least_fade_db = 3.0

// A line-up tone is about this far below the loud parts of speech.
const line_up_db = 3.0

// A steady sound can't be matched, but it can be heard, and then it shows both a fade and its end.
// Returns whether the receiver has such a sound from `feed`.
pub fn Listener.follow_steady_sound(
  edit self,
  block: Int,
  received: Track,
  feed: Track,
  delay: Int,
) -> Bool {
  proved require received.holds_view(10 * block) and feed.holds_view(10 * block - delay)

  sent_db = block_level(feed, frames_of(block).earlier(delay)) else return false
  if sent_db < @pause_db { return false }
  gain_db = fades.heard_steady_gain(block, received, feed, delay) else return false

  // The averages may have been learned in a fade. But a soft sound doesn't make the program soft,
  // even if it's the first to be heard.
  if @level.count == 0 { @level.add(@silence_db + rounded(quiet_margin_db)) }
  @gain.raise_to(gain_db)
  @level.raise_to(sent_db + gain_db)

  // A soft sound reaches the noise sooner than the program would, so in a fade that's added on.
  var drop_db = @gain.mean - F64(gain_db)
  if drop_db >= least_fade_db {
    drop_db = max(drop_db, @level.mean - line_up_db - F64(sent_db + gain_db))
  }

  (@sag_db, @drop_db, @steady_drop_db, @measured_block) = (0.0, drop_db, drop_db, block)
  true
}

// A block is loud if it's within this many dB of the loud parts of the program.
const loud_margin_db = 6.0

fn Listener.is_loud(self, block: Int, received: Track) -> Bool {
  proved require received.holds(10 * block, 10 * block + 10)

  block_level(received, frames_of(block)) is some(level)
    and F64(level) >= @level.mean - loud_margin_db
}

// Returns the level below which a block is quiet. Without gain control, a receiver hisses alike in
// a deep fade and in dead air. The difference is that a fade takes the program away gradually, so
// this level sinks with it, until the hiss no longer counts as quiet.
fn Listener.quiet_db(self) -> Int {
  if @level.count == 0 { return @silence_db }
  min(@quiet_after_sag_db(), @quiet_after_drop_db())
}

fn Listener.quiet_after_sag_db(self) -> Int {
  max(muted_db, rounded(@level.mean - sag_weight * max(@sag_db, 0.0) - quiet_margin_db))
}

// A small drop may be an echo or a misplaced delay, so its margin starts out smaller. A large one
// may have sunk further since it was measured. But past 12 dB the margin grows only slowly, so that
// a program that's weak but steady can still be lost to dead air.
fn Listener.quiet_after_drop_db(self) -> Int {
  margin_db = min(5.0 + 0.5 * @drop_db, 8.0 + 0.25 * @drop_db)
  max(muted_db, rounded(@level.mean - @drop_db - margin_db))
}

// A quiet block of the received audio.
pub type Quiet {
  pub readonly block: Span,
  // The run of quiet blocks that it's in, as far as that's in view.
  pub readonly stretch: Span,
  // The frames of the stretch that are well above its noise.
  pub readonly loud_count: Size,
  // A feed's frames below this level are a pause, or would be lost in the noise.
  pub readonly audible_db: Int,
  // The same for the stretch's quietest block. That's only noise, where its loudest may be speech.
  pub readonly softest_audible_db: Int,
  // A received frame at this level is more than that noise.
  pub readonly faintest_sound_db: Int,
}
  claim @block.end == @block.start + 10
  claim @block.start - 300 <= @stretch.start <= @block.start
  claim @block.end <= @stretch.end <= @block.start + 300

// Returns none if the block isn't quiet.
pub fn Listener.quiet_at(self, block: Int, received: Track) -> Quiet? {
  proved require received.holds_view(10 * block)
  claim if result is some(quiet) {
    quiet.block.start == 10 * block and quiet.audible_db >= @pause_db
  }

  limit_db = @quiet_db()
  var noise_db = try quiet_level(received, block, limit_db), floor_db = noise_db
  var first = block, end = block + 1
  while first > block - view_blocks and quiet_level(received, first - 1, limit_db) is some(level) {
    (noise_db, floor_db, first) = (max(noise_db, level), min(floor_db, level), first - 1)
  }

  while end < block + view_blocks and quiet_level(received, end, limit_db) is some(level) {
    (noise_db, floor_db, end) = (max(noise_db, level), min(floor_db, level), end + 1)
  }

  stretch = Span { start: first * block_frames, end: end * block_frames }
  heard_db = noise_db + audible_margin_db
  gain_db = rounded(@gain.mean)
  Quiet {
    block: frames_of(block),
    stretch,
    loud_count: count_sound(received, stretch, heard_db, stretch.end - stretch.start),
    audible_db: max(@pause_db, heard_db - gain_db),
    softest_audible_db: max(@pause_db, floor_db + audible_margin_db - gain_db),
    faintest_sound_db: floor_db + hiss_margin_db,
  }
}

// Returns whether there's more than a steady noise in the second around the block.
pub fn Listener.hears_sound_near(self, block: Int, received: Track) -> Bool {
  proved require received.holds_view(10 * block)

  quiet = @quiet_at(block, received) else return true
  count_sound(received, frames_near(block), quiet.faintest_sound_db, 1) > 0
}

// Returns whether a quiet that's long enough for dead air begins in the second around the block.
pub fn Listener.falls_quiet_near(self, block: Int, received: Track) -> Bool {
  proved require received.holds_view(10 * block)

  limit_db = @quiet_db()
  any first in block - 2..=block + 3 {
    block_level(received, frames_of(first - 1)) is some(before)
      and before >= limit_db
      and every later in first..first + least_dead_frames / block_frames {
        quiet_level(received, later, limit_db) is not none
      }
  }
}

// Returns the received level at which a sound stands out from the stretch's noise.
pub fn Quiet.clear_sound_db(self) -> Int { @faintest_sound_db - hiss_margin_db + audible_margin_db }

// Returns whether the stretch is only a gap between words.
pub fn Quiet.is_brief(self) -> Bool { @stretch.end - @stretch.start < pause_frames }

// Returns whether the stretch is long, and `feed` has sound that's missing from it. The delay may
// have jumped unheard in the quiet, so that has to hold at all the `delays`, and not just at the
// one that's `held`. What the feed didn't supply may have been a pause.
pub fn Quiet.is_dead_air(self, feed: Track, delays: Span, held: Int?) -> Bool {
  proved require feed.holds_views(@block.start, delays) and delays.start < delays.end
  proved require if held is some(delay) { delays.start <= delay < delays.end }
  spec likely = held else delays.middle()

  claim if result { @stretch.end - @stretch.start >= 100 }
  claim if result {
    every start in @block.start - likely - 39..@block.end - likely {
      feed.has_sound(start, start + 40, @audible_db)
    }
  }

  claim if result and held is none {
    every start in @block.start - delays.end - 98..@block.end - delays.start {
      not feed.is_pause(start, start + 100, @audible_db)
    }
  }

  claim if result {
    every delay in delays.start..delays.end {
      if held is none or feed.is_within(@block.start - delay) {
        feed.has_sound(@stretch.start - delay, @stretch.end - delay, @audible_db)
      }
    }
  }

  claim if held is some(delay)
      and @stretch.end - @stretch.start >= 100
      and not feed.touches_pause(@block.start - delay, @block.end - delay, @audible_db)
      and @will_lose_sound(feed, delays) {
    result
  }

  if @stretch.end - @stretch.start < least_dead_frames { return false }
  if @touches_pause(feed, held else delays.middle()) { return false }

  // Shorter pauses are so common that allowing for them at every delay would hide a dead
  // transmitter.
  if held is none and @may_be_long_pause(feed, delays) { return false }

  for delay in delays.start..delays.end {
    // Or else the first and last seconds of the feed would excuse any quiet near them.
    if held is not none and not feed.has_frame(@block.start - delay) { continue }
    proof count_splits(
      feed,
      @stretch.start - delay,
      @block.start - delay,
      @stretch.end - delay,
      @audible_db,
    )
    if not @has_lost_sound(feed, @stretch.earlier(delay)) { return false }
  }

  true
}

// Returns whether the 2 s that begin with the block are all dead air, if the delay hasn't jumped.
pub fn Quiet.begins_dead_air(self, feed: Track, delay: Int) -> Bool {
  proved require feed.holds_view(@block.start - delay)

  span = Span { start: @block.start, end: @block.start + least_dead_frames }
  span.end <= @stretch.end
    and not has_pause_in(feed, span.earlier(delay), @audible_db)
    and @has_lost_sound(feed, @stretch.earlier(delay))
}

// Whether, from the block on, the feed has 0.4 s more sound than the stretch at each of the delays.
pub spec fn Quiet.will_lose_sound(self, feed: Track, delays: Span) -> Bool {
  every delay in delays.start..delays.end {
    if feed.is_within(@block.start - delay) {
      feed.sound_count(@block.start - delay, @stretch.end - delay, @audible_db) >= @loud_count + 20
    }
  }
}

// Returns whether part of a feed has clearly more sound than the stretch does.
pub fn Quiet.has_lost_sound(self, feed: Track, sent: Span) -> Bool {
  proved require feed.holds(sent.start, sent.end)
  claim result == (feed.sound_count(sent.start, sent.end, @audible_db) >= @loud_count + 20)

  needed = @loud_count + least_lost_frames
  count_sound(feed, sent, @audible_db, needed) >= needed
}

// Returns whether the feed has audible sound in this very block, and the receiver doesn't.
pub fn Quiet.lacks_sound(self, received: Track, feed: Track, delay: Int) -> Bool {
  proved require received.holds_view(@block.start) and feed.holds_view(@block.start - delay)

  sent_count = count_sound(feed, @block.earlier(delay), @softest_audible_db, block_frames)
  sent_count - count_sound(received, @block, @faintest_sound_db, block_frames) > static_frames
}

// Returns whether the feed is pausing, at one of the delays, from a received frame to the end of
// the stretch.
pub fn Quiet.may_have_paused(self, feed: Track, start: Int, delays: Span) -> Bool {
  proved require feed.holds_views(@block.start, delays) and @stretch.start <= start
  claim if start <= @block.start and @will_lose_sound(feed, delays) { not result }

  rest = Span { start, end: @stretch.end }
  any delay in delays.start..delays.end {
    feed.has_frame(@block.start - delay) and not @has_lost_sound(feed, rest.earlier(delay))
  }
}

// Returns whether, at some delay, the stretch may be one pause that's played twice.
pub fn Quiet.may_be_doubled_pause(self, feed: Track, delays: Span) -> Bool {
  proved require feed.holds_views(@block.start, delays)

  half = (@stretch.end - @stretch.start - edge_frames) / 2
  may_touch_pause(feed, @block, delays, max(half, pause_frames), @audible_db)
}

// Returns whether, at some delay, the block touches a pause that's as long as dead air.
pub fn Quiet.may_be_long_pause(self, feed: Track, delays: Span) -> Bool {
  proved require feed.holds_views(@block.start, delays)

  may_touch_pause(feed, @block, delays, least_dead_frames, @audible_db)
}

// Returns whether the feed supplied the block, and is pausing in it.
pub fn Quiet.is_shared_pause(self, feed: Track, delay: Int) -> Bool {
  proved require feed.holds_view(@block.start - delay)

  feed.at(@block.start - delay).level is not none and @touches_pause(feed, delay)
}

fn Quiet.touches_pause(self, feed: Track, delay: Int) -> Bool {
  proved require feed.holds_view(@block.start - delay)

  has_pause_in(feed, @block.earlier(delay), @audible_db)
}

// Returns whether some of the span is in a pause, which has no frame that reaches `level_db`.
pub fn has_pause_in(feed: Track, span: Span, level_db: Int) -> Bool {
  proved require feed.holds(span.start - 39, span.end + 39)
  claim result == feed.touches_pause(span.start, span.end, level_db)

  for start in span.start - pause_frames + 1..span.end {
    if count_sound(feed, Span { start, end: start + pause_frames }, level_db, 1) == 0 {
      return true
    }
  }

  false
}

// Returns whether, at some delay, a block touches a pause that lasts for `length` frames.
pub fn may_touch_pause(feed: Track, block: Span, delays: Span, length: Int, level_db: Int) -> Bool {
  proved require feed.holds_views(block.start, delays) and length <= 290
  proved require block.end == block.start + 10
  claim if not result {
    every start in block.start - delays.end - length + 2..block.end - delays.start {
      not feed.is_pause(start, start + length, level_db)
    }
  }

  first = block.earlier(delays.end - 1).start - length + 1
  for start in first..block.earlier(delays.start).end {
    if may_be_pause(feed, Span { start, end: start + length }, level_db) { return true }
  }

  false
}

pub fn may_be_pause(track: Track, span: Span, level_db: Int) -> Bool {
  proved require track.holds(span.start, span.end)
  claim result == track.is_pause(span.start, span.end, level_db)

  every index in span.start..span.end {
    track.has_frame(index) and not (track.at(index).level is some(level) and level >= level_db)
  }
}

// Counts the frames that reach a level, and stops at `enough`.
pub fn count_sound(track: Track, span: Span, level_db: Int, enough: Int) -> Size {
  proved require track.holds(span.start, span.end)
  proved require enough > 0
  claim result == min(track.sound_count(span.start, span.end, level_db), enough)

  var count: Size = 0
  for index in span.start..span.end {
    invariant count == track.sound_count(span.start, index, level_db) and count < enough

    if track.at(index).level is some(level) and level >= level_db { count += 1 }
    if count >= enough { break }
  }

  count
}

fn quiet_level(received: Track, block: Int, limit_db: Int) -> Int? {
  proved require received.holds(10 * block, 10 * block + 10)

  level = try block_level(received, frames_of(block))
  if level < limit_db { level } else { none }
}

// Returns the highest level apart from those that may be static, or none if nothing was supplied.
pub fn block_level(track: Track, block: Span) -> Int? {
  proved require track.holds(block.start, block.end)

  var levels = List<Int>()
  for index in block.start..block.end {
    if track.at(index).level is some(level) { levels.push(level) }
  }

  levels.sort()
  levels.last_items(static_frames + 1).first()
}

fn rounded(decibels: F64) -> Int { decibels.round().to_int() else panic("levels are finite") }
