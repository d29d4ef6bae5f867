// A network jump that plays a studio pause again, and the dead air that sounds like one at first.
import /aircheck { Interval, Settings }
import /sim/shortwave { compressed, delayed, part, replayed, with_echo, with_hiss }
import /sim/studio { level, rate, samples_in, silence, speech }
import ./listening { compare, has_delay, monitor, paused_speech, replaced, verdicts }

test "a pause that the network plays again isn't dead air, and the new delay is followed" {
  (pause, jump, found, delay_ms) =
    each((3.0, 2.0, 27.4, 3400), (1.5, 1.5, 25.4, 2900), (9.0, 8.0, 39.4, 9400))

  feed = paused_speech(each(1, 2), pause)
  intervals = monitor(replayed(feed, 20.0 + pause, jump), [feed])
  expect not verdicts(intervals).has(:silent)
  expect verdicts(intervals, found) == [:matching] and has_delay(intervals, found, 99.0, delay_ms)
}

test "dead air that begins in a pause is silent once it's too long for a replay" {
  feed = paused_speech(each(1, 2), 3.0)
  intervals = monitor(replaced(feed, 20.0, silence(33.0)), [feed])
  expect not verdicts(intervals, 21.4, 24.4).has(:silent)
  expect verdicts(intervals, 28.4, 53.4) == [:silent]
}

test "dead air that begins soon after a pause is silent at once" {
  feed = paused_speech(each(1, 2), 3.0)
  expect verdicts(monitor(replaced(feed, 25.0, silence(10.0)), [feed]), 27.4, 35.4) == [:silent]
}

test "a second pause in dead air doesn't put off the alarm" {
  feed = speech(1, 20.0) + silence(3.0) + speech(2, 4.0) + silence(3.0) + speech(3, 20.0)
  intervals = monitor(replaced(feed, 20.0, silence(25.0)), [feed])
  expect verdicts(intervals, 32.0, 45.4) == [:silent]
}

// The search hasn't yet moved to the delay, so a jump of 5 s back into the pause would leave it.
test "short dead air isn't taken for a jump past the search, since the feed comes back on time" {
  feed = speech(1, 3.0) + silence(3.0) + speech(2, 20.0)
  received = with_hiss(delayed(replaced(feed, 8.0, silence(3.0)), 1.4), -45.0)
  expect verdicts(compare(received, [feed], Settings { search_ms: 5000 }), 10.2, 11.6) == [:silent]
}

// These are in tenths of a second. A receiver with a negative delay is early.
type Pause = Int where 8 <= it <= 50
type Talk = Int where 3 <= it <= 30
type Search = Int where 5 <= it <= 150
type Jump = Int where 1 <= it <= 150
type Delay = Int where -148 <= it <= 148
type Offset = Int where -30 <= it <= 30

fn seconds(tenths: Int) -> F64 { F64(tenths) / 10.0 }

data Path { search: Search, delay: Delay, is_processed: Bool, is_clean: Bool }

// Returns the delay in seconds, which is kept within the search.
fn Path.lag(self) -> F64 { seconds(@delay.clamp(2 - @search, @search - 2)) }

fn Path.processed(self, sent: [F64]) -> List<F64> {
  if @is_processed { with_echo(compressed(sent)) } else { copy sent }
}

// Returns the intervals, and the time in them at which `sent` begins. For an early receiver, the
// feeds begin with talk that it missed. They also go on for as far as the search reaches.
fn Path.compare(self, sent: [F64], feeds: [List<F64>]) -> (List<Interval>, F64) {
  (early, late) = (max(-@lag(), 0.0), max(@lag(), 0.0))
  received = with_hiss(delayed(@processed(sent), late), if @is_clean { -150.0 } else { -45.0 })
  longer = feeds.map(feed => speech(777, early) + feed + speech(888, seconds(@search) + late))
  (compare(received, longer, Settings { search_ms: 100 * @search }), late)
}

// The jump may begin or land in either pause or in the speech, and may take the delay out of the
// range that's searched.
test "no jump back makes a working transmitter dead, whichever feed it carries" (
  seed: u8,
  first: Pause,
  talk: Talk,
  second: Pause,
  offset: Offset,
  jump: Jump,
  path: Path,
  is_expected: Bool,
) {
  set_time_limit(120s)
  before = speech(seed, 8.0)
    + silence(seconds(first))
    + speech(Int(seed) + 256, seconds(talk))
    + silence(seconds(second))
  feed = before + speech(Int(seed) + 512, 8.0)
  at = 8.0 + seconds(first + talk + second + offset)
  feeds: List<List<F64>> = if is_expected { [feed] } else { [speech(999, 30.0), feed] }
  (intervals, _) = path.compare(replayed(feed, at, min(seconds(min(jump, path.search)), at)), feeds)
  expect not verdicts(intervals).has(:silent)
}

test "a jump from a short pause into a long one isn't dead air" {
  feed = speech(1, 12.0) + silence(5.0) + speech(2, 3.0) + silence(1.0) + speech(3, 10.0)
  expect not verdicts(monitor(replayed(feed, 21.0, 9.0), [feed])).has(:silent)
}

test "a replayed pause isn't dead air, though the delay leaves the range that's searched" {
  (pause, at) = each((12.0, 32.0), (3.0, 30.0))
  feed = paused_speech(1, pause, 15.0)
  expect not verdicts(monitor(replayed(feed, at, 10.0), [feed])).has(:silent)
}

// The search moves after each of the first two jumps, and so reaches frames that are long past.
test "a pause isn't dead air at the end of several large jumps back" {
  (search_ms, stay) = each((10_000, 4.0), (30_000, 12.0))
  feed = speech(1, 10.0) + silence(4.0) + speech(2, 100.0)
  jump = F64(search_ms) / 1000.0 - 0.2
  var at = 10.0 + 3.0 * jump - 12.0 - stay, sent = part(feed, 0.0, at)
  for length in [12.0, stay, 20.0] {
    sent += part(feed, at - jump, at - jump + length)
    at += length - jump
  }

  intervals = compare(with_hiss(sent, -45.0), [feed], Settings { search_ms })
  expect not verdicts(intervals).has(:silent)
}

test "a replayed pause isn't dead air in a receiver that has only had noise" {
  pause = each(1.2, 1.8, 3.0)
  feed = paused_speech(1, pause, 20.0)
  sent = replaced(replayed(feed, 20.0 + pause, pause), 0.0, with_hiss(silence(20.0), -25.0))
  intervals = compare(with_hiss(delayed(sent, 1.4), -55.0), [feed], Settings {})
  expect not verdicts(intervals).has(:silent)
}

// Loud noise drowns the program from `from` until the pause begins, and then the pause is replayed.
fn expect_replay_after_noise_is_spared(
  seed: Int,
  noise_seed: Int,
  from: F64,
  pause: Pause,
  jump: Int,
) {
  feed = speech(seed, 16.0) + silence(seconds(pause)) + speech(seed + 512, 10.0)
  sent = replayed(feed, 16.0 + seconds(pause), seconds(min(jump, pause)))
  drowned = replaced(sent, from, with_hiss(silence(16.0 - from), -25.0, noise_seed))
  expect not verdicts(compare(with_hiss(delayed(drowned, 1.0), -55.0), [feed])).has(:silent)
}

test "the delay after a replay isn't taken up before the pause, where the noise stops" {
  expect_replay_after_noise_is_spared(121, 20_329, 8.0, 27, 15)
  expect_replay_after_noise_is_spared(111, 20_482, 0.0, 31, 14)
  expect_replay_after_noise_is_spared(54, 22_811, 0.0, 33, 12)
}

type ShortJump = Int where 5 <= it <= 18

test "no replayed pause is dead air after noise, whether or not the feed was heard before it" (
  seed: u8,
  noise_seed: u16,
  was_heard: Bool,
  pause: Pause,
  jump: ShortJump,
) {
  set_time_limit(120s)
  from = if was_heard { 8.0 } else { 0.0 }
  expect_replay_after_noise_is_spared(seed, noise_seed, from, pause, jump)
}

// Returns the level of each 20 ms.
fn levels(sound: [F64]) -> List<F64> { sound.chunks(samples_in(0.02)).map(frame => level(frame)) }

// Returns how much more of the last 0.1 s of loud sound was lost on the way than of the 2 s before.
fn last_dip_db(feed: [F64], heard: [F64]) -> F64 {
  var gains = List<F64>()
  heard_levels = levels(heard)
  for at, sent in levels(feed) {
    if sent > -24.0 { gains.push(heard_levels[at] - sent) }
  }

  gains.last_items(100).sum() / 100.0 - gains.last_items(5).sum() / 5.0
}

// Returns for how much of the second after a time the speaker is taking a breath.
fn breath_after(feed: [F64], time: F64) -> F64 {
  length = F64(part(feed, time, time + 1.0).count(sample => sample == 0.0)) / F64(rate)
  if length >= 0.2 { length } else { 0.0 }
}

// Returns whether a time is within a block of 0.8 s in which the feed has only soft sound.
fn is_near_soft_speech(feed: [F64], time: F64) -> Bool {
  nearby = levels(part(feed, time - 1.0, time + 1.0))
  any start in 0..=nearby.size - 39 { nearby[start..start + 39].all(each => each < -24.0) }
}

// Dead air may begin a second or more before the pause, within it, or after it. Each exception here
// is one of README.md's limits.
fn expect_dead_air_on_time(seed: Int, pause: Pause, offset: Offset, path: Path) {
  feed = speech(seed, 10.0) + silence(seconds(pause)) + speech(seed + 256, 16.0)
  end = 10.0 + seconds(pause)
  (from, due) = if offset < -10 {
    (10.0 + seconds(offset), end + 0.6)
  } else if offset <= 0 {
    (end + seconds(pause) * F64(offset) / 10.0, end + seconds(min(pause, path.search)) + 1.0)
  } else {
    cut = end + 0.5 + seconds(offset)
    (cut, cut + 1.0 + breath_after(feed, cut))
  }

  (intervals, lag) = path.compare(replaced(feed, from, silence(end + 16.0 - from)), [feed])
  before = part(feed, 0.0, from)
  may_be_fade = not path.is_clean and last_dip_db(before, path.processed(before)) >= 5.0
  for step in 0..samples_in(end + 15.0 - due).ceil_div(samples_in(0.1)) {
    time = due + seconds(step)
    found = verdicts(intervals, time + lag, time + lag + 0.1)
    if found != [:silent] {
      expect may_be_fade or (time < from + 6.5 and is_near_soft_speech(feed, time))
      expect found.all(verdict => verdict is :silent | :too_noisy)
    }
  }

  // A pause of exactly 0.8 s can measure a frame short (see NOTES.md).
  if pause > 8 {
    expect not verdicts(intervals, 10.0 + lag, end + lag).has(:silent)
  }
}

test "dead air only waits if it begins in a pause, and then for as long as a replay could last" (
  seed: u8,
  pause: Pause,
  offset: Offset,
  path: Path,
) {
  set_time_limit(120s)
  expect_dead_air_on_time(seed, pause, offset, path)
}

// The first was a bug. The others meet a dip, a breath and soft speech.
test "the rule on dead air holds for the inputs that once broke it" {
  (seed, pause, offset, delay) =
    each((14, 12, 24, 0), (36, 18, 27, 15), (204, 26, 6, 3), (97, 19, 29, 14))
  expect_dead_air_on_time(seed, pause, offset, Path {
    search: 30,
    delay,
    is_processed: true,
    is_clean: false,
  })
}
