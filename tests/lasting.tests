// Dead air that goes on for a long time, and that pauses could otherwise excuse for good.
import /aircheck { Interval, Settings }
import /sim/shortwave { delayed, louder, part, replayed, with_hiss, with_static }
import /sim/studio { music, samples_in, silence, speech }
import ./listening { bulletins, compare, monitor, narrow, replaced, verdicts }

fn paused_at_two_minutes(seed: Int) -> List<F64> {
  speech(seed, 120.0) + silence(5.0) + speech(seed + 256, 75.0)
}

test "a transmitter that's left on a finished feed is silent after 20 s" {
  seed = each(1..4)
  wrong = speech(seed + 1000, 60.0) + silence(140.0)
  intervals = monitor(wrong, [paused_at_two_minutes(seed), wrong])
  expect not verdicts(intervals, 0.0, 80.4).has(:silent)
  expect verdicts(intervals, 82.4, 120.8) == [:silent]
  expect verdicts(intervals, 121.4, 126.4) == [:too_noisy]
  expect verdicts(intervals, 127.0, 195.0) == [:silent]
}

test "a wrong feed's pause of 15 s isn't dead air" {
  seed = each(1..4)
  wrong = speech(seed + 1000, 60.0) + silence(15.0) + speech(seed + 2000, 125.0)
  expect not verdicts(monitor(wrong, [paused_at_two_minutes(seed), wrong])).has(:silent)
}

// Expects the times from `from` to `to` to be silent while a feed of `bulletins` has sound, and too
// noisy to judge while it pauses. The feed is placed `lag` late.
fn expect_silent_between_pauses(
  intervals: [Interval],
  talk: F64,
  pause: F64,
  lag: F64,
  from: F64,
  to: F64,
) {
  var start = lag
  while start < to {
    (end, next) = (start + talk, start + talk + pause)

    // The talk may end in a breath, which adds to the pause.
    (first, last) = (max(start + 0.6, from), min(end - 1.0, to))
    if first < last { expect verdicts(intervals, first, last) == [:silent] }
    if samples_in(from) < samples_in(next) and samples_in(end) < samples_in(to) {
      expect verdicts(intervals, max(end, from), min(next, to)) == [:too_noisy]
    }

    start = next
  }
}

// These are in tenths of a second.
type Talk = Int where 40 <= it <= 150
type Pause = Int where 10 <= it <= 80
type Delay = Int where 0 <= it <= 28
type Idle = Int where 20 <= it <= 400
type Jump = Int where 0 <= it <= 20

fn seconds(tenths: Int) -> F64 { F64(tenths) / 10.0 }

fn expect_wrong_pause_is_spared_for_20_s(
  seed: Int,
  talk: Talk,
  pause: Pause,
  delay: Delay,
  idle: Idle,
  jump: Jump,
  was_expected_heard: Bool,
) {
  expected = bulletins(seed, seconds(talk), seconds(pause), 75.0)
  wrong = speech(1000 + seed, 24.0) + silence(seconds(idle)) + speech(2000 + seed, 8.0)
  var sent = replayed(wrong, 24.0 + seconds(idle), seconds(jump))
  if was_expected_heard { sent = replaced(sent, 0.0, part(expected, 0.0, 12.0)) }
  intervals = compare(with_hiss(delayed(sent, seconds(delay)), -55.0), [expected, wrong])

  (from, to) = (24.0 + seconds(delay), 24.0 + seconds(delay + idle + jump))
  expect not verdicts(intervals, 0.0, from + 19.0).has(:silent)

  // The wrong feed's delay after the jump can be heard a few seconds ahead. Then that's the one
  // that places the pauses of an expected feed that has none.
  is_jump_heard = intervals.any(
    each => samples_in(from) < each.start < samples_in(from + 20.6)
      and each.delay_ms == 100 * (delay + jump)
  )
  lag = if is_jump_heard and not was_expected_heard { delay + jump } else { delay }

  // The last of an outage may be missed near a longer pause (see README.md's limits).
  if from + 20.6 < to - 3.0 {
    expect_silent_between_pauses(
      intervals,
      seconds(talk),
      seconds(pause),
      seconds(lag),
      from + 20.6,
      to - 3.0,
    )
  }
}

test "a wrong feed's pause is spared for 20 s and no longer, and the expected feed's always is" (
  seed: u8,
  talk: Talk,
  pause: Pause,
  delay: Delay,
  idle: Idle,
  jump: Jump,
  was_expected_heard: Bool,
) {
  set_time_limit(120s)
  expect_wrong_pause_is_spared_for_20_s(seed, talk, pause, delay, idle, jump, was_expected_heard)
}

test "a wrong feed's new delay places the expected feed's pauses, once it has been heard" {
  expect_wrong_pause_is_spared_for_20_s(0, 40, 40, 0, idle: 228, jump: 9, was_expected_heard: false)
}

test "a long pause in both feeds isn't dead air, though the network plays some of it again" {
  feeds = [1, 2].map(seed => speech(seed, 20.0) + silence(25.0) + speech(seed + 256, 20.0))
  sent = replayed(part(feeds[1], 0.0, 30.0) + part(feeds[0], 30.0, 65.0), 45.0, each(0.0, 3.0, 8.0))
  expect not verdicts(monitor(sent, feeds)).has(:silent)
}

test "a transmitter that never comes on is silent after 30 s, though the studio keeps pausing" {
  (seed, is_tune) = (each(1..3), each(true, false))
  signal = music(seed, 10.0) + silence(3.0)
  feed = if is_tune {
    List.filled_by(samples_in(300.0), at => signal[at % signal.size])
  } else {
    bulletins(seed, 20.0, 3.0, 300.0)
  }

  intervals = monitor(silence(300.0), [feed])
  expect_silent_between_pauses(intervals, if is_tune { 10.0 } else { 20.0 }, 3.0, 0.0, 31.0, 285.0)
}

test "a late receiver isn't silent when the studio begins with a long pause" {
  feed = silence(60.0) + speech(each(1..4), 40.0)
  intervals = compare(with_hiss(delayed(feed, 8.0), -45.0), [feed], Settings {})
  expect not verdicts(intervals).has(:silent)
}

// What the receiver has for 14 s before it goes dead, if it has anything.
type Opening = nothing | unknown_station | wrong_feed
type Gap = Int where 10 <= it <= 200

fn expect_lasting_dead_air_is_reported(
  seed: Int,
  opening: Opening,
  talk: Talk,
  gap: Gap,
  delay: Delay,
) {
  (expected, other) = (bulletins(seed, seconds(talk), seconds(gap), 100.0), speech(999, 100.0))
  sent = match opening {
    :nothing => silence(0.0)
    :unknown_station => speech(1000 + seed, 14.0)
    :wrong_feed => part(other, 0.0, 14.0)
  }

  received = with_hiss(delayed(sent + silence(86.0), seconds(delay)), -55.0)
  settings = Settings { ..narrow, delay_guess_ms: i32(100 * delay) }
  intervals = compare(received, [expected, other], settings)

  // The first sound that's sure to be missing is sent within a gap of the search's near end.
  sure = if opening is :nothing { 0.0 } else { 17.0 + seconds(gap) }
  from = sure + seconds(delay) + 3.0 + 21.0
  expect_silent_between_pauses(intervals, seconds(talk), seconds(gap), seconds(delay), from, 84.0)
}

test "lasting dead air is reported, however long the studio's pauses are" (
  seed: u8,
  opening: Opening,
  talk: Talk,
  gap: Gap,
  delay: Delay,
) {
  set_time_limit(120s)
  expect_lasting_dead_air_is_reported(seed, opening, talk, gap, delay)
}

test "lasting dead air is reported up to a pause that begins just as the checked times end" {
  expect_lasting_dead_air_is_reported(0, :wrong_feed, talk: 56, gap: 56, delay: 0)
}

type Greeting = Int where 0 <= it <= 15
type LongPause = Int where 100 <= it <= 400

// The greeting is too short to match, but the receiver has it.
test "a working transmitter isn't dead in a long pause, though no feed has been heard yet" (
  seed: u8,
  greeting: Greeting,
  pause: LongPause,
  delay: Delay,
) {
  set_time_limit(120s)
  feed = speech(seed, seconds(greeting)) + silence(seconds(pause)) + speech(256 + seed, 10.0)
  intervals = compare(with_hiss(delayed(feed, seconds(delay)), -55.0), [feed])
  expect not verdicts(intervals).has(:silent)
}

test "a dead start isn't reported before the studio's sound is 20 s overdue" {
  feed = silence(15.0) + bulletins(each(1..4), 10.0, 3.0, 60.0)
  expect not verdicts(monitor(silence(75.0), [feed]), 0.0, 45.0).has(:silent)
}

test "a pause in a dead start isn't a match, though no alarm has been raised yet" {
  feed = speech(each(1..4), 2.0) + silence(58.0)
  expect verdicts(monitor(silence(58.0), [feed]), 31.0) == [:too_noisy]
}

// The hiss is about 1.5 dB below `silence_db`, so a block of it can reach that level.
test "hiss that wavers doesn't start the 20 s again" (seed: u8, has_static: Bool) {
  set_time_limit(120s)
  var received = with_hiss(silence(60.0), -45.0, seed)
  for at in [15.0, 30.0, 45.0] {
    received = replaced(received, at, louder(part(received, at, at + 0.2), 2.0))
  }

  if has_static { received = with_static(received) }
  intervals = compare(received, [bulletins(seed, 4.0, 3.0, 70.0)], narrow)
  for start in 28..56 by 7 {
    expect verdicts(intervals, F64(start), F64(start + 4)).has(:silent)
  }
}

test "dead air after the expected feed is reported in the end, though the studio mostly pauses" {
  seed = each(1..3)
  feed = speech(seed, 20.0) + bulletins(seed + 256, 5.0, 15.0, 140.0)
  intervals = monitor(part(feed, 0.0, 21.0) + silence(139.0), [feed])
  expect_silent_between_pauses(intervals, 5.0, 15.0, 1.4, 100.0, 150.0)
}

type ShortTalk = Int where 10 <= it <= 50

test "no pattern of pauses hides lasting dead air after the expected feed" (
  seed: u8,
  talk: ShortTalk,
  gap: Gap,
  delay: Delay,
) {
  set_time_limit(120s)
  feed = speech(seed, 8.0) + bulletins(256 + seed, seconds(talk), seconds(gap), 100.0)
  sent = part(feed, 0.0, 8.0) + silence(100.0)
  intervals =
    compare(with_hiss(delayed(sent, seconds(delay)), -55.0), [feed], Settings { search_ms: 6000 })
  expect verdicts(intervals, 0.0, 100.0).has(:silent)
}

test "a long pause still matches in a receiver that's so soft that it's always quiet" {
  feed = speech(1, 60.0) + silence(4.0) + speech(2, 10.0)
  expect verdicts(compare(louder(feed, -65.0), [feed]), 2.0, 73.0) == [:matching]
}
