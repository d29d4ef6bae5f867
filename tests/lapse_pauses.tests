// Joining gives way to the rules on pauses. All the times here are the receiver's.
import /aircheck { Settings }
import /sim/shortwave { Crash, crashes_every, with_crashes }
import /sim/studio { silence, speech }
import ./listening { compare_skipping, replaced, verdicts }
import ./scheduled { Change, Studio, follow, studios }

const longest = Settings { longest_lapse_ms: 5000 }

// Returns the first feed as it's heard for a minute, with the transmitter dead between two times.
fn with_outage(day: [Studio], from: F64, to: F64) -> List<F64> {
  replaced(day[0].heard(0.0, 60.0), from, silence(to - from))
}

type PauseMs = Int where 840 <= it <= 4000
type OffsetMs = Int where 0 <= it <= 1000
type CrashMs = Int where 0 <= it <= 4000

test "a studio pause is never joined into dead air, even under a crash" (
  seed: u8,
  pause: PauseMs,
  offset: OffsetMs,
  crash_offset: OffsetMs,
  crash: CrashMs,
) {
  set_time_limit(120s)
  from = 20.0 + F64(offset) / 1000.0
  to = from + F64(pause) / 1000.0
  var day = studios(seed, [1.4], 32.0)
  day[0].idle(from, to)
  crashes = [Crash { at: 19.8 + F64(crash_offset) / 1000.0, seconds: F64(crash) / 1000.0 }]
  heard = with_crashes(day[0].heard(0.0, 8.0) + silence(24.0), crashes)
  plain = follow(heard, day, [], Settings { search_ms: 2000 })
  joined = follow(heard, day, [], Settings { ..longest, search_ms: 2000 })
  expect verdicts(joined, from, to) == verdicts(plain, from, to)

  // With or without joining, a frame that has the end of the speech or its start is no pause.
  expect verdicts(joined, from + 0.04, to - 0.02) == [:too_noisy]
}

test "the crashes on each side of a pause are still joined" {
  var day = studios(each(1..4), [1.4], 60.0)
  day[0].idle(37.0, 38.0)
  heard = with_crashes(with_outage(day, 15.0, 60.0), crashes_every(5.0, 25.0, 56.0))
  intervals = follow(heard, day, [], longest)
  expect verdicts(intervals, 22.0, 59.0) == [:silent, :too_noisy, :silent]
  expect verdicts(intervals, 37.0, 38.0) == [:too_noisy]
}

test "in a dead start, crashes are joined, and a pause at the guessed delay isn't" {
  var day = studios(each(1..4), [1.4], 60.0)
  day[0].idle(37.0, 38.0)
  heard = with_crashes(silence(60.0), [Crash { at: 20.0 }, Crash { at: 36.8, seconds: 1.4 }])
  intervals = follow(heard, day, [], Settings { ..longest, delay_guess_ms: 1400 })
  expect verdicts(intervals, 15.0, 45.0) == [:silent, :too_noisy, :silent]
  expect verdicts(intervals, 37.0, 38.0) == [:too_noisy]
}

// The crash ends the overdue quiet, so the pause is spared at every delay again.
test "until a feed is heard, a long pause isn't joined at any searched delay" {
  var day = studios(each(1..4), [9.0], 70.0)
  day[0].idle(48.5, 50.7)
  intervals = follow(with_crashes(silence(70.0), [Crash { at: 48.0 }]), day, [], longest)
  expect verdicts(intervals, 45.0, 60.0) == [:silent, :too_noisy, :silent]
  expect verdicts(intervals, 48.5, 50.7) == [:too_noisy]
}

test "a pause isn't joined into a lasting quiet, where the wrong feed's delay places it" {
  var day = studios(each(1..4), [3.4, 3.4], 70.0)
  day[0].idle(55.0, 56.0)
  day[1].idle(15.0, 70.0)
  intervals = follow(day[1].heard(0.0, 70.0), day, [], longest)
  expect verdicts(intervals, 45.0, 65.0) == [:silent, :too_noisy, :silent]
  expect verdicts(intervals, 55.0, 56.0) == [:too_noisy]
}

test "a pause in a feed that's no longer expected is joined into dead air" {
  var day = studios(each(1..4), [1.4, 1.4], 60.0)
  day[0].idle(32.0, 33.0)
  (heard, changes) = (with_outage(day, 15.0, 60.0), [Change { at: 30.0, feed: 1 }])
  expect verdicts(follow(heard, day, changes), 32.0, 33.0) == [:too_noisy]
  expect verdicts(follow(heard, day, changes, longest), 25.0, 55.0) == [:silent]
}

test "skipped audio may have been a pause, so it's joined into a match, but not into dead air" {
  feed = speech(each(1..4), 40.0)
  settings = Settings { ..longest, search_ms: 1000 }
  expect verdicts(compare_skipping(feed, [feed], 25.0, 2.0, settings)) == [:matching]

  dead = compare_skipping(replaced(feed, 10.0, silence(30.0)), [feed], 25.0, 2.0, settings)
  expect verdicts(dead, 20.0, 35.0) == [:silent, :too_noisy, :silent]
}

test "a fade with a studio pause in it is joined into a match" {
  var day = studios(each(1..4), [1.4], 60.0)
  day[0].idle(31.0, 32.0)
  heard = with_crashes(with_outage(day, 30.0, 34.0), [Crash { at: 30.0, seconds: 4.0 }])
  expect verdicts(follow(heard, day, []), 29.0, 35.0).has(:too_noisy)
  expect verdicts(follow(heard, day, [], longest), 2.0) == [:matching]
}

test "a dropout that's too short to be dead air is hidden, even just after a pause" {
  var day = studios(each(1..4), [1.4], 60.0)
  day[0].idle(26.0, 30.0)
  from = each(30.0, 36.0)
  heard = with_outage(day, from, from + 1.4)
  expect verdicts(follow(heard, day, []), from, from + 1.4).has(:too_noisy)
  expect verdicts(follow(heard, day, [], longest), 2.0) == [:matching]
}

test "dead air that a pause keeps from being reported isn't joined into a match" {
  var day = studios(each(1..4), [1.4], 60.0)
  day[0].idle(26.0, 30.0)
  from = each(30.0, 35.0)
  heard = with_outage(day, from, from + 3.0)
  plain = follow(heard, day, [])
  expect verdicts(plain, from - 1.0, from + 4.0) == [:matching, :too_noisy, :matching]
  expect follow(heard, day, [], longest) == plain
}

// An unknown station raises the doubt, and the first pause matches at the old delay.
test "a pause isn't joined into a match after dead air that a doubt holds back" {
  seed = each(1..4)
  var day = studios(seed, [1.4], 60.0)
  day[0].idle(30.0, 31.0)
  day[0].idle(32.8, 34.0)
  heard = replaced(with_outage(day, 30.0, 34.0), 14.0, speech(seed + 1000, 16.0))
  plain = follow(heard, day, [])
  expect verdicts(plain, 30.5, 36.0) == [:matching, :too_noisy, :matching]
  expect verdicts(follow(heard, day, [], longest), 33.0, 34.0) == [:too_noisy]
}
