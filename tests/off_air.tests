// Signing off, and on again. The edges may be 0.6 s off.
import /sim/shortwave { louder, with_hiss }
import /sim/studio { samples_in, silence, speech }
import ./listening { bulletins, has_delay, verdicts }
import ./scheduled { Change, Studio, follow, has_alarm, slots, studios }

test "a transmitter that stays on is a wrong program once the changeover has ended" {
  day = studios(each(1..3), [1.4, 1.4, 1.4])
  intervals = follow(day[0].heard(0.0, 180.0), day, [Change { at: 60.0, feed: none }])
  expect verdicts(intervals, 60.0, 65.0) == [:off_air]
  expect intervals.all(each => each.verdict is not :off_air or each.delay_ms is none)
  expect verdicts(intervals, 65.6) == [:other_feed(0)]
}

test "only a supplied feed is a wrong program off the air, and the sign-on finds a new delay" {
  set_time_limit(120s)
  seed = each(1..3)
  day = studios(seed, [1.4, 1.4, 1.4], 360.0)
  heard = day[0].heard(0.0, 60.0)
    + silence(30.0)
    + speech(900_000 + seed, 60.0)
    + silence(30.0)
    + day[2].heard(180.0, 210.0)
    + with_hiss(silence(60.0), -20.0, seed)
    + silence(30.0)
    + Studio { ..day[0], delay: 5.4 }.heard(300.0, 360.0)
  intervals = follow(heard, day, [Change { at: 60.0, feed: none }, Change { at: 300.0, feed: 0 }])
  expect slots(intervals) == [(0, some(0)), (samples_in(60.0), none), (samples_in(300.0), some(0))]
  expect verdicts(intervals, 60.0, 179.4) == [:off_air]
  expect verdicts(intervals, 180.6, 209.4) == [:other_feed(2)]
  expect verdicts(intervals, 210.6, 299.4) == [:off_air]
  expect verdicts(intervals, 307.0) == [:matching] and has_delay(intervals, 307.0, 360.0, 5400)
  expect not verdicts(intervals).has(:silent)
}

const off_for_a_minute = [Change { at: 60.0, feed: none }, Change { at: 120.0, feed: 1 }]

// The receiver has feed 0 until 56 s, and another station from 60 s to 120 s.
fn until_sign_on(seed: Int, day: [Studio]) -> List<F64> {
  day[0].heard(0.0, 56.0) + silence(4.0) + speech(900_000 + seed, 60.0)
}

test "a transmitter that signs off early and on late raises no alarm" {
  seed = each(1..3)
  day = studios(seed, [1.4, 1.4, 1.4])
  heard = until_sign_on(seed, day) + silence(4.0) + day[1].heard(124.0, 180.0)
  intervals = follow(heard, day, off_for_a_minute)
  expect not has_alarm(intervals) and verdicts(intervals, 126.0) == [:matching]
}

test "a transmitter that doesn't sign on is silent after the changeover, with no earlier doubt" {
  seed = each(1..3)
  day = studios(seed, [1.4, 1.4, 1.4])
  intervals = follow(until_sign_on(seed, day) + silence(60.0), day, off_for_a_minute)
  expect not has_alarm(intervals, 0.0, 125.0) and verdicts(intervals, 127.0) == [:silent]
}

test "the pause before an early sign-on's first words is no wrong program" {
  var day = studios(each(1..3), [1.4, 1.4], 130.0)
  day[1].idle(0.0, 116.0)
  heard = day[0].heard(0.0, 60.0) + silence(56.0) + day[1].heard(116.0, 130.0)
  intervals = follow(heard, day, off_for_a_minute)
  expect verdicts(intervals, 60.0) == [:off_air, :matching]
}

// The talk that begins at the sign-on is due by 131.4 s, at the latest searched delay.
test "a dead start is timed from the sign-on, though the studio keeps pausing" {
  var day = studios(each(1..3), [1.4, 1.4])
  day[1].sound = bulletins(1, 9.0, 3.0, 180.0)
  intervals = follow(day[0].heard(0.0, 60.0) + silence(120.0), day, off_for_a_minute)
  expect not has_alarm(intervals, 0.0, 150.8) and verdicts(intervals, 152.0, 153.4) == [:silent]
}

test "sound that's sent before a late sign-on isn't overdue" {
  var day = studios(each(1..3), [1.4, 3.4])
  day[1].idle(124.0, 170.0)
  intervals = follow(
    day[0].heard(0.0, 60.0) + silence(64.0) + day[1].heard(124.0, 180.0),
    day,
    off_for_a_minute,
  )
  expect not has_alarm(intervals) and verdicts(intervals, 172.0) == [:matching]
}

// After a loud program, a hiss at -35 dB is quiet. In a new comparer it's above `silence_db`.
test "a level from before a sign-on doesn't count" {
  day = studios(1, [1.4, 1.4], 140.0)
  heard = louder(day[0].heard(0.0, 60.0), 6.0) + with_hiss(silence(80.0), -35.0)
  expect verdicts(follow(heard, day, off_for_a_minute), 120.0) == [:too_noisy]
}

test "an alarm from before a sign-on doesn't keep a pause from matching" {
  var day = studios(1, [1.4, 1.4], 140.0)
  day[1].idle(100.0, 140.0)
  intervals = follow(day[0].heard(0.0, 30.0) + silence(110.0), day, off_for_a_minute)
  expect verdicts(intervals, 31.0, 55.0) == [:silent]
  expect verdicts(intervals, 60.0) == [:off_air, :matching]
}
