// Signing off, and on again. The edges may be 0.6 s off.
import /sim/shortwave { louder, with_hiss }
import /sim/studio { samples_in, silence, speech }
import ./listening { has_delay, verdicts }
import ./scheduled { Change, Studio, follow, has_alarm, slots, studios }

test "only a supplied feed is a wrong program off the air, and the sign-on finds a new delay" {
  set_time_limit(120s)
  seed = each(1..3)
  day = studios(seed, [1.4, 1.4, 1.4], 360.0)
  heard = day[0].heard(0.0, 60.0)
    + silence(30.0)
    + speech(900_000 + seed, 60.0)
    + silence(30.0)
    + day[2].heard(180.0, 210.0)
    + with_hiss(silence(60.0), -20.0, seed)
    + silence(30.0)
    + Studio { ..day[0], delay: 5.4 }.heard(300.0, 360.0)
  intervals = follow(heard, day, [Change { at: 60.0, feed: none }, Change { at: 300.0, feed: 0 }])
  expect slots(intervals) == [(0, some(0)), (samples_in(60.0), none), (samples_in(300.0), some(0))]
  expect verdicts(intervals, 60.6, 179.4) == [:off_air]
  expect verdicts(intervals, 180.6, 209.4) == [:other_feed(2)]
  expect verdicts(intervals, 210.6, 299.4) == [:off_air]
  expect verdicts(intervals, 307.0) == [:matching] and has_delay(intervals, 307.0, 360.0, 5400)
  expect not verdicts(intervals).has(:silent)
}

const off_for_a_minute = [Change { at: 60.0, feed: none }, Change { at: 120.0, feed: 1 }]

// After a loud program, a hiss at -35 dB is quiet. In a new comparer it's above `silence_db`.
test "a level from before a sign-on doesn't count" {
  day = studios(1, [1.4, 1.4], 140.0)
  heard = louder(day[0].heard(0.0, 60.0), 6.0) + with_hiss(silence(80.0), -35.0)
  expect verdicts(follow(heard, day, off_for_a_minute), 120.0) == [:too_noisy]
}

test "an alarm from before a sign-on doesn't keep a pause from matching" {
  var day = studios(1, [1.4, 1.4], 140.0)
  day[1].idle(100.0, 140.0)
  intervals = follow(day[0].heard(0.0, 30.0) + silence(110.0), day, off_for_a_minute)
  expect verdicts(intervals, 31.0, 55.0) == [:silent]
  expect verdicts(intervals, 60.0) == [:off_air, :matching]
}
