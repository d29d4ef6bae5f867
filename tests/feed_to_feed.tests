// A change from one feed to another. The edges may be 0.6 s off.
import /sim/shortwave { replayed, with_hiss }
import /sim/studio { samples_in, silence, speech }
import ./listening { bulletins, has_delay, verdicts }
import ./scheduled { Change, follow, has_alarm, slots, studios }

const to_feed_1 = [Change { at: 60.0, feed: 1 }]

test "a transmitter that follows the schedule within 4 s raises no alarm" {
  (day, at) = (studios(each(1..3), [1.4, 3.4, 1.4]), each(-4.0, 0.0, 4.0))
  heard = day[0].heard(0.0, 60.0 + at)
    + day[1].heard(60.0 + at, 120.0 + at)
    + day[2].heard(120.0 + at, 180.0)
  intervals = follow(heard, day, [Change { at: 60.0, feed: 1 }, Change { at: 120.0, feed: 2 }])
  expect not has_alarm(intervals)
  expect slots(intervals) == [(0, some(0)), (480_000, some(1)), (960_000, some(2))]
  for (from, to, delay_ms) in [(2.0, 55.0, 1400), (65.0, 115.0, 3400), (125.0, 180.0, 1400)] {
    expect verdicts(intervals, from, to) == [:matching] and has_delay(intervals, from, to, delay_ms)
  }
}

test "a missed change is a wrong program once the changeover has ended" {
  day = studios(each(1..3), [1.4, 1.4, 1.4])
  intervals = follow(day[0].heard(0.0, 100.0) + day[1].heard(100.0, 180.0), day, to_feed_1)
  expect verdicts(intervals, 60.0, 65.0) == [:too_noisy]
  expect intervals.all(each => each.verdict is not :too_noisy or each.delay_ms is none)
  expect verdicts(intervals, 65.6, 99.4) == [:other_feed(0)]
  expect verdicts(intervals, 100.6) == [:matching]
}

test "a third feed is a wrong program at once" {
  day = studios(each(1..3), [1.4, 1.4, 1.4])
  intervals = follow(day[0].heard(0.0, 60.0) + day[2].heard(60.0, 180.0), day, to_feed_1)
  expect verdicts(intervals, 60.6) == [:other_feed(2)]
}

test "a third feed with the old feed's audio, or the new one's, is excused with it" {
  var day = studios(1, [1.4, 1.4], 75.0)
  day.push(day[each(0, 1)])
  at = each(56.0, 64.0)
  expect not has_alarm(follow(day[0].heard(0.0, at) + day[1].heard(at, 75.0), day, to_feed_1))
}

test "dead air in a changeover is silent, apart from a pause in either feed" {
  var day = studios(each(1..3), [1.4, 1.4], 80.0)
  day[1].idle(56.0, 57.0)
  day[0].idle(62.0, 63.0)
  intervals = follow(day[0].heard(0.0, 40.0) + silence(40.0), day, to_feed_1)
  expect verdicts(intervals, 56.0, 57.0) == [:too_noisy]
  expect verdicts(intervals, 62.0, 63.0) == [:too_noisy]
  for (from, to) in [(41.0, 55.2), (57.8, 61.2), (63.8, 75.0)] {
    expect verdicts(intervals, from, to) == [:silent]
  }
}

test "a transmitter that's left on a finished feed at a change is silent after 20 s" {
  var day = studios(each(1..3), [1.4, 1.4, 1.4])
  day[0].idle(58.0, 180.0)
  intervals = follow(day[0].heard(0.0, 180.0), day, to_feed_1)
  expect not verdicts(intervals, 0.0, 77.0).has(:silent) and not has_alarm(intervals, 0.0, 65.0)
  expect verdicts(intervals, 79.0) == [:silent]
}

test "dead air carries on through a change" {
  day = studios(each(1..3), [1.4, 1.4, 1.4])
  heard = day[0].heard(0.0, 30.0) + silence(70.0) + day[1].heard(100.0, 180.0)
  intervals = follow(heard, day, to_feed_1)
  expect verdicts(intervals, 31.0, 99.4) == [:silent]
  expect slots(intervals) == [(0, some(0)), (samples_in(60.0), some(1))]
  expect verdicts(intervals, 101.0) == [:matching]
}

test "the search follows the new feed through lost audio" {
  day = studios(each(1..3), [1.4, 1.4, 1.4], 200.0)
  heard = day[0].heard(0.0, 60.0)
    + day[1].heard(60.0, 90.0)
    + day[1].heard(96.0, 126.0)
    + day[1].heard(132.0, 162.0)
    + day[1].heard(168.0, 198.0)
  intervals = follow(heard, day, to_feed_1)
  expect not has_alarm(intervals)
  expect verdicts(intervals, 152.0) == [:matching] and has_delay(intervals, 152.0, 180.0, -16_600)
}

test "a feed's pauses aren't placed by a delay from before another feed was heard" {
  var day = studios(each(1..3), [1.4, 1.4, 1.4])
  day[0].idle(134.0, 142.0)  // That's from 140 s to 148 s, after the jump.
  sent = day[0].heard(0.0, 60.0) + day[1].heard(60.0, 134.0) + day[0].heard(134.0, 174.0)
  changes = [Change { at: 60.0, feed: 1 }, Change { at: 140.0, feed: 0 }]
  intervals = follow(replayed(sent, 100.0, 6.0), day, changes)
  expect not has_alarm(intervals)
  expect verdicts(intervals, 150.0) == [:matching] and has_delay(intervals, 150.0, 180.0, 7400)
}

test "idle studios at a change raise no alarm, and the new feed matches once it speaks" {
  var day = studios(each(1..3), [1.4, 3.4, 1.4])
  (stop, start, at) = each((30.0, 70.0, 60.0), (64.0, 70.0, 64.0), (180.0, 90.0, 56.0))
  day[0].idle(stop, 180.0)
  day[1].idle(0.0, start)
  intervals = follow(day[0].heard(0.0, at) + day[1].heard(at, 180.0), day, to_feed_1)
  expect not has_alarm(intervals) and verdicts(intervals, start + 2.0) == [:matching]
}

test "the old feed is a wrong program once it speaks again, and then through its pauses" {
  var day = studios(each(1..3), [1.4, 1.4], 90.0)
  day[0].idle(63.0, 72.0)
  day[0].idle(80.0, 81.5)
  intervals = follow(day[0].heard(0.0, 90.0), day, to_feed_1)
  expect not has_alarm(intervals, 0.0, 71.4) and verdicts(intervals, 72.6) == [:other_feed(0)]
}

test "a missed change is a wrong program in a noisy receiver too" {
  day = studios(each(1..3), [1.4, 1.4], 90.0)
  intervals = follow(with_hiss(day[0].heard(0.0, 90.0), -26.0, seed: 1), day, to_feed_1)
  expect not has_alarm(intervals, 0.0, 65.0) and verdicts(intervals, 65.0, 67.0).has(:other_feed(0))
}

test "sound that the new feed had before the switch isn't overdue" {
  var day = studios(each(1..3), [1.4, 3.4], 120.0)
  day[0].idle(30.0, 120.0)
  day[1].idle(each(55.0, 58.0), 110.0)
  expect not has_alarm(follow(day[0].heard(0.0, 64.0) + day[1].heard(64.0, 120.0), day, to_feed_1))
}

test "overdue sound in the old feed doesn't misplace the new feed's pause" {
  var day = studios(each(1..3), [1.4, 3.4], 100.0)
  day[1].idle(0.0, 90.0)
  heard = day[0].heard(0.0, 10.0) + silence(50.0) + day[1].heard(60.0, 100.0)
  intervals = follow(heard, day, to_feed_1)
  expect verdicts(intervals, 11.0, 55.0) == [:silent] and not has_alarm(intervals, 55.0)
}

// Each studio talks from the start of every 12 s, for 9 s.
test "a dead start keeps its time through a change, and its alarm" {
  var day = studios(1, [0.0, 0.0], 80.0)
  for index in 0..2 { day[index].sound = bulletins(index, 9.0, 3.0, 80.0) }
  intervals = follow(silence(80.0), day, [Change { at: each(20.0, 40.0), feed: 1 }])
  expect not has_alarm(intervals, 0.0, 29.4)
  for (from, to) in [(30.6, 32.0), (36.6, 44.0), (48.6, 56.0), (60.6, 68.0)] {
    expect verdicts(intervals, from, to) == [:silent]
  }
}

test "a doubt carries on through a change" {
  seed = each(1..3)
  day = studios(seed, [1.4, 1.4], 100.0)
  heard = day[0].heard(0.0, 30.0) + speech(900_000 + seed, 28.0) + silence(42.0)
  intervals = follow(heard, day, to_feed_1)
  expect not has_alarm(intervals, 0.0, 77.0) and verdicts(intervals, 79.0) == [:silent]
}
