// A change from one feed to another. These are the ticket's cases, whose edges may be 0.6 s off.
import /sim/shortwave { replayed }
import /sim/studio { samples_in, silence }
import ./listening { has_delay, verdicts }
import ./scheduled { Change, follow, has_alarm, slots, studios }

const to_feed_1 = [Change { at: 60.0, feed: 1 }]

test "a transmitter that's left on a finished feed at a change is silent after 20 s" {
  var day = studios(each(1..3), [1.4, 1.4, 1.4])
  day[0].idle(58.0, 180.0)
  intervals = follow(day[0].heard(0.0, 180.0), day, to_feed_1)
  expect not verdicts(intervals, 0.0, 77.0).has(:silent)
  expect verdicts(intervals, 79.0) == [:silent]
}

test "dead air carries on through a change" {
  day = studios(each(1..3), [1.4, 1.4, 1.4])
  heard = day[0].heard(0.0, 30.0) + silence(70.0) + day[1].heard(100.0, 180.0)
  intervals = follow(heard, day, to_feed_1)
  expect verdicts(intervals, 31.0, 99.4) == [:silent]
  expect slots(intervals) == [(0, some(0)), (samples_in(60.0), some(1))]
  expect verdicts(intervals, 101.0) == [:matching]
}

test "the search follows the new feed through lost audio" {
  day = studios(each(1..3), [1.4, 1.4, 1.4], 200.0)
  heard = day[0].heard(0.0, 60.0)
    + day[1].heard(60.0, 90.0)
    + day[1].heard(96.0, 126.0)
    + day[1].heard(132.0, 162.0)
    + day[1].heard(168.0, 198.0)
  intervals = follow(heard, day, to_feed_1)
  expect not has_alarm(intervals, 65.0)
  expect verdicts(intervals, 152.0) == [:matching] and has_delay(intervals, 152.0, 180.0, -16_600)
}

test "a feed's pauses aren't placed by a delay from before another feed was heard" {
  var day = studios(each(1..3), [1.4, 1.4, 1.4])
  day[0].idle(134.0, 142.0)  // That's from 140 s to 148 s, after the jump.
  sent = day[0].heard(0.0, 60.0) + day[1].heard(60.0, 134.0) + day[0].heard(134.0, 174.0)
  changes = [Change { at: 60.0, feed: 1 }, Change { at: 140.0, feed: 0 }]
  intervals = follow(replayed(sent, 100.0, 6.0), day, changes)
  expect not verdicts(intervals).has(:silent)
  expect verdicts(intervals, 150.0) == [:matching] and has_delay(intervals, 150.0, 180.0, 7400)
}
