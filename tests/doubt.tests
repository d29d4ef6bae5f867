// The receiver has had sound that matches no feed, so the delay may have been lost.
import /aircheck { Settings }
import /sim/shortwave { part, with_hiss }
import /sim/studio { silence, speech, tone }
import ./listening { bulletins, compare, monitor, verdicts }

test "studio pauses aren't dead air after the receiver has lost more than the search reaches" {
  feed = bulletins(each(1..3), 30.0, 3.0, 300.0)
  intervals = monitor(part(feed, 0.0, 35.0) + part(feed, 47.0, 300.0), [feed])
  expect not verdicts(intervals).has(:silent)
}

test "studio pauses aren't dead air if the delay is never found" {
  feed = bulletins(each(1..3), 30.0, 3.0, 300.0)
  intervals = compare(with_hiss(part(feed, 14.0, 300.0), -45.0), [feed], Settings {})
  expect not verdicts(intervals).has(:silent)
}

test "dead air after an unknown station is reported 20 s late" {
  seed = each(1..3)
  feed = speech(seed, 120.0)
  intervals = monitor(part(feed, 0.0, 30.0) + speech(seed + 1000, 30.0) + silence(60.0), [feed])
  expect not verdicts(intervals, 0.0, 80.4).has(:silent)
  expect verdicts(intervals, 82.4, 120.4) == [:silent]
}

test "dead air is reported at once if the program was heard after the unknown station" {
  seed = each(1..3)
  feed = speech(seed, 120.0)
  sent = part(feed, 0.0, 30.0) + speech(seed + 1000, 30.0) + part(feed, 60.0, 75.0) + silence(45.0)
  expect verdicts(monitor(sent, [feed]), 77.4, 120.4) == [:silent]
}

test "a long steady tone doesn't put off the alarm" {
  feed = speech(each(1..3), 30.0) + tone(1000.0, 90.0)
  expect verdicts(monitor(part(feed, 0.0, 60.0) + silence(60.0), [feed]), 62.4, 120.4) == [:silent]
}
