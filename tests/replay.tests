// A network jump that plays a studio pause again, and the dead air that sounds like one at first.
import /aircheck { Interval, Settings }
import /sim/shortwave { delayed, replayed, with_hiss }
import /sim/studio { silence }
import ./listening { compare, has_delay, paused_speech, replaced, verdicts }

// Compares with the standard settings, in a receiver that's 1.4 s late.
fn monitor(sent: [F64], feed: [F64]) -> List<Interval> {
  compare(with_hiss(delayed(sent, 1.4), -45.0), [feed], Settings {})
}

test "a pause that the network plays again isn't dead air, and the new delay is followed" {
  (pause, jump, found, delay_ms) =
    each((3.0, 2.0, 27.4, 3400), (1.5, 1.5, 25.4, 2900), (9.0, 8.0, 39.4, 9400))

  feed = paused_speech(each(1, 2), pause)
  intervals = monitor(replayed(feed, 20.0 + pause, jump), feed)
  expect not verdicts(intervals).has(:silent)
  expect verdicts(intervals, found) == [:matching] and has_delay(intervals, found, 99.0, delay_ms)
}

test "dead air that begins in a pause is silent once it's too long for a replay" {
  feed = paused_speech(each(1, 2), 3.0)
  intervals = monitor(replaced(feed, 20.0, silence(33.0)), feed)
  expect not verdicts(intervals, 21.4, 24.4).has(:silent)
  expect verdicts(intervals, 28.4, 53.4) == [:silent]
}

test "dead air that begins soon after a pause is silent at once" {
  feed = paused_speech(each(1, 2), 3.0)
  expect verdicts(monitor(replaced(feed, 25.0, silence(10.0)), feed), 27.4, 35.4) == [:silent]
}
