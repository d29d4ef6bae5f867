// Dead air that goes on for a long time, while the expected feed's delay isn't there to go by.
import /sim/studio { silence, speech }
import ./listening { monitor, verdicts }

fn paused_at_two_minutes(seed: Int) -> List<F64> {
  speech(seed, 120.0) + silence(5.0) + speech(seed + 256, 75.0)
}

test "a transmitter that's left on a finished feed is silent after 20 s" {
  seed = each(1..4)
  wrong = speech(seed + 1000, 60.0) + silence(140.0)
  intervals = monitor(wrong, [paused_at_two_minutes(seed), wrong])
  expect not verdicts(intervals, 0.0, 80.4).has(:silent)
  expect verdicts(intervals, 82.4, 120.8) == [:silent]
  expect verdicts(intervals, 121.4, 126.4) == [:too_noisy]
  expect verdicts(intervals, 127.0, 195.0) == [:silent]
}

test "a wrong feed's pause of 15 s isn't dead air" {
  seed = each(1..4)
  wrong = speech(seed + 1000, 60.0) + silence(15.0) + speech(seed + 2000, 125.0)
  expect not verdicts(monitor(wrong, [paused_at_two_minutes(seed), wrong])).has(:silent)
}
