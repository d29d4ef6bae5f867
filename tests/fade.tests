// A fade that meets a studio pause, in a receiver whose gain is fixed.
import /aircheck { Settings }
import /sim/shortwave { Fade, delayed, faded }
import ./listening { compare, has_delay, paused_speech, verdicts }

test "a slow fade that begins in a pause is too noisy to judge" {
  feed = paused_speech(each(1..5), 3.0)
  fade = Fade { from: 21.4, to: 49.4, decibels: 45.0, seconds: 8.0 }
  intervals = compare(faded(delayed(feed, 1.4), fade, -50.0), [feed], Settings {})
  expect not verdicts(intervals).has(:silent)
  expect verdicts(intervals, 31.0, 40.0) == [:too_noisy]
  expect verdicts(intervals, 49.4) == [:matching] and has_delay(intervals, 49.4, 99.0, 1400)
}
