// Fades and outages in a steady tone, which can't be matched. The receiver is 1.4 s late.
import /aircheck { Settings }
import /sim/shortwave { Fade, faded, part }
import /sim/studio { silence, speech, tone }
import ./listening { compare, late, verdicts }

fn with_a_minute_of_tone(seed: Int) -> List<F64> {
  speech(seed, 30.0) + tone(1000.0, 60.0) + speech(seed + 256, 210.0)
}

test "dead air is reported after a tone has faded and recovered" {
  feed = with_a_minute_of_tone(each(1..4))
  sent = late(part(feed, 0.0, 85.0) + silence(215.0), 1.4)
  fade = Fade { from: 40.0, to: 52.0, decibels: 15.0, seconds: 5.0 }
  intervals = compare(faded(sent, fade, -45.0), [feed], Settings {})
  expect not verdicts(intervals, 0.0, 86.0).has(:silent) and verdicts(intervals, 88.0) == [:silent]
}

test "a fade that outlasts the tone isn't dead air" {
  feed = with_a_minute_of_tone(each(1..4))
  fade = Fade { from: 40.0, to: 200.0, decibels: 40.0, seconds: 13.0 }
  intervals = compare(faded(late(feed, 1.4), fade, -45.0), [feed], Settings {})
  expect not verdicts(intervals).has(:silent)
}
