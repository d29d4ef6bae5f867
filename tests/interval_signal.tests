// The studio has short sounds between pauses, and lapses are joined.
import /aircheck { Settings }
import /sim/shortwave { crashes_every, part, with_crashes, with_hiss }
import /sim/studio { silence, speech }
import ./listening { bulletins, compare, has_delay, late, verdicts }

const joining = Settings { longest_lapse_ms: 3000 }

fn interval_signal(seed: Int) -> List<F64> {
  speech(seed, 30.0) + bulletins(seed, 1.8, 12.0, 270.0)
}

test "an outage under an interval signal isn't joined into a match" {
  feed = interval_signal(each(1..3))
  dead = with_hiss(late(part(feed, 0.0, 50.0) + silence(250.0), 1.4), -55.0)
  crashes = crashes_every(30.0, 70.0, each(70.0, 300.0))
  intervals = compare(with_crashes(dead, crashes), [feed], joining)
  for index in 0..18 {
    middle = 59.9 + 13.8 * F64(index)
    expect not verdicts(intervals, middle, middle + 0.01).has(:matching)
  }
}

test "an interval signal that's on the air is one match, in spite of crashes" {
  feed = interval_signal(each(1..3))
  heard = with_crashes(with_hiss(late(feed, 1.4), -55.0), crashes_every(30.0, 70.0, 300.0))
  intervals = compare(heard, [feed], joining)
  expect intervals.size == 2 and verdicts(intervals, 1.9) == [:matching]
  expect has_delay(intervals, 1.9, 300.0, 1400)
}
