// The studio has sound that's above the pause level, but too soft to rise above the receiver's
// noise.
import /aircheck { Settings }
import /sim/shortwave { compressed, louder, part, with_hiss }
import /sim/studio { chords, silence, speech }
import ./listening { compare, late, verdicts }

// The chords are at -37 dB.
fn with_soft_music(seed: Int) -> List<F64> {
  speech(seed, 40.0) + silence(2.0) + louder(chords(seed, 258.0), -18.0)
}

test "an outage during soft music stops matching" {
  set_time_limit(120s)
  feed = with_soft_music(each(1..3))
  sent = late(part(feed, 0.0, 41.0) + silence(259.0), 1.4)
  heard = if each(true, false) {
    with_hiss(compressed(sent), -38.0)
  } else {
    with_hiss(sent, -35.0)
  }

  intervals = compare(heard, [feed], Settings { longest_lapse_ms: each(0, 3000) })
  expect verdicts(intervals, 2.0, 43.4) == [:matching]
  expect not verdicts(intervals, 55.0).has(:matching)
}

test "soft music from a working transmitter isn't dead air" {
  feed = with_soft_music(each(1..3))
  intervals = compare(with_hiss(late(feed, 1.4), -35.0), [feed], Settings {})
  expect not verdicts(intervals).has(:silent)
}

test "a real pause on the same noisy path matches to the end" {
  feed = speech(each(1..3), 40.0) + silence(260.0)
  intervals = compare(with_hiss(late(feed, 1.4), -35.0), [feed], Settings {})
  expect verdicts(intervals, 45.0) == [:matching]
}
