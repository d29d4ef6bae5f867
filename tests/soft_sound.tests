// The studio has sound that's above the pause level, but too soft to rise above the receiver's
// noise.
import /aircheck { Interval, Settings }
import /sim/shortwave { compressed, louder, part, with_hiss }
import /sim/studio { chords, level, rate, samples_in, silence, speech }
import ./listening { Program, compare, late, replaced, verdicts }

// The chords are at -37 dB.
fn with_soft_music(seed: Int) -> List<F64> {
  speech(seed, 40.0) + silence(2.0) + louder(chords(seed, 258.0), -18.0)
}

test "an outage during soft music stops matching" {
  set_time_limit(120s)
  feed = with_soft_music(each(1..3))
  sent = late(part(feed, 0.0, 41.0) + silence(259.0), 1.4)
  heard = if each(true, false) {
    with_hiss(compressed(sent), -38.0)
  } else {
    with_hiss(sent, -35.0)
  }

  intervals = compare(heard, [feed], Settings { longest_lapse_ms: each(0, 3000) })
  expect verdicts(intervals, 2.0, 43.4) == [:matching]
  expect not verdicts(intervals, 55.0).has(:matching)
}

test "soft music from a working transmitter isn't dead air" {
  feed = with_soft_music(each(1..3))
  intervals = compare(with_hiss(late(feed, 1.4), -35.0), [feed], Settings {})
  expect not verdicts(intervals).has(:silent)
}

test "a real pause on the same noisy path matches to the end" {
  feed = speech(each(1..3), 40.0) + silence(260.0)
  intervals = compare(with_hiss(late(feed, 1.4), -35.0), [feed], Settings {})
  expect verdicts(intervals, 45.0) == [:matching]
}

type Softness = Int where 8 <= it <= 20
type Hiss = Int where -44 <= it <= -33

// These are in tenths of a second.
type Start = Int where 0 <= it <= 400
type Pause = Int where 0 <= it <= 30

// Returns for how long after a time a feed that's 1.4 s late matches where it clearly has sound.
fn sound_matched(intervals: [Interval], feed: [F64], from: F64) -> F64 {
  var blocks = 0
  for start in samples_in(from)..feed.size by samples_in(0.2) {
    at = F64(start) / F64(rate)
    has_sound = part(feed, at - 1.4, at - 1.2).chunks(rate / 20).all(each => level(each) >= -40.0)
    blocks += Int(has_sound and verdicts(intervals, at, at + 0.2) == [:matching])
  }

  F64(blocks) / 5.0
}

test "a dead transmitter matches no more than 10 s of sound, however soft and broken up that is" (
  seed: u8,
  program: Program,
  softness: Softness,
  hiss: Hiss,
  pauses: [(Start, Pause); 3],
) {
  set_time_limit(120s)
  var soft = louder(program.played(seed + 256, 45.0), -F64(softness))
  for (start, pause) in pauses {
    soft = replaced(soft, F64(start) / 10.0, silence(F64(pause) / 10.0))
  }

  feed = speech(seed, 10.0) + soft
  heard = with_hiss(late(part(feed, 0.0, 10.0) + silence(45.0), 1.4), F64(hiss))

  // An edge may be 0.6 s off.
  expect sound_matched(compare(heard, [feed]), feed, 11.4) <= 10.6
}

test "once that time is up, soft sound between pauses isn't joined into a match either" {
  seed = each(1..3)
  soft = List.filled_by(15, index => louder(chords(seed + index, 2.0), -18.0) + silence(1.0))
  feed = speech(seed, 10.0) + soft.join([])
  heard = with_hiss(part(feed, 0.0, 10.0) + silence(45.0), -35.0)
  intervals = compare(heard, [feed], Settings { longest_lapse_ms: 5000 })
  for start in 28..52 by 3 {
    expect verdicts(intervals, F64(start) + 0.6, F64(start) + 1.4) == [:too_noisy]
    expect verdicts(intervals, F64(start) + 2.2, F64(start) + 2.8) == [:matching]
  }
}
