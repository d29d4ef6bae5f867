// The receiver has a station that wasn't supplied, while the studio is silent.
import /aircheck { Interval, Settings }
import /sim/shortwave { compressed, crashes_every, louder, with_crashes, with_hiss }
import /sim/studio { level, rate, samples_in, silence, speech }
import ./listening { Program, compare, late, replaced, verdicts }

fn long_pause(seed: Int) -> List<F64> {
  speech(seed, 20.0) + silence(120.0) + speech(seed + 256, 20.0)
}

fn seconds_matching(intervals: [Interval], from: F64, to: F64) -> F64 {
  count = intervals
    .filter(each => each.verdict is :matching)
    .sum(each => max(0, min(each.end, samples_in(to)) - max(each.start, samples_in(from))))
  F64(count) / F64(rate)
}

test "an unknown station's breaths are no shared pause" {
  seed = each(1..4)
  feed = long_pause(seed)
  heard = with_hiss(late(replaced(feed, 20.0, speech(seed + 1000, 120.0)), 1.4), -40.0)
  intervals = compare(heard, [feed], Settings { longest_lapse_ms: each(0, 3000) })
  expect seconds_matching(intervals, 40.0, 135.0) <= 5.0
  expect not verdicts(intervals).has(:silent) and verdicts(intervals, 145.0) == [:matching]
}

// The more frequent crashes add up to a doubt.
test "crashes in a long pause are still joined into one match" {
  feed = long_pause(each(1..3))
  crashes = crashes_every(each(5.0, 2.5), 25.0, 136.0)
  heard = with_crashes(with_hiss(late(feed, 1.4), -40.0), crashes)
  intervals = compare(heard, [feed], Settings { longest_lapse_ms: 3000 })
  expect intervals.size == 2 and verdicts(intervals, 1.9) == [:matching]
}

type Strength = Int where 0 <= it <= 10
type Hiss = Int where -65 <= it <= -36

// The station has raised a doubt by 30 s, and ends at 50 s, as the studio speaks again.
test "in doubt, a silent studio only matches a second or more of quiet in the receiver" (
  seed: u8,
  program: Program,
  strength: Strength,
  is_compressed: Bool,
  hiss: Hiss,
) {
  set_time_limit(120s)
  feed = speech(seed, 8.0) + silence(42.0) + speech(seed + 256, 8.0)
  station = louder(program.played(seed + 1000, 42.0), F64(strength))
  sent = replaced(feed, 8.0, if is_compressed { compressed(station) } else { station })
  matches = compare(with_hiss(sent, F64(hiss)), [feed]).filter(
    each => each.verdict is :matching
      and samples_in(30.0) < each.end
      and each.start < samples_in(49.0)
  )

  expect matches.all(each => {
    heard = sent[each.start..min(each.end, samples_in(50.0))]
    heard.size >= samples_in(1.0) and level(heard) < -28.0
  })
}
