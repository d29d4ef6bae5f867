import /aircheck { Comparer, Interval, Settings }
import /sim/shortwave { Fade, compressed, faded, faded_with_gain_control, louder, part, recorded }
import /sim/shortwave { replayed, stretched, with_echo, with_hiss, with_static }
import /sim/studio { music, samples_in, silence, speech }
import ./listening { compare, drained, has_delay, late, narrow, verdicts }

test "a processed, echoing, noisy copy matches" {
  sound = if each(true, false) { speech(1, 20.0) } else { music(1, 20.0) }
  received = with_static(with_hiss(with_echo(compressed(late(sound, 1.25))), -30.0))
  intervals = compare(louder(received, each(0.0, -35.0)), [sound])
  expect verdicts(intervals, 1.8) == [:matching] and has_delay(intervals, 1.8, 20.0, 1250)
}

test "the search is around the guess" {
  sound = speech(2, 30.0)
  received = with_hiss(part(sound, 12.0, 30.0), -35.0)
  expect verdicts(compare(received, [sound])) == [:too_noisy]
  intervals = compare(received, [sound], Settings { ..narrow, delay_guess_ms: -10_000 })
  expect has_delay(intervals, 0.0, 18.0, -12_000)
}

test "streams may have different sample rates" {
  sound = speech(3, 10.0)
  var comparer = Comparer.new(11025, [48000], narrow)
  comparer.push_feed(0, recorded(sound, 48000))
  comparer.push_received(recorded(with_hiss(sound, -35.0), 11025))
  comparer.finish()
  expect drained(edit comparer) is [Interval { start: 0, end: 110_250, delay_ms: some(0), .. }]
}

test "the delay follows lost and repeated network packets" {
  sound = speech(4, 32.0)
  received = part(sound, 0.0, 10.0) + part(sound, 10.7, 20.7) + part(sound, 18.7, 28.7)
  intervals = compare(with_hiss(received, -32.0), [sound])
  expect has_delay(intervals, 0.0, 9.4, 0)
  expect has_delay(intervals, 10.6, 19.4, -700)
  expect has_delay(intervals, 20.6, 30.0, 1300)
}

test "a deep fade is too noisy to judge, with or without gain control" {
  sound = speech(each(1..4), 30.0)
  (sent, fade) = (late(sound, 0.5), Fade { from: 8.0, to: 22.0 })
  hiss = each(-36.0, -42.0)
  received = if each(true, false) {
    faded(sent, fade, hiss)
  } else {
    faded_with_gain_control(sent, fade, hiss)
  }

  intervals = compare(received, [sound])
  expect verdicts(intervals, 12.0, 18.0) == [:too_noisy]
  expect verdicts(intervals).all(verdict => verdict is :matching | :too_noisy)
  expect has_delay(intervals, 1.0, 8.0, 500) and has_delay(intervals, 22.0, 30.0, 500)
}

test "a fade that stays above the noise still matches" {
  sound = speech(5, 20.0)
  intervals = compare(faded(sound, Fade { from: 5.0, to: 16.0 }, -75.0), [sound])
  expect verdicts(intervals) == [:matching]
}

test "a jump that's hidden in a fade is found afterward" {
  sound = speech(6, 32.0)
  sent = part(sound, 0.0, 15.0) + part(sound, 17.0, 32.0)
  intervals = compare(faded_with_gain_control(sent, Fade { from: 8.0, to: 22.0 }, -38.0), [sound])
  expect has_delay(intervals, 0.0, 8.0, 0) and has_delay(intervals, 22.0, 30.0, -2000)
}

test "noise, and a program that wasn't supplied, are too noisy to judge" {
  received = if each(true, false) { silence(20.0) } else { speech(8, 20.0) }
  expect verdicts(compare(with_hiss(received, -30.0), [speech(7, 20.0)])) == [:too_noisy]
}

test "a clock that runs fast or slow is followed far past the range that's searched" {
  sound = speech(9, 150.0)
  error = each(0.005, -0.005)
  received = with_hiss(stretched(sound, error), -32.0)
  intervals = compare(received, [sound], Settings { search_ms: 200 })
  expect verdicts(intervals) == [:matching]
  expect intervals.last()?.delay_ms is some(ms) and F64(ms).is_near(150_000.0 * error, 80.0)
}

test "jumps add up past the range that's searched" {
  sound = speech(10, 78.0)
  received = [0.0, 20.0, 40.0, 60.0].flat_map(from => part(sound, from, from + 18.0))
  intervals = compare(with_hiss(received, -32.0), [sound])
  expect has_delay(intervals, 36.6, 53.4, -4000) and has_delay(intervals, 54.6, 72.0, -6000)
}

test "a receiver that was disconnected for 9 s is found again, though it had lost 2 s before" {
  sound = speech(1, 60.0) + silence(4.0) + speech(2, 8.0)
  received = part(sound, 0.0, 15.0) + part(sound, 17.0, 35.0) + part(sound, 44.0, 72.0)
  intervals = compare(with_hiss(received, -45.0), [sound], Settings {})
  expect not verdicts(intervals).has(:silent) and has_delay(intervals, 34.0, 61.0, -11_000)
}

type SearchMs = Int where 500 <= it <= 6000
type Percent = Int where -100 <= it <= 100

// The delay and the jump are drawn as shares of the search, less the 60 ms that a delay may be off.
test "any jump within the search is followed, wherever the delay had settled" (
  seed: u8,
  search_ms: SearchMs,
  delay: Percent,
  jump: Percent,
) {
  set_time_limit(120s)
  (delay_ms, jump_ms) = ((search_ms - 60) * delay / 100, (search_ms - 60) * jump / 100)
  sound = speech(seed, 38.0) + silence(3.0) + speech(Int(seed) + 256, 4.0)
  sent = replayed(sound, 24.0, F64(jump_ms) / 1000.0)
  received = sent[samples_in(6.0 - F64(delay_ms) / 1000.0)..]
  intervals =
    compare(with_hiss(received, -45.0), [sound], Settings { search_ms, delay_guess_ms: -6000 })
  from = 19.0 + F64(delay_ms) / 1000.0

  // A delay is rounded to a frame, and a change of 40 ms doesn't begin a new interval.
  expect has_delay(intervals, from, 99.0, delay_ms + jump_ms - 6000, within_ms: 60)
}

// The search has to wait before it moves to the third delay, and is there in time for the fourth.
test "a wide search follows jumps back that come faster than time passes" {
  sound = speech(13, 120.0)
  runs = [(0.0, 100.0), (71.0, 83.0), (54.0, 66.0), (37.0, 65.0), (36.0, 48.0)]
  received = runs.flat_map(((from, to)) => part(sound, from, to))
  intervals = compare(with_hiss(received, -40.0), [sound], Settings { search_ms: 30_000 })
  expect has_delay(intervals, 101.0, 111.0, 29_000) and has_delay(intervals, 113.0, 123.0, 58_000)
  expect has_delay(intervals, 125.0, 151.0, 87_000) and has_delay(intervals, 153.0, 164.0, 116_000)
}

test "an interval signal doesn't lead the search away from the real delay" {
  bar = speech(11, 4.0)
  sound = List.filled_by(40 * 8000, at => bar[at % bar.size]) + speech(12, 15.0)
  intervals = compare(with_hiss(part(sound, 2.2, 55.0), -45.0), [sound])
  expect verdicts(intervals, 0.0, 37.0) == [:matching] and has_delay(intervals, 39.0, 52.0, -2200)
}
