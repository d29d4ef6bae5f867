import /aircheck { Settings }
import /sim/shortwave { compressed, louder, part, with_echo, with_hiss, with_static }
import /sim/studio { samples_in, silence, speech, tone }
import ./listening {
  Program, compare, compare_skipping, has_delay, late, narrow, replaced, verdicts,
}

fn on_air(sound: [F64], hiss: F64 = -42.0) -> List<F64> {
  with_hiss(with_echo(compressed(late(sound, 1.0))), hiss)
}

test "a carrier with no program is dead air, whether it's muted, hissing or crackling" {
  sound = speech(each(1..4), 30.0)
  received = on_air(replaced(sound, 10.0, silence(10.0)), each(-150.0, -42.0))
  intervals = compare(if each(true, false) { with_static(received) } else { received }, [sound])
  expect verdicts(intervals, 1.6, 10.4) == [:matching]
  expect verdicts(intervals, 11.8, 20.2) == [:silent]
  expect verdicts(intervals, 21.6) == [:matching]
}

test "dead air is found at any volume, to the end of the audio, and beside an idle feed" {
  sound = speech(1, 20.0)
  received = louder(on_air(replaced(sound, 10.0, silence(10.0))), each(10.0, -25.0))
  expect verdicts(compare(received, [sound, silence(20.0)]), 11.8, 19.0) == [:silent]
}

test "a receiver that's dead from the start is found without a delay" {
  intervals = compare(with_hiss(silence(20.0), -55.0), [speech(1, 20.0)])
  expect verdicts(intervals, 1.0, 19.0) == [:silent]
}

test "dead air in a clean receiver isn't broken by a chance match" {
  sound = speech(117, 10.0) + silence(0.8) + speech(100_117, 16.0)
  received = with_hiss(replaced(sound, 13.25, silence(13.55)), each(-150.0, -85.0))
  expect verdicts(compare(received, [sound]), 14.0, 25.0) == [:silent]
}

// The frame in which the sound stops, and the hiss after it, once passed for a fade.
test "dead air that cuts off a loud syllable isn't taken for a fade" {
  (seed, pause, from) =
    each((14, 1.2, 14.1), (35, 3.2, 16.0), (178, 2.5, 14.2), (96_935, 4.3, 15.9))
  sound = speech(seed, 10.0) + silence(pause) + speech(seed + 256, 12.0)
  sent = with_echo(compressed(replaced(sound, from, silence(22.0 + pause - from))))
  intervals = compare(with_hiss(sent, each(-45.0, -43.0)), [sound])
  expect verdicts(intervals, from + 1.0, 21.0 + pause) == [:silent]
}

test "dead air within a steady tone is found" {
  sound = speech(1, 10.0) + tone(1000.0, 8.0) + speech(2, 10.0)
  intervals = compare(with_hiss(replaced(sound, 12.0, silence(4.0)), -50.0), [sound])
  expect verdicts(intervals, 12.6, 15.4) == [:silent]
}

test "a dropout of a second isn't dead air" {
  sound = speech(1, 20.0)
  expect not verdicts(compare(on_air(replaced(sound, 10.0, silence(1.0))), [sound])).has(:silent)
}

test "a studio pause matches, however long it is" {
  pause = with_hiss(silence(each(1.0, 2.5, 6.0, 30.0)), each(-150.0, -52.0))
  sound = speech(1, 8.0) + pause + speech(2, 8.0)
  intervals = compare(on_air(sound, each(-150.0, -42.0)), [sound])
  expect verdicts(intervals, 1.6) == [:matching] and has_delay(intervals, 1.6, 99.0, 1000)
}

test "a pause at the start or the end isn't dead air, at any delay" {
  sound = silence(5.0) + speech(1, each(0.0, 8.0)) + silence(5.0)
  expect not verdicts(compare(with_hiss(late(sound, each(0.0, 2.9)), -60.0), [sound])).has(:silent)
}

test "a pause isn't dead air when the delay jumps just as it begins" {
  sound = speech(1, 12.0) + silence(2.5) + speech(2, 10.0)
  received = part(sound, 0.0, 9.2) + part(sound, 12.0, 24.5)
  expect not verdicts(compare(with_hiss(received, -45.0), [sound])).has(:silent)
}

test "a passage too soft to rise above the receiver's noise isn't dead air" {
  sound = speech(1, 10.0) + louder(speech(2, 10.0), -22.0) + speech(3, 5.0)
  expect not verdicts(compare(with_hiss(sound, -37.0), [sound])).has(:silent)
}

test "a studio pause in the middle of dead air is neither dead air nor a match" {
  sound = speech(1, 18.0) + silence(1.0) + speech(2, 11.0)
  intervals = compare(on_air(replaced(sound, 10.0, silence(20.0))), [sound])
  expect verdicts(intervals, 12.0, 29.0) == [:silent, :too_noisy, :silent]
  expect verdicts(intervals, 19.0, 20.0) == [:too_noisy]
}

test "a pause in the wrong program isn't dead air, but losing that program is" {
  feeds = [speech(1, 47.0), speech(2, 8.0) + silence(14.0) + speech(3, 25.0)]
  intervals = compare(on_air(replaced(feeds[1], 32.0, silence(15.0))), feeds)
  expect verdicts(intervals, 1.6, 32.0) == [:other_feed(1), :too_noisy, :other_feed(1)]
  expect verdicts(intervals, 34.0, 46.0) == [:silent]
}

type Tenths = Int where 10 <= it <= 200
type DelayTenths = Int where 0 <= it <= 28
type Decibels = Int where -70 <= it <= 0

test "no part of a studio pause is dead air" (
  seed: u8,
  lead_in: u8,
  pause: Tenths,
  delay: DelayTenths,
  hiss: Decibels,
  volume: Decibels,
) {
  (from, length, lag) = (F64(lead_in) / 20.0, F64(pause) / 10.0, F64(delay) / 10.0)
  room_tone = with_hiss(silence(length), -55.0, seed: 1)  // The receiver's hiss isn't a copy of it.
  sound = speech(seed, from) + room_tone + speech(Int(seed) + 256, 8.0)
  received = louder(with_hiss(compressed(late(sound, lag)), F64(hiss) - 20.0), F64(volume))
  intervals = compare(received, [sound])

  // Until a feed has been heard, there's only the guess to place a short pause by (see NOTES.md).
  is_placed = delay == 0
    or intervals.any(each => each.delay_ms is not none and each.start <= samples_in(from + lag))
  if is_placed or length > 2.0 {
    expect not verdicts(intervals, from + lag, from + lag + length).has(:silent)
  }
}

test "a pause isn't dead air in a receiver that has never been heard, if the delay is given" {
  sound = speech(1, 10.0) + silence(3.0) + speech(2, 10.0)
  intervals = compare(silence(23.0), [sound], Settings { search_ms: 0 })
  expect verdicts(intervals, 1.0, 9.0) == [:silent] and verdicts(intervals, 14.0) == [:silent]
  expect not verdicts(intervals, 10.0, 13.0).has(:silent)
}

test "a short pause at the guessed delay isn't dead air, though the receiver is all but muted" {
  sound = silence(1.0) + speech(256, 8.0)
  intervals = compare(louder(with_hiss(compressed(sound), -20.0), -70.0), [sound])
  expect not verdicts(intervals, 0.0, 1.0).has(:silent)
}

test "short pauses don't hide a receiver that's dead from the start, but a long one is spared" {
  sound = List.filled_by(4, seed => speech(seed, 3.0) + silence(1.0)).join([])
    + silence(3.0)
    + speech(5, 12.0)
  intervals = compare(silence(31.0), [sound])
  expect verdicts(intervals, 1.0, 2.5) == [:silent] and verdicts(intervals, 23.0, 30.0) == [:silent]
  expect verdicts(intervals, 12.1, 21.9) == [:too_noisy]
}

type Outage = Int where 30 <= it <= 90
type Margin = Int where 0 <= it <= 30

// The sound begins `margin` before the outage, and ends as long after it.
test "no feed is heard in dead air, whatever it has then or has skipped" (
  seed: u8,
  program: Program,
  outage: Outage,
  margin: Margin,
  is_skipped: Bool,
  is_expected: Bool,
) {
  set_time_limit(120s)
  (from, length) = (8.0 + F64(margin) / 10.0, F64(outage) / 10.0)
  feed = speech(seed, 8.0)
    + program.played(Int(seed) + 256, length + F64(margin) / 5.0)
    + speech(Int(seed) + 512, 8.0)
  settings = Settings { ..narrow, expected_feed: if is_expected { 0 } else { 1 } }
  received = with_hiss(replaced(feed, from, silence(length)), -55.0)
  skipped = if is_skipped { length } else { 0.0 }
  intervals = compare_skipping(received, [feed, speech(999, 32.0)], from, skipped, settings)
  expect verdicts(intervals, from + 1.0, from + length - 1.0)
    .all(verdict => verdict is :silent | :too_noisy)
}
