// The expected feed's connection loses some audio, which the monitor skips.
import /aircheck { Comparer, Interval }
import /sim/shortwave { delayed, part, recorded, replayed, with_hiss }
import /sim/studio { rate, samples_in, silence, speech }
import ./listening {
  compare, compare_skipping, drained, late, narrow, paused_speech, replaced, verdicts,
}

test "a feed doesn't lose to its twin when it skips part of a short announcement" {
  sound = speech(1, 10.0) + silence(4.0) + speech(2, 3.0) + silence(4.0) + speech(3, 8.0)
  intervals = compare_skipping(with_hiss(late(sound, 1.0), -50.0), [sound, sound], 14.5, 1.4)
  expect not verdicts(intervals).has(:other_feed(1))
}

test "one lost packet doesn't make a replayed pause dead air, before any feed has been heard" {
  feed = paused_speech(1, 1.5, 10.0)
  sent = replaced(replayed(feed, 21.5, 1.5), 0.0, with_hiss(silence(20.0), -25.0))
  intervals = compare_skipping(with_hiss(delayed(sent, 1.4), -55.0), [feed], 20.7, 0.02)
  expect not verdicts(intervals).has(:silent)
}

test "dead air or another station isn't a match while the feed is skipped" {
  feed = speech(1, 28.0)
  sent = replaced(feed, 10.0, each(silence(8.0), speech(2, 8.0)))
  intervals = compare_skipping(with_hiss(sent, -50.0), [feed], 10.0, 8.0)
  expect verdicts(intervals, 10.6, 17.4) == [:too_noisy]
}

// These are in tenths of a second.
type Pause = Int where 8 <= it <= 60
type Talk = Int where 3 <= it <= 30
type Jump = Int where -28 <= it <= 18
type Start = Int where 0 <= it <= 120

type LostFrames = Int where 1 <= it <= 300

fn has_alarm(intervals: [Interval]) -> Bool {
  verdicts(intervals).any(verdict => verdict is :silent | :other_feed(_))
}

// The network jumps as the first pause ends, or forward into it. The receiver may have had only
// noise before that pause.
fn expect_no_alarm_from_skip(
  seed: Int,
  first: Pause,
  talk: Talk,
  second: Pause,
  jump: Jump,
  is_heard: Bool,
  start: Start,
  lost: LostFrames,
) {
  feed = speech(seed, 8.0)
    + silence(F64(first) / 10.0)
    + speech(seed + 256, F64(talk) / 10.0)
    + silence(F64(second) / 10.0)
    + speech(seed + 512, 16.0)
  at = 8.0 + F64(if jump > 0 { first } else { jump }) / 10.0
  var sent = replayed(feed, at, F64(jump) / 10.0)
  if not is_heard {
    sent = replaced(sent, 0.0, with_hiss(silence(min(at, 8.0)), -25.0))
  }

  received = with_hiss(delayed(sent, 1.0), -55.0)

  intervals = compare_skipping(received, [feed, feed], 7.0 + F64(start) / 10.0, F64(lost) / 50.0)
  expect not has_alarm(intervals) or has_alarm(compare(received, [feed, feed]))
}

test "skipped audio never raises an alarm about a working transmitter" (
  seed: u8,
  first: Pause,
  talk: Talk,
  second: Pause,
  jump: Jump,
  is_heard: Bool,
  start: Start,
  lost: LostFrames,
) {
  set_time_limit(120s)
  expect_no_alarm_from_skip(seed, first, talk, second, jump, is_heard, start, lost)
}

test "twins don't differ by the patterns that a skip has thrown off" {
  expect_no_alarm_from_skip(225, 40, 9, 35, 9, false, 43, 85)
  expect_no_alarm_from_skip(47, 27, 5, 26, -24, true, 67, 86)
  expect_no_alarm_from_skip(160, 19, 7, 54, -23, false, 30, 25)
}

test "the delay after a replay isn't taken up early, where a skip passes for a pause at that delay" {
  expect_no_alarm_from_skip(103, 15, 3, 9, 15, false, 6, 5)
}

test "a feed that loses a packet now and then still shows dead air and a wrong program" {
  (feed, other) = (speech(1, 36.0), speech(2, 36.0))
  sent = part(feed, 0.0, 8.0) + silence(10.0) + part(other, 18.0, 36.0)
  var comparer = Comparer.new(rate, [rate, rate], narrow)
  for packets in recorded(feed).chunks(samples_in(0.2)) {
    comparer.push_feed(0, packets[..samples_in(0.18)])
    comparer.skip_feed(0, u32(samples_in(0.02)))
  }

  comparer.push_feed(1, recorded(other))
  comparer.push_received(recorded(with_hiss(sent, -50.0)))
  comparer.finish()
  intervals = drained(edit comparer)
  expect verdicts(intervals, 0.0, 7.4) == [:matching]
    and verdicts(intervals, 9.0, 17.0) == [:silent]
  expect verdicts(intervals, 19.0) == [:other_feed(1)]
}
