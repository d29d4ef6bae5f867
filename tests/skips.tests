// The expected feed's connection loses some audio, which the monitor skips.
import /aircheck { Comparer, Interval }
import /sim/shortwave { delayed, part, recorded, replayed, with_hiss }
import /sim/studio { rate, samples_in, silence, speech }
import ./listening { compare, drained, late, narrow, paused_speech, replaced, verdicts }

// Skips `seconds` of the first feed, which is the expected one, beginning at `from`.
fn compare_skipping(
  received: [F64],
  feeds: [List<F64>],
  from: F64,
  seconds: F64,
) -> List<Interval> {
  var comparer = Comparer.new(rate, feeds.map(_ => rate), narrow)
  comparer.push_feed(0, recorded(feeds[0][..samples_in(from)]))
  comparer.skip_feed(0, u32(samples_in(seconds)))
  comparer.push_feed(0, recorded(feeds[0][samples_in(from) + samples_in(seconds)..]))
  for index in 1..feeds.size { comparer.push_feed(index, recorded(feeds[index])) }
  comparer.push_received(recorded(received))
  comparer.finish()
  drained(edit comparer)
}

test "a feed doesn't lose to its twin when it skips part of a short announcement" {
  sound = speech(1, 10.0) + silence(4.0) + speech(2, 3.0) + silence(4.0) + speech(3, 8.0)
  intervals = compare_skipping(with_hiss(late(sound, 1.0), -50.0), [sound, sound], 14.5, 1.4)
  expect not verdicts(intervals).has(:other_feed(1))
}

test "one lost packet doesn't make a replayed pause dead air, before any feed has been heard" {
  feed = paused_speech(1, 1.5, 10.0)
  sent = replaced(replayed(feed, 21.5, 1.5), 0.0, with_hiss(silence(20.0), -25.0))
  intervals = compare_skipping(with_hiss(delayed(sent, 1.4), -55.0), [feed], 20.7, 0.02)
  expect not verdicts(intervals).has(:silent)
}
