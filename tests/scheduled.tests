// Helpers that run a comparer over a day with a schedule. All their times are the receiver's.
import /aircheck { Comparer, Interval, Settings }
import /sim/shortwave { part, recorded, with_hiss }
import /sim/studio { rate, samples_in, silence, speech }
import ./listening { covers, drained, late, replaced, verdicts }

pub data Change { at: F64, feed: Int? }

// A feed, and how late it reaches the receiver.
pub data Studio { sound: List<F64>, delay: F64 }

// Returns a studio with speech throughout, for each of the delays.
pub fn studios(seed: Int, delays: [F64], seconds: F64 = 180.0) -> List<Studio> {
  List.filled_by(delays.size, index => {
    Studio { sound: speech(seed + 100_000 * index, seconds), delay: delays[index] }
  })
}

// Makes the feed idle for as long as it takes to arrive between two times.
pub fn Studio.idle(edit self, from: F64, to: F64) {
  start = max(from - @delay, 0.0)
  @sound = replaced(@sound, start, silence(to - @delay - start))
}

// Returns what a transmitter that's on this feed gives the receiver between two times.
pub fn Studio.heard(self, from: F64, to: F64) -> List<F64> { part(late(@sound, @delay), from, to) }

// Adds hiss to what's heard, and compares that with the feeds. The changes are given at the start.
pub fn follow(
  heard: [F64],
  day: [Studio],
  changes: [Change],
  settings: Settings = Settings {},
) -> List<Interval> {
  var comparer = Comparer.new(rate, day.map(_ => rate), settings)
  for change in changes { comparer.expect_from(samples_in(change.at), change.feed) }
  for index, studio in day { comparer.push_feed(index, recorded(studio.sound)) }
  comparer.push_received(recorded(with_hiss(heard, -55.0)))
  comparer.finish()
  intervals = drained(edit comparer)
  expect covers(intervals, heard.size)
  intervals
}

pub fn has_alarm(intervals: [Interval], from: F64 = 0.0, to: F64 = 1e6) -> Bool {
  verdicts(intervals, from, to).any(verdict => verdict is :silent | :other_feed(_))
}

// Returns the first sample of each slot, and what the intervals say was expected in it.
pub fn slots(intervals: [Interval]) -> List<(Size, Size?)> {
  var found = intervals.map(interval => (interval.start, interval.expected_feed))
  found.dedup_by(slot => slot.1)
  found
}
