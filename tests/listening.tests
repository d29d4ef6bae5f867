// Helpers that run a comparer over simulated sound, and check what it reports.
import /aircheck { Comparer, Interval, Settings, Verdict }
import /sim/shortwave { delayed, recorded, with_hiss }
import /sim/studio { chords, music, rate, samples_in, silence, speech, tone }

// A search of 3 s keeps the tests quick.
pub const narrow = Settings { search_ms: 3000 }

pub type Program = talk | plucked | organ | applause | steady_tone

pub fn Program.played(self, seed: Int, seconds: F64) -> List<F64> {
  match self {
    :talk => speech(seed, seconds)
    :plucked => music(seed, seconds)
    :organ => chords(seed, seconds)
    :applause => with_hiss(silence(seconds), -20.0, seed)
    :steady_tone => tone(400.0 + F64(seed % 1000), seconds)
  }
}

// Returns speech with a pause that begins at 20 s, and then `rest` seconds more of speech.
pub fn paused_speech(seed: Int, pause: F64, rest: F64 = 50.0) -> List<F64> {
  speech(seed, 20.0) + silence(pause) + speech(seed + 256, rest)
}

// Returns `seconds` of a program that has new speech and a pause, by turns.
pub fn bulletins(seed: Int, talk: F64, pause: F64, seconds: F64) -> List<F64> {
  var sound = List<F64>()
  while sound.size < samples_in(seconds) {
    sound += speech(seed + sound.size, talk) + silence(pause)
  }

  sound.truncate(samples_in(seconds))
  sound
}

// Returns the sound as it arrives `seconds` late, for as long as the original lasts.
pub fn late(sound: [F64], seconds: F64) -> List<F64> { copy delayed(sound, seconds)[..sound.size] }

// Returns the sound with the part that begins at `from` replaced.
pub fn replaced(sound: [F64], from: F64, part: [F64]) -> List<F64> {
  sound[..samples_in(from)] + part + sound[samples_in(from) + part.size..]
}

pub fn drained(edit comparer: Comparer) -> List<Interval> {
  var intervals = List<Interval>()
  while comparer.next_interval() is some(interval) { intervals.push(interval) }
  intervals
}

pub fn compare(received: [F64], feeds: [List<F64>], settings: Settings = narrow) -> List<Interval> {
  var comparer = Comparer.new(rate, feeds.map(_ => rate), settings)
  for index, feed in feeds { comparer.push_feed(index, recorded(feed)) }
  comparer.push_received(recorded(received))
  comparer.finish()
  intervals = drained(edit comparer)
  expect covers(intervals, received.size)
  intervals
}

// Compares with the standard settings, in a receiver that's 1.4 s late.
pub fn monitor(sent: [F64], feeds: [List<F64>]) -> List<Interval> {
  compare(with_hiss(delayed(sent, 1.4), -45.0), feeds, Settings {})
}

// Skips `seconds` of the first feed, beginning at `from`.
pub fn compare_skipping(
  received: [F64],
  feeds: [List<F64>],
  from: F64,
  seconds: F64,
  settings: Settings = narrow,
) -> List<Interval> {
  var comparer = Comparer.new(rate, feeds.map(_ => rate), settings)
  comparer.push_feed(0, recorded(feeds[0][..samples_in(from)]))
  comparer.skip_feed(0, u32(samples_in(seconds)))
  comparer.push_feed(0, recorded(feeds[0][samples_in(from) + samples_in(seconds)..]))
  for index in 1..feeds.size { comparer.push_feed(index, recorded(feeds[index])) }
  comparer.push_received(recorded(received))
  comparer.finish()
  drained(edit comparer)
}

pub fn covers(intervals: [Interval], sample_count: Int) -> Bool {
  var end = 0
  for interval in intervals {
    if interval.start != end or interval.end <= end { return false }
    end = interval.end
  }

  end == sample_count
}

// Returns the verdicts between two times, in order, without repeats.
pub fn verdicts(intervals: [Interval], from: F64 = 0.0, to: F64 = 1e6) -> List<Verdict> {
  var found = touching(intervals, from, to).map(interval => interval.verdict)
  found.dedup()
  found
}

// Returns whether a feed is heard all the way between two times, near a delay.
pub fn has_delay(
  intervals: [Interval],
  from: F64,
  to: F64,
  delay_ms: Int,
  within_ms: Int = 40,
) -> Bool {
  found = touching(intervals, from, to)
  not found.is_empty()
    and found.all(each => each.delay_ms is some(ms) and (ms - delay_ms).abs() <= within_ms)
}

fn touching(intervals: [Interval], from: F64, to: F64) -> List<Interval> {
  intervals.filter(interval => interval.start < samples_in(to) and interval.end > samples_in(from))
}
