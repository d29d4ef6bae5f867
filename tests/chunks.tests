// The intervals depend on the audio alone, and not on how it's delivered.
import /aircheck { Comparer, Interval, Settings }
import /sim/shortwave { Fade, delayed, faded, part, recorded, replayed, with_hiss }
import /sim/studio { silence, speech }
import ./listening { covers, drained, replaced, verdicts }

// Ten seconds of a broadcast, of which the first four are uneventful.
type Scene =
  | replayed_pause
  | fade_in_pause
  | dead_air_in_pause
  | wrong_program
  | lost_packet
  | expected_feed_lost
  | other_feed_lost
  | talk

// Returns the expected feed during the scene, and what the transmitter sends.
fn Scene.played(self, seed: Int, other: [F64]) -> (List<F64>, List<F64>) {
  has_pause = self is :replayed_pause | :fade_in_pause | :dead_air_in_pause
  talk = speech(seed, 10.0)
  feed = if has_pause { replaced(talk, 4.0, silence(1.5)) } else { talk }
  sent = match self {
    :replayed_pause => replayed(feed, 5.5, 1.0)
    :fade_in_pause => faded(feed, Fade { from: 4.5, to: 12.0, seconds: 4.0 }, -150.0)
    :dead_air_in_pause => replaced(feed, 4.5, silence(5.5))
    :wrong_program | :expected_feed_lost => replaced(feed, 4.0, part(other, 4.0, 10.0))
    :lost_packet => part(feed, 0.0, 4.0) + part(feed, 4.7, 10.0)
    :other_feed_lost | :talk => copy feed
  }

  (feed, sent)
}

type Source = first_feed | second_feed | receiver
type Rate = Int where 8000 <= it <= 16_000
type SearchMs = Int where 0 <= it <= 1500
type DelayMs = Int where -1500 <= it <= 1500
type GuessErrorMs = Int where -500 <= it <= 500

data Broadcast {
  seed: u8,
  scenes: [Scene; 3],
  rates: [Rate; 3],
  search_ms: SearchMs,
  delay_ms: DelayMs,
  guess_error_ms: GuessErrorMs,
}

// The samples of one source. Those in the `lost` ranges are skipped.
data Stream { rate: Int, samples: List<i16>, lost: List<(Int, Int)> = [], done: Int = 0 }

fn streams_of(scenes: [Scene], seed: Int, rates: [Int], delay_ms: Int) -> List<Stream> {
  var first = List<F64>(), second = List<F64>(), sent = List<F64>()
  for index, scene in scenes {
    other = speech(seed + 1000 + index, 10.0)
    (feed, heard) = scene.played(seed + index, other)
    first.extend(feed)
    second.extend(other)
    sent.extend(heard)
  }

  // A receiver is early if the feeds are late.
  (early, late) = (F64(max(-delay_ms, 0)) / 1000.0, F64(max(delay_ms, 0)) / 1000.0)
  sounds = [delayed(first, early), delayed(second, early), with_hiss(delayed(sent, late), -48.0)]
  var streams =
    List.filled_by(3, at => Stream { rate: rates[at], samples: recorded(sounds[at], rates[at]) })
  for index, scene in scenes {
    if scene is :expected_feed_lost | :other_feed_lost {
      edit stream = streams[Int(scene is :other_feed_lost)]
      stream.lost.push(((10 * index + 5) * stream.rate + 77, (10 * index + 8) * stream.rate + 3))
    }
  }

  streams
}

// A monitor that keeps what it's shown and handed.
type Monitor {
  comparer: Comparer,
  streams: List<Stream>,
  shown: List<Interval> = [],
  taken: List<Interval> = [],
}

fn Monitor.new(take streams: List<Stream>, settings: Settings) -> Monitor {
  Monitor {
    comparer: Comparer.new(streams[2].rate, [streams[0].rate, streams[1].rate], settings),
    streams,
  }
}

data Chunk { source: Source, size: u16, is_drained: Bool }

// Delivers a source's next samples, and returns whether it has more.
fn Monitor.deliver(edit self, source: Source, size: Int) -> Bool {
  edit stream = @streams[Int(source)]
  end = min(stream.done + size, stream.samples.size)
  loop {
    (from, to) = stream.lost.first_where(gap => gap.1 > stream.done) else (end, end)
    is_lost = from <= stream.done < to
    piece = stream.samples[stream.done..min(end, if is_lost { to } else { from })]
    if source is :receiver {
      @comparer.push_received(piece)
    } else if is_lost {
      @comparer.skip_feed(Int(source), u32(piece.size))
    } else {
      @comparer.push_feed(Int(source), piece)
    }

    stream.done += piece.size
    if stream.done == end { break }
  }

  if @comparer.latest_interval() is some(latest) { @shown.push(latest) }
  end < stream.samples.size
}

// Delivers the chunks over and over, and then what they leave. If a source is `slowest`, its rest
// trickles in last, so that each block is judged as soon as the comparer thinks that it can be.
fn Monitor.run(take self, chunks: [Chunk], slowest: Source?) -> List<Interval> {
  for _ in 0..50 {
    for chunk in chunks {
      _ = @deliver(chunk.source, chunk.size)
      if chunk.is_drained { @taken.append(drained(edit @comparer)) }
    }
  }

  for source in Source.all {
    if source != slowest { _ = @deliver(source, @streams[Int(source)].samples.size) }
  }

  while slowest is some(source) and @deliver(source, 157) { @taken.append(drained(edit @comparer)) }

  @comparer.finish()
  intervals = @taken + drained(edit @comparer)
  expect covers(intervals, @streams[2].samples.size)

  // An interval that was shown early can only have grown.
  expect @shown.all(early => {
    intervals.any(each => each.end >= early.end and each == Interval { ..early, end: each.end })
  })

  intervals
}

test "chunks and their order don't change the intervals of any broadcast" (
  broadcast: Broadcast,
  chunks: List<Chunk>,
  slowest: Source,
) {
  set_time_limit(120s)
  streams = streams_of(
    broadcast.scenes,
    broadcast.seed,
    broadcast.rates.map(rate => Int(rate)),
    broadcast.delay_ms,
  )
  settings = Settings {
    search_ms: broadcast.search_ms,
    delay_guess_ms: i32(broadcast.delay_ms + broadcast.guess_error_ms),
  }

  expect Monitor.new(streams, settings).run(chunks, slowest)
    == Monitor.new(streams, settings).run([], none)
}

test "a broadcast with every scene and the usual rates gives the same intervals in any order" {
  set_time_limit(120s)
  streams = streams_of(Scene.all, 1, [48_000, 44_100, 11_025], -600)
  settings = Settings { search_ms: 1500 }
  whole = Monitor.new(streams, settings).run([], none)
  expect verdicts(whole).has(:matching) and verdicts(whole).has(:silent)
  expect verdicts(whole).has(:other_feed(1)) and verdicts(whole).has(:too_noisy)
  for slowest in Source.all {
    expect Monitor.new(streams, settings).run([], slowest) == whole
  }
}

test "lapses are joined alike in any order" {
  set_time_limit(120s)
  scenes: List<Scene> = [:talk, :expected_feed_lost, :talk, :dead_air_in_pause, :talk]
  var streams = streams_of(scenes, 1, [8000, 8000, 11_025], 600)
  streams[0].lost.push((22 * 8000, 24 * 8000))
  settings = Settings { search_ms: 1500, longest_lapse_ms: 3000 }
  whole = Monitor.new(streams, settings).run([], none)
  expect whole.size < Monitor.new(streams, Settings { search_ms: 1500 }).run([], none).size
  for slowest in Source.all {
    expect Monitor.new(streams, settings).run([], slowest) == whole
  }
}
