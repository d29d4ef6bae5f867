import /aircheck { Comparer, Interval, Settings }
import /sim/shortwave { louder, part, recorded, with_hiss }
import /sim/studio { samples_in, silence, speech }
import ./listening { compare, covers, drained, has_delay, late, narrow, replaced, verdicts }

type Stream = first_feed | second_feed | receiver
data Chunk { stream: Stream, size: u16, is_drained: Bool }

// Has every verdict, and a delay that's far enough from the guess to move the search.
fn eventful_streams() -> [List<i16>; 3] {
  (first, second) = (speech(1, 36.0), speech(2, 36.0))
  sent = part(first, 0.0, 14.0) + silence(5.0) + part(second, 19.0, 27.0) + speech(3, 9.0)
  [recorded(first), recorded(second), recorded(with_hiss(late(sent, 0.3), -45.0))]
}

fn push(edit comparer: Comparer, stream: Stream, samples: [i16]) {
  if stream is :receiver {
    comparer.push_received(samples)
  } else {
    comparer.push_feed(Int(stream), samples)
  }
}

// Pushes the chunks over and over, and then whatever they leave.
fn compare_in(streams: [List<i16>], chunks: [Chunk]) -> List<Interval> {
  var comparer = Comparer.new(8000, [8000, 8000], Settings { search_ms: 500 })
  var done = [0; 3], intervals = List<Interval>()
  for _ in 0..50 {
    for chunk in chunks {
      rest = streams[Int(chunk.stream)][done[Int(chunk.stream)]..]
      push(edit comparer, chunk.stream, rest.first_items(chunk.size))
      done[Int(chunk.stream)] += min(rest.size, Int(chunk.size))
      if chunk.is_drained { intervals.append(drained(edit comparer)) }
    }
  }

  for stream in Stream.all {
    push(edit comparer, stream, streams[Int(stream)][done[Int(stream)]..])
  }

  comparer.finish()
  intervals + drained(edit comparer)
}

test "chunks and their order don't change the intervals" (chunks: List<Chunk>) {
  set_time_limit(120s)
  streams = eventful_streams()
  whole = compare_in(streams, [])
  expect verdicts(whole).has(:matching) and verdicts(whole).has(:silent)
  expect verdicts(whole).has(:other_feed(1)) and verdicts(whole).has(:too_noisy)
  expect compare_in(streams, chunks) == whole
}

test "streams that keep pace give the same intervals" {
  (streams, size) = (eventful_streams(), each(u16(5801), 7000))
  expect compare_in(streams, Stream.all.map(stream => Chunk { stream, size, is_drained: true }))
    == compare_in(streams, [])
}

test "dead air shows while it lasts, 6 s and the search's range behind" {
  sound = speech(1, 25.0)
  var comparer = Comparer.new(8000, [8000], narrow)
  comparer.push_received(recorded(replaced(sound, 10.0, silence(15.0))))
  expect comparer.latest_interval() is none

  comparer.push_feed(0, recorded(sound))
  expect drained(edit comparer).first()?.verdict == :matching
  latest = comparer.latest_interval() else panic("16 s have been judged")
  expect latest.verdict == :silent and latest.end == samples_in(16.2)
}

test "a skipped feed keeps its place, and what it lost is neither dead air nor a wrong program" {
  sound = speech(1, 45.0)
  var comparer = Comparer.new(8000, [8000, 8000], narrow)
  comparer.push_received(recorded(with_hiss(replaced(sound, 20.0, silence(6.0)), -45.0)))
  comparer.push_feed(1, recorded(sound))
  comparer.push_feed(0, recorded(part(sound, 0.0, 10.0)))
  comparer.skip_feed(0, 20 * 8000)
  expect comparer.latest_interval() is some(latest) and latest.end > samples_in(20.0)

  comparer.push_feed(0, recorded(part(sound, 30.0, 45.0)))
  comparer.finish()
  intervals = drained(edit comparer)
  expect verdicts(intervals) == [:matching, :too_noisy, :matching]
  expect has_delay(intervals, 0.0, 10.0, 0) and has_delay(intervals, 30.0, 45.0, 0)
}

type Call = receive(List<i16>, u8) | feed(i8, List<i16>, u8) | skip(i8, u16) | next | finish
type Rate = Int where 8000 <= it <= 12_000
type SearchMs = Int where 0 <= it <= 300

fn repeated(samples: [i16], times: u8) -> List<i16> {
  List.filled_by(samples.size * Int(times) * 20, at => samples[at % samples.size])
}

test "any calls leave the received samples covered exactly once" (
  calls: List<Call>,
  rate: Rate,
  search_ms: SearchMs,
  delay_guess_ms: i32,
) {
  var comparer = Comparer.new(rate, [8000], Settings { search_ms, delay_guess_ms })
  var intervals = List<Interval>(), count = 0, is_over = false
  for call in calls {
    is_accepted = {
      match call {
        :receive(samples, times) => {
          comparer.push_received(repeated(samples, times))
          count += repeated(samples, times).size
        }
        :feed(feed, samples, times) => comparer.push_feed(feed, repeated(samples, times))
        :skip(feed, size) => comparer.skip_feed(feed, size)
        :next => if comparer.next_interval() is some(interval) { intervals.push(interval) }
        :finish => {
          comparer.finish()
          is_over = true
        }
      }

      true
    } catch _ {
      false
    }

    expect is_accepted == match call {
      :receive(_, _) => not is_over
      :feed(feed, _, _) | :skip(feed, _) => feed == 0 and not is_over
      :next | :finish => true
    }
  }

  comparer.finish()
  expect covers(intervals + drained(edit comparer), count)
}

test "audio of any length is covered, even with no feed" {
  size = each(0, 1, 220, 221, 222, 2204, 2205, 2206, 100_000)
  var comparer = Comparer.new(11025, [8000], narrow)
  comparer.push_received(List.filled(size, i16(0)))
  comparer.finish()
  intervals = drained(edit comparer)
  expect covers(intervals, size) and intervals.all(interval => interval.verdict == :too_noisy)
}

test "settings at their limits still cover a broadcast, however loud it is" {
  settings = Settings {
    search_ms: each(0, 1000),
    delay_guess_ms: each(0, i32.min_value(), i32.max_value()),
    pause_db: each(-100, 0),
    silence_db: each(-100, 0),
    longest_lapse_ms: each(0, 5000),
  }

  feeds = [louder(speech(1, 9.0), each(-60.0, 60.0)), speech(2, 9.0)]
  received = part(feeds[0], 0.0, 3.0) + silence(2.5) + part(feeds[1], 5.5, 9.0)
  expect covers(compare(received, feeds, settings), received.size)
}

test "bad settings are refused" {
  expect Comparer.new(7999, [8000], narrow) fails :bad_sample_rate
  expect Comparer.new(8000, [8000, 768_001], narrow) fails :bad_sample_rate
  expect Comparer.new(8000, [], narrow) fails :no_such_feed
  expect Comparer.new(8000, [8000], Settings { expected_feed: each(-1, 1) }) fails :no_such_feed
  expect Comparer.new(8000, [8000], Settings { search_ms: each(-1, 120_001) }) fails :bad_search
  expect Comparer.new(8000, [8000], Settings { pause_db: each(-101, 1) }) fails :bad_level
  expect Comparer.new(8000, [8000], Settings { silence_db: each(-101, 1) }) fails :bad_level
  expect Comparer.new(8000, [8000], Settings { longest_lapse_ms: each(-1, 5001) }) fails :bad_lapse
}
