// Short lapses are joined to like neighbors. All the times here are the receiver's.
import /aircheck { Comparer, Interval, Settings }
import /sim/shortwave { crashes_every, part, recorded, with_crashes, with_hiss }
import /sim/studio { rate, samples_in, silence }
import ./listening { covers, drained, has_delay, replaced, verdicts }
import ./scheduled { Change, Studio, follow, studios }

const joining = Settings { longest_lapse_ms: 3000 }

fn noise(seconds: F64) -> List<F64> { with_hiss(silence(seconds), -20.0, seed: 1) }

fn two_studios(seed: Int) -> List<Studio> { studios(seed, [1.4, 1.4], 120.0) }

// Returns the first feed as it's heard, with noise in its place for some `seconds` from each time.
fn with_noise(day: [Studio], times: [F64], seconds: F64) -> List<F64> {
  var heard = day[0].heard(0.0, 120.0)
  for from in times { heard = replaced(heard, from, noise(seconds)) }
  heard
}

fn interval_at(intervals: [Interval], seconds: F64) -> Interval {
  intervals.first_where(each => each.end > samples_in(seconds)) else panic("the audio is that long")
}

// The intervals of a run, and the latest one after each push of 200 ms.
data Watch { intervals: List<Interval> = [], shown: List<Interval?> = [] }

fn watch(heard: [F64], day: [Studio], settings: Settings, changes: [Change] = []) -> Watch {
  var comparer = Comparer.new(rate, day.map(_ => rate), settings), seen = Watch {}
  for change in changes { comparer.expect_from(samples_in(change.at), change.feed) }
  for index, studio in day { comparer.push_feed(index, recorded(studio.sound)) }
  for chunk in recorded(with_hiss(heard, -55.0)).chunks(samples_in(0.2)) {
    comparer.push_received(chunk)
    seen.intervals.append(drained(edit comparer))
    seen.shown.push(comparer.latest_interval())
  }

  comparer.finish()
  seen.intervals.append(drained(edit comparer))
  expect covers(seen.intervals, heard.size)
  seen
}

// Returns the push after which an interval was first the latest.
fn Watch.first_showing(self, interval: Interval) -> Int {
  @shown.find_where(latest => latest?.start == interval.start) else panic("it was shown")
}

test "short fades leave one matching interval, which stays the latest" {
  day = two_studios(each(1..4))
  heard = with_noise(day, [30.0, 40.0, 50.0], 2.0)
  plain = follow(heard, day, [])
  for at in [31.0, 41.0, 51.0] { expect interval_at(plain, at).verdict == :too_noisy }

  joined = watch(heard, day, joining)
  whole = interval_at(joined.intervals, 1.9)
  expect whole.verdict == :matching and whole.delay_ms == 1400 and whole.end == heard.size
  expect joined.shown[joined.first_showing(whole)..].all(latest => latest?.start == whole.start)
}

test "a long fade isn't joined, and shows no more than the setting later" {
  day = two_studios(each(1..4))
  heard = with_noise(day, [30.0], 8.0)
  (plain, joined) = (watch(heard, day, Settings {}), watch(heard, day, joining))
  expect joined.intervals == plain.intervals

  lapse = interval_at(plain.intervals, 34.0)
  expect lapse.verdict == :too_noisy
  expect joined.first_showing(lapse) == plain.first_showing(lapse) + 15
}

test "a lapse is joined by a setting of exactly its length, and not by 1 ms less" {
  day = two_studios(each(1..4))
  heard = with_noise(day, [30.0], 3.0)
  plain = follow(heard, day, [])
  lapse = interval_at(plain, 31.5)
  expect lapse.verdict == :too_noisy

  length_ms = (lapse.end - lapse.start) * 1000 / rate
  expect verdicts(follow(heard, day, [], Settings { longest_lapse_ms: length_ms }), 2.0)
    == [:matching]
  expect follow(heard, day, [], Settings { longest_lapse_ms: length_ms - 1 }) == plain
}

fn compare_at(
  received_rate: Int,
  heard: [F64],
  feed: [F64],
  longest_lapse_ms: Int,
) -> List<Interval> {
  var comparer = Comparer.new(received_rate, [rate], Settings { longest_lapse_ms })
  comparer.push_feed(0, recorded(feed))
  comparer.push_received(recorded(with_hiss(heard, -55.0), received_rate))
  comparer.finish()
  drained(edit comparer)
}

test "the same holds at a rate whose blocks differ by a sample" {
  (day, odd_rate) = (studios(1, [1.4], 30.0), 8001)
  heard = replaced(day[0].heard(0.0, 30.0), 15.0 + 0.2 * F64(each(0..5)), noise(3.0))
  plain = compare_at(odd_rate, heard, day[0].sound, 0)
  lapse = interval_at(plain, 17.0)
  expect lapse.verdict == :too_noisy

  length_ms = 200 * (5 * lapse.end / odd_rate - 5 * lapse.start / odd_rate)
  expect verdicts(compare_at(odd_rate, heard, day[0].sound, length_ms), 2.0) == [:matching]
  expect compare_at(odd_rate, heard, day[0].sound, length_ms - 1) == plain
}

test "crashes of static leave one silent interval, which begins and ends no later" {
  day = two_studios(each(1..4))
  outage = replaced(day[0].heard(0.0, 120.0), 30.0, silence(70.0))
  heard = with_crashes(outage, crashes_every(5.0, 40.0, 91.0))
  (plain, joined) = (watch(heard, day, Settings {}), watch(heard, day, joining))
  dead_air = interval_at(joined.intervals, 37.0)
  expect dead_air.verdict == :silent and dead_air.end >= samples_in(99.0)
  expect verdicts(joined.intervals, 101.0) == [:matching]

  alarm = plain.intervals.first_where(each => each.verdict is :silent) else panic("there is one")
  for interval in [alarm, interval_at(plain.intervals, 101.0)] {
    expect joined.first_showing(interval) == plain.first_showing(interval)
  }
}

test "a lapse isn't joined if the delay changes in it" {
  seed = each(1..4)
  (day, later) = (two_studios(seed), studios(seed, [3.4], 120.0))
  heard = day[0].heard(0.0, 30.0) + noise(2.0) + later[0].heard(32.0, 120.0)
  intervals = follow(heard, day, [], joining)
  expect interval_at(intervals, 31.0).verdict == :too_noisy
    and has_delay(intervals, 40.0, 120.0, 3400)
}

test "a lapse isn't joined to a wrong program" {
  (seed, first_feed) = (each(1..5), each(0, 1))
  day = two_studios(seed)
  heard = day[first_feed].heard(0.0, 30.0) + noise(2.0) + day[1].heard(32.0, 120.0)
  intervals = follow(heard, day, [], joining)
  if (seed, first_feed) == (1, 0) {
    // The last block of this noise matches by chance, so the lapse does have like neighbors.
    expect verdicts(follow(heard, day, []), 31.0) == [:too_noisy, :matching, :other_feed(1)]
    expect verdicts(intervals, 2.0, 32.0) == [:matching]
      and verdicts(intervals, 32.0) == [:other_feed(1)]
  } else {
    expect interval_at(intervals, 31.0).verdict == :too_noisy
  }
}

test "a lapse isn't joined across a change" {
  day = two_studios(each(1..4))
  heard = day[0].heard(0.0, 30.0) + noise(2.0) + day[1].heard(32.0, 120.0)
  intervals = follow(heard, day, [Change { at: 31.0, feed: 1 }], joining)
  expect verdicts(intervals, 30.8, 31.2) == [:too_noisy]
  expect interval_at(intervals, 31.0).start == samples_in(31.0)
}

test "a lapse at the end of the audio isn't joined, and is the latest interval after the finish" {
  day = two_studios(each(1..4))
  var comparer = Comparer.new(rate, [rate, rate], joining)
  for index, studio in day { comparer.push_feed(index, recorded(studio.sound)) }
  comparer.push_received(recorded(with_hiss(day[0].heard(0.0, 30.0) + noise(2.0), -55.0)))
  comparer.finish()
  latest = comparer.latest_interval()
  lapse = interval_at(drained(edit comparer), 31.0)
  expect lapse.verdict == :too_noisy and lapse.end == samples_in(32.0) and latest == lapse
}

type Trouble =
  | noise
  | dropout
  | crackling_outage
  | studio_pause
  | wrong_program
  | lost_packet
  | change

type Tenths = Int where 1 <= it <= 60
type LapseMs = Int where 0 <= it <= 5000
data Mishap { trouble: Trouble, after: Tenths, length: Tenths }

// Returns what's heard, the studios and the changes of a minute with the mishaps in it.
fn troubled(seed: Int, mishaps: [Mishap]) -> (List<F64>, List<Studio>, List<Change>) {
  var day = studios(seed, [1.4, 1.4], 60.0), changes = List<Change>()
  var heard = day[0].heard(0.0, 60.0), at = 6.0
  for mishap in mishaps {
    (from, length) = (at + F64(mishap.after - 1) / 10.0, F64(mishap.length) / 10.0)
    at = from + length
    match mishap.trouble {
      :noise => heard = replaced(heard, from, noise(length))
      :dropout => heard = replaced(heard, from, silence(length))
      :crackling_outage => {
        heard = replaced(heard, from, silence(3.0) + noise(length / 2.0) + silence(3.0))
      }
      :studio_pause => {
        day[0].idle(from, at)
        heard = replaced(heard, from, silence(length))
      }
      :wrong_program => heard = replaced(heard, from, day[1].heard(from, at))
      :lost_packet =>
        heard = part(heard, 0.0, from) + part(heard, from + 0.04, 60.0) + silence(0.04)
      :change => changes.push(Change { at: from, feed: if changes.size % 2 == 0 { 1 } else { 0 } })
    }
  }

  (heard, day, changes)
}

test "only short lapses get another verdict, from both neighbors, and only lapses show later" (
  seed: u8,
  mishaps: [Mishap; 4],
  longest_lapse_ms: LapseMs,
) {
  set_time_limit(120s)
  (heard, day, changes) = troubled(seed, mishaps)
  plain = watch(heard, day, Settings { search_ms: 2000 }, changes)
  joined = watch(heard, day, Settings { search_ms: 2000, longest_lapse_ms }, changes)
  longest = longest_lapse_ms * rate / 1000
  for index, before in plain.intervals {
    covering = joined.intervals.filter(each => each.start < before.end and each.end > before.start)
    expect covering.all(each => each.expected_feed == before.expected_feed)
    if covering.all(each => each.verdict == before.verdict) { continue }
    expect before.verdict == :too_noisy and before.end - before.start <= longest
    expect covering.size == 1 and covering[0].start < before.start and covering[0].end > before.end
    expect plain.intervals[index - 1].verdict == covering[0].verdict
    expect plain.intervals[index + 1].verdict == covering[0].verdict
  }

  for push, shown in joined.shown {
    expect (shown is none) == (plain.shown[push] is none)
    (latest, today) = (shown else continue, plain.shown[push] else continue)
    expect (latest.verdict, latest.end) == (today.verdict, today.end)
      or (today.verdict is :too_noisy
        and latest.end == today.start
        and today.end - today.start <= longest)
    expect joined.intervals.any(
      each => each.end >= latest.end and each == Interval { ..latest, end: each.end }
    )
  }
}
