test "equal verdicts are joined, and the newest interval waits until the audio is over" {
  var timeline = Timeline.new(0)
  timeline.extend(10, :silent, none, 0)
  timeline.extend(20, :silent, none, 0)
  expect timeline.take_next(false) is none

  timeline.extend(25, :too_noisy, none, 0)
  expect timeline.take_next(false)
    == Interval { start: 0, end: 20, verdict: :silent, delay_ms: none, expected_feed: 0 }
  expect timeline.take_next(false) is none
  expect timeline.take_next(true) is some(Interval { start: 20, end: 25, verdict: :too_noisy, .. })
  expect timeline.take_next(true) is none
}

test "a delay that moves by more than 40 ms begins a new interval, and so does another feed" {
  var timeline = Timeline.new(0)
  for i, delay_ms in [100, 140, 60, 160] { timeline.extend(i + 1, :other_feed(1), delay_ms, 0) }
  timeline.extend(5, :other_feed(2), 160, 0)
  expect timeline.intervals.map(each => (each.end, each.delay_ms))
    == [(3, some(100)), (4, some(160)), (5, some(160))]
}

test "a change of what's expected begins a new interval" {
  var timeline = Timeline.new(0)
  timeline.extend(10, :other_feed(2), 100, 0)
  timeline.extend(20, :other_feed(2), 100, 1)
  timeline.extend(30, :other_feed(2), 100, none)
  expect timeline.intervals.map(each => (each.end, each.expected_feed))
    == [(10, some(0)), (20, some(1)), (30, none)]
}

test "a lapse is held back, and then joined or shown" {
  var timeline = Timeline.new(10)
  timeline.extend(10, :matching, 100, 0)
  timeline.extend(20, :too_noisy, none, 0, joins_as: :matching)
  expect timeline.latest() is some(Interval { start: 0, end: 10, .. })
  expect timeline.take_next(false) is none

  timeline.extend(30, :matching, 140, 0)
  timeline.extend(40, :too_noisy, none, 0, joins_as: :matching)
  timeline.extend(41, :too_noisy, none, 0, joins_as: :matching)
  expect timeline.take_next(false)
    == Interval { start: 0, end: 30, verdict: :matching, delay_ms: 100, expected_feed: 0 }
  expect timeline.latest() is some(Interval { start: 30, end: 41, verdict: :too_noisy, .. })
}

test "a joined interval goes on by the earlier delay" {
  var timeline = Timeline.new(10)
  timeline.extend(10, :matching, 100, 0)
  timeline.extend(20, :too_noisy, none, 0, joins_as: :matching)
  for i, delay_ms in [140, 60, 160] { timeline.extend(21 + i, :matching, delay_ms, 0) }
  expect timeline.intervals.map(each => (each.end, each.delay_ms))
    == [(22, some(100)), (23, some(160))]
}

test "a lapse with lost sound is joined, unless both its neighbors are only shared pauses" {
  (before, after) = (each(Presence.heard, :pause, :faint), each(Presence.heard, :pause, :faint))
  lost = each(Presence.unknown, :faint, :missing)
  var timeline = Timeline.new(10)
  timeline.extend(10, :matching, 100, 0, presence: before)
  timeline.extend(15, :too_noisy, none, 0, joins_as: :matching, presence: lost)
  timeline.extend(20, :too_noisy, none, 0, joins_as: :matching)
  timeline.extend(30, :matching, 100, 0, presence: after)
  is_joined = before is :heard or after is :heard or lost is :unknown
  expect timeline.intervals.size == if is_joined { 1 } else { 3 }
}

// One sample's verdict. A `pause` is too noisy to judge, and mustn't be joined.
table Sample            | verdict: Verdict | delay_ms: Int? | feed: Size? | presence: Presence {
  noise                 | :too_noisy       | none           | 0           | :unknown
  pause                 | :too_noisy       | none           | 0           | :unknown
  dropout               | :too_noisy       | none           | 0           | :missing
  program               | :matching        | 100            | 0           | :heard
  shared_pause          | :matching        | 100            | 0           | :pause
  later_program         | :matching        | 140            | 0           | :heard
  latest_program        | :matching        | 160            | 0           | :heard
  unheard_program       | :matching        | none           | 0           | :pause
  dead_air              | :silent          | none           | 0           | :unknown
  wrong_program         | :other_feed(1)   | 100            | 0           | :unknown
  noise_after_change    | :too_noisy       | none           | 1           | :unknown
  dead_air_after_change | :silent          | none           | 1           | :unknown
}

fn is_alike(interval: Interval, sample: Sample) -> Bool {
  interval.verdict == sample.verdict
    and interval.expected_feed == sample.feed
    and (interval.delay_ms is none) == (sample.delay_ms is none)
    and ((interval.delay_ms else 0) - (sample.delay_ms else 0)).abs() <= 40
}

// Returns whether the last interval is a lapse that a like neighbor after it would join.
fn ends_in_short_lapse(intervals: [Interval], samples: [Sample], longest: Int) -> Bool {
  [before, lapse] = intervals.last_items(2) else return false
  lapse.verdict is :too_noisy
    and lapse.end - lapse.start <= longest
    and not samples[lapse.start..lapse.end].has(:pause)
    and lapse.expected_feed == before.expected_feed
    and (before.verdict is :silent or (before.verdict is :matching and before.delay_ms is not none))
}

fn is_dropout_between_pauses(lapse: Interval, samples: [Sample]) -> Bool {
  samples[lapse.start - 1] is :shared_pause
    and samples[lapse.start..lapse.end].has(:dropout)
    and samples[lapse.end] is :shared_pause
}

// A plain model, which makes each lapse an interval, and takes that back if it's joined.
fn plain_intervals(samples: [Sample], longest: Int) -> List<Interval> {
  var intervals = List<Interval>()
  for at, sample in samples {
    if ends_in_short_lapse(intervals, samples, longest)
        and is_alike(intervals[intervals.size - 2], sample)
        and not is_dropout_between_pauses(intervals[intervals.size - 1], samples) {
      _ = intervals.pop()
    }

    if intervals.last() is some(last) and is_alike(last, sample) {
      intervals[intervals.size - 1].end = at + 1
    } else {
      intervals.push(Interval {
        start: at,
        end: at + 1,
        verdict: sample.verdict,
        delay_ms: sample.delay_ms,
        expected_feed: sample.feed,
      })
    }
  }

  intervals
}

type Longest = Int where 0 <= it <= 4

// Each sample is followed by up to three of noise, so that lapses are common.
test "lapses are joined and held back as in the plain model" (
  steps: List<(Sample, u8)>,
  longest: Longest,
) {
  samples = steps.flat_map(
    ((sample, count)) => List.filled(1, sample) + List.filled(Int(count) % 4, Sample.noise)
  )
  var timeline = Timeline.new(longest), taken = List<Interval>()
  for at, sample in samples {
    joins_as = if sample is :pause { none } else { timeline.joinable_verdict() }
    timeline.extend(at + 1, sample.verdict, sample.delay_ms, sample.feed, joins_as, sample.presence)
    while timeline.take_next(false) is some(interval) { taken.push(interval) }

    var expected = plain_intervals(samples[..at + 1], longest)
    if ends_in_short_lapse(expected, samples, longest) { _ = expected.pop() }
    expect timeline.latest() == expected.pop() and taken == expected
  }

  timeline.show_lapse()
  while timeline.take_next(true) is some(interval) { taken.push(interval) }
  expect taken == plain_intervals(samples, longest)
}
