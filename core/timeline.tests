test "equal verdicts are joined, and the newest interval waits until the audio is over" {
  var timeline = Timeline.new()
  timeline.extend(10, :silent, none, 0)
  timeline.extend(20, :silent, none, 0)
  expect timeline.take_next(false) is none

  timeline.extend(25, :too_noisy, none, 0)
  expect timeline.take_next(false)
    == Interval { start: 0, end: 20, verdict: :silent, delay_ms: none, expected_feed: 0 }
  expect timeline.take_next(false) is none
  expect timeline.take_next(true) is some(Interval { start: 20, end: 25, verdict: :too_noisy, .. })
  expect timeline.take_next(true) is none
}

test "a delay that moves by more than 40 ms begins a new interval, and so does another feed" {
  var timeline = Timeline.new()
  for i, delay_ms in [100, 140, 60, 160] { timeline.extend(i + 1, :other_feed(1), delay_ms, 0) }
  timeline.extend(5, :other_feed(2), 160, 0)
  expect timeline.intervals.map(each => (each.end, each.delay_ms))
    == [(3, some(100)), (4, some(160)), (5, some(160))]
}

test "a change of what's expected begins a new interval" {
  var timeline = Timeline.new()
  timeline.extend(10, :other_feed(2), 100, 0)
  timeline.extend(20, :other_feed(2), 100, 1)
  timeline.extend(30, :other_feed(2), 100, none)
  expect timeline.intervals.map(each => (each.end, each.expected_feed))
    == [(10, some(0)), (20, some(1)), (30, none)]
}
