test "equal verdicts are joined, and the newest interval waits until the audio is over" {
  var timeline = Timeline.new()
  timeline.extend(10, :silent, none)
  timeline.extend(20, :silent, none)
  expect timeline.take_next(false) is none

  timeline.extend(25, :too_noisy, none)
  expect timeline.take_next(false)
    == Interval { start: 0, end: 20, verdict: :silent, delay_ms: none }
  expect timeline.take_next(false) is none
  expect timeline.take_next(true) is some(Interval { start: 20, end: 25, verdict: :too_noisy, .. })
  expect timeline.take_next(true) is none
}

test "a delay that moves by more than 40 ms begins a new interval, and so does another feed" {
  var timeline = Timeline.new()
  for i, delay_ms in [100, 140, 60, 160] { timeline.extend(i + 1, :other_feed(1), delay_ms) }
  timeline.extend(5, :other_feed(2), 160)
  expect timeline.intervals.map(each => (each.end, each.delay_ms))
    == [(3, some(100)), (4, some(160)), (5, some(160))]
}
