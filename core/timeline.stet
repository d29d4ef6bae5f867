// Joins the verdicts on the received audio into intervals, and hands those out in order.

// What the receiver heard.
pub type Verdict =
  // The expected feed, or a pause in it.
  | matching
  // Dead air: the receiver is quiet while the studio isn't.
  | silent
  // The wrong program. It holds the number of the feed that was heard.
  | other_feed(Size)
  // There's no telling, as in a fade or under interference.
  | too_noisy
  // Nothing is expected, and there's no wrong program.
  | off_air

// A run of received samples, counted from the first one that was pushed.
pub data Interval {
  // The first sample.
  start: Size,
  // The sample after the last.
  end: Size,
  verdict: Verdict,
  // How much later the audio comes in the received stream than in its feed, if a feed was heard.
  delay_ms: Int?,
  // The feed that should have been on the air, if any.
  expected_feed: Size?,
}

// A delay that wavers by no more than this doesn't begin a new interval.
const delay_tolerance_ms = 40

// What one sample was found to be.
pub spec data Label { verdict: Verdict, delay_ms: Int?, expected_feed: Size? }

pub spec fn Interval.has_label(self, label: Label) -> Bool {
  @verdict == label.verdict
    and @expected_feed == label.expected_feed
    and if @delay_ms is some(own) {
      label.delay_ms is some(other) and -40 <= own - other <= 40
    } else {
      label.delay_ms is none
    }
}

// Whether an interval says of each of its samples what that sample's label does.
pub spec fn Interval.agrees_with(self, labels: [Label]) -> Bool {
  @end <= labels.size and every sample in @start..@end { @has_label(labels[sample]) }
}

pub type Timeline {
  // The last of these can still grow.
  intervals: Deque<Interval> = Deque(),
  // The samples before this have been handed out.
  pub readonly taken: Size = 0,
  // The samples before this have a verdict.
  pub readonly end: Size = 0,
  pub readonly labels: ProofOnly<List<Label>> = proof_only([]),
}
  claim @labels.size == @end
  claim every i in 0..@intervals.size { @intervals[i].agrees_with(@labels) }
  // The intervals run from `taken` to `end`, and each begins where the one before it ends.
  claim if @intervals.size == 0 {
    @taken == @end
  } else {
    @intervals[0].start == @taken and @intervals[@intervals.size - 1].end == @end
  }
  claim every i in 0..@intervals.size { @intervals[i].start < @intervals[i].end <= @end }
  claim every i in 1..@intervals.size { @intervals[i].start == @intervals[i - 1].end }

pub fn Timeline.new() -> Timeline { Timeline {} }

// Gives a verdict to the samples from the timeline's end up to `end`.
pub fn Timeline.extend(
  edit self,
  end: Size,
  verdict: Verdict,
  delay_ms: Int?,
  expected_feed: Size?,
) {
  require end > @end
  claim @end == end and @taken == old @taken
  claim @latest() is some(latest) and latest.verdict == verdict and latest.start <= old @end

  // No earlier sample's verdict changes.
  claim (old @labels).is_prefix_of(@labels)
  claim every sample in old @end..end {
    @labels[sample] == Label { verdict, delay_ms, expected_feed }
  }

  claim every i in 0..old @intervals.size {
    @intervals[i].start == (old @intervals)[i].start
      and @intervals[i].verdict == (old @intervals)[i].verdict
  }

  if @latest() is some(latest)
      and latest.verdict == verdict
      and latest.expected_feed == expected_feed
      and is_close(latest.delay_ms, delay_ms) {
    @intervals[@intervals.size - 1].end = end
  } else {
    @intervals.push_back(Interval { start: @end, end, verdict, delay_ms, expected_feed })
  }

  spec label = Label { verdict, delay_ms, expected_feed }
  @labels = proof_only(@labels + range_list(@end, end).map(_ => label))
  @end = end
}

// Returns the newest interval that hasn't been handed out.
pub fn Timeline.latest(self) -> Interval? {
  claim if result is some(interval) {
    interval.end == @end and interval.agrees_with(@labels)
  } else {
    @taken == @end
  }

  if @intervals.is_empty() { none } else { @intervals[@intervals.size - 1] }
}

// Hands out the oldest interval. The newest is held back until the audio `is_over`, so that where
// intervals end doesn't depend on when they're asked for.
pub fn Timeline.take_next(edit self, is_over: Bool) -> Interval? {
  claim @end == old @end and @labels == old @labels
  claim if result is some(interval) { interval.agrees_with(@labels) }
  claim if result is some(interval) {
    interval.start == old @taken and interval.start < interval.end and interval.end == @taken
  } else {
    @taken == old @taken and (not is_over or @taken == @end)
  }

  claim @taken <= @end

  if @intervals.size == 1 and not is_over { return none }
  interval = try @intervals.pop_front()
  @taken = interval.end
  interval
}

fn is_close(first_ms: Int?, second_ms: Int?) -> Bool {
  if first_ms is some(first) and second_ms is some(second) {
    (first - second).abs() <= delay_tolerance_ms
  } else {
    first_ms == second_ms
  }
}
