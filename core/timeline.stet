// Joins the verdicts on the received audio into intervals, and hands those out in order.
part proofs/timeline

import ./presence { Presence }

// What the receiver heard.
pub type Verdict =
  // The expected feed, or a pause in it.
  | matching
  // Dead air: the receiver is quiet while the studio isn't.
  | silent
  // The wrong program. It holds the number of the feed that was heard.
  | other_feed(Size)
  // There's no telling, as in a fade or under interference.
  | too_noisy
  // Nothing is expected, and there's no wrong program.
  | off_air

// A run of received samples, counted from the first one that was pushed.
pub data Interval {
  // The first sample.
  start: Size,
  // The sample after the last.
  end: Size,
  verdict: Verdict,
  // How much later the audio comes in the received stream than in its feed, if a feed was heard.
  delay_ms: Int?,
  // The feed that should have been on the air, if any.
  expected_feed: Size?,
}

fn Interval.takes_lapses(self) -> Bool {
  @verdict is :silent or (@verdict is :matching and @delay_ms is not none)
}

// A delay that wavers by no more than this doesn't begin a new interval.
const delay_tolerance_ms = 40

// What one sample was found to be, and the verdict that it may take from its neighbors.
pub spec data Label {
  verdict: Verdict,
  delay_ms: Int?,
  expected_feed: Size?,
  joins_as: Verdict?,
  presence: Presence,
}

pub spec fn Interval.has_label(self, label: Label) -> Bool {
  @verdict == label.verdict
    and @expected_feed == label.expected_feed
    and if @delay_ms is some(own) {
      label.delay_ms is some(other) and -40 <= own - other <= 40
    } else {
      label.delay_ms is none
    }
}

// Whether a sample with this label may be part of a lapse within the interval.
pub spec fn Interval.may_cover(self, label: Label) -> Bool {
  (@verdict is :silent or (@verdict is :matching and @delay_ms is not none))
    and label == Label {
      verdict: :too_noisy,
      delay_ms: none,
      expected_feed: @expected_feed,
      joins_as: @verdict,
      presence: label.presence,
    }
}

// Whether the samples from `from` up to `to` are a lapse, with the interval's label on both sides,
// that may be joined.
spec fn Interval.has_lapse(self, from: Int, to: Int, labels: [Label]) -> Bool {
  @start < from < to < @end <= labels.size
    and @has_label(labels[from - 1])
    and @has_label(labels[to])
    and not is_lost_between_pauses(from, to, labels)
    and every sample in from..to { @may_cover(labels[sample]) }
}

// Whether some of those samples have lost sound, and the two beside them are only shared pauses.
spec fn is_lost_between_pauses(from: Int, to: Int, labels: [Label]) -> Bool {
  0 < from < to < labels.size
    and labels[from - 1].presence is :pause | :faint
    and labels[to].presence is :pause | :faint
    and any sample in from..to { labels[sample].presence is :faint | :missing }
}

// Whether a sample is in such a lapse, of no more than `longest` samples.
pub spec fn Interval.joins(self, sample: Int, labels: [Label], longest: Int) -> Bool {
  any from in @start..=sample {
    any to in sample + 1..=from + longest { @has_lapse(from, to, labels) }
  }
}

// Whether an interval says of each of its samples what that sample's label does, apart from those
// in the lapses that it joins.
pub spec fn Interval.agrees_with(self, labels: [Label], longest: Int) -> Bool {
  @end <= labels.size and every sample in @start..@end {
    @has_label(labels[sample]) or (@may_cover(labels[sample]) and @joins(sample, labels, longest))
  }
}

pub type Timeline {
  // A lapse is a stretch that's too noisy to judge. One of up to this many samples may be joined.
  pub readonly longest_lapse: Size,
  // The last of these can still grow.
  intervals: Deque<Interval> = Deque(),
  // The samples before this have been handed out.
  pub readonly taken: Size = 0,
  // The samples before this are in an interval. Any after it are a lapse that may still be joined.
  pub readonly shown: Size = 0,
  // The samples before this have a verdict.
  pub readonly end: Size = 0,
  // Whether the sample before that lapse was only a shared pause, and whether sound is lost in it.
  follows_pause: Bool = false,
  has_lost_sound: Bool = false,
  pub readonly labels: ProofOnly<List<Label>> = proof_only([]),
}
  claim @labels.size == @end and @shown <= @end <= @shown + @longest_lapse
  claim every i in 0..@intervals.size { @intervals[i].agrees_with(@labels, @longest_lapse) }
  claim every sample in @shown..@end {
    @intervals.size > 0 and @intervals[@intervals.size - 1].may_cover(@labels[sample])
  }
  claim every sample in @shown..@end {
    if @labels[sample].presence.is_lost() { @has_lost_sound }
  }
  claim if @shown > 0 and @labels[@shown - 1].verdict is not :too_noisy {
    @follows_pause == @labels[@shown - 1].presence.passes_for_pause()
  }
  // The intervals run from `taken` to `shown`, and each begins where the one before it ends.
  claim if @intervals.size == 0 {
    @taken == @shown == @end
  } else {
    @intervals[0].start == @taken and @intervals[@intervals.size - 1].end == @shown
  }
  claim every i in 0..@intervals.size { @intervals[i].start < @intervals[i].end <= @shown }
  claim every i in 1..@intervals.size { @intervals[i].start == @intervals[i - 1].end }

pub fn Timeline.new(longest_lapse: Size) -> Timeline { Timeline { longest_lapse } }

// Returns the verdict that the next samples could be joined as, if they're too noisy to judge.
pub fn Timeline.joinable_verdict(self) -> Verdict? {
  if @end - @shown >= @longest_lapse { return none }
  latest = try @latest()
  if latest.takes_lapses() { latest.verdict } else { none }
}

// Gives a verdict to the samples from the timeline's end up to `end`. If they're too noisy to
// judge, `joins_as` is the verdict that they may take from their neighbors.
pub fn Timeline.extend(
  edit self,
  end: Size,
  verdict: Verdict,
  delay_ms: Int?,
  expected_feed: Size?,
  joins_as: Verdict? = none,
  presence: Presence = :unknown,
) {
  require end > @end
  proved require if verdict is :too_noisy { delay_ms is none }
  claim @end == end and @taken == old @taken and @longest_lapse == old @longest_lapse

  // Only a lapse is held back.
  claim if @shown == end {
    @latest() is some(latest) and latest.verdict == verdict and latest.start <= old @end
  } else {
    verdict is :too_noisy and @shown == old @shown
  }

  // No earlier sample's verdict changes.
  claim (old @labels).is_prefix_of(@labels)
  claim every sample in old @end..end {
    @labels[sample] == Label { verdict, delay_ms, expected_feed, joins_as, presence }
  }

  // An interval can only grow.
  claim every i in 0..old @intervals.size { @intervals[i].has_grown_from((old @intervals)[i]) }

  spec label = Label { verdict, delay_ms, expected_feed, joins_as, presence }
  spec labels = @labels + range_list(@end, end).map(_ => label)
  next = Interval { start: @end, end, verdict, delay_ms, expected_feed }
  is_held = @may_join(next, joins_as)
  if not is_held and (not @goes_on_with(next) or @hides_outage(presence)) { @show_lapse() }
  prove every i in 0..@intervals.size { @intervals[i].agrees_with(labels, @longest_lapse) } by {
    agreement_lasts(@intervals[i], @labels, labels, @longest_lapse)
  }

  if not is_held {
    if @goes_on_with(next) {
      // This takes in any lapse that's still held back.
      spec latest = @intervals[@intervals.size - 1]
      @intervals[@intervals.size - 1].end = end
      proof agreement_grows(
        latest,
        @intervals[@intervals.size - 1],
        @labels,
        labels,
        @longest_lapse,
      )
    } else {
      @intervals.push_back(next)
    }

    (@shown, @follows_pause) = (end, presence.passes_for_pause())
  }

  @has_lost_sound = is_held and (@has_lost_sound or presence.is_lost())

  @labels = proof_only(labels)
  @end = end
}

// Returns whether some more samples leave a lapse that may still be joined.
fn Timeline.may_join(self, next: Interval, joins_as: Verdict?) -> Bool {
  next.verdict is :too_noisy
    and next.end - @shown <= @longest_lapse
    and @latest() is some(latest)
    and latest.takes_lapses()
    and latest.verdict == joins_as
    and latest.expected_feed == next.expected_feed
}

// Returns whether the lapse has lost sound, with only shared pauses on both sides. Those don't show
// that the transmitter is working, so joining such lapses could make one match of a whole outage.
fn Timeline.hides_outage(self, next: Presence) -> Bool {
  @follows_pause and @has_lost_sound and next.passes_for_pause()
}

fn Timeline.goes_on_with(self, next: Interval) -> Bool {
  @latest() is some(latest)
    and latest.verdict == next.verdict
    and latest.expected_feed == next.expected_feed
    and is_close(latest.delay_ms, next.delay_ms)
}

// Gives up on joining the lapse at the end, if there is one, and makes it an interval of its own.
pub fn Timeline.show_lapse(edit self) {
  claim @shown == @end and @end == old @end and @taken == old @taken
  claim @labels == old @labels and @longest_lapse == old @longest_lapse
  claim @intervals.size >= old @intervals.size
  claim every i in 0..old @intervals.size { @intervals[i] == (old @intervals)[i] }

  if @shown == @end { return }
  expected_feed = @intervals[@intervals.size - 1].expected_feed
  @intervals.push_back(Interval {
    start: @shown,
    end: @end,
    verdict: :too_noisy,
    delay_ms: none,
    expected_feed,
  })

  @shown = @end
}

// Returns the newest interval that hasn't been handed out.
pub fn Timeline.latest(self) -> Interval? {
  claim if result is some(interval) {
    interval.end == @shown and interval.agrees_with(@labels, @longest_lapse)
  } else {
    @taken == @end
  }

  if @intervals.is_empty() { none } else { @intervals[@intervals.size - 1] }
}

// Hands out the oldest interval. The newest is held back until the audio `is_over`, so that where
// intervals end doesn't depend on when they're asked for.
pub fn Timeline.take_next(edit self, is_over: Bool) -> Interval? {
  proved require not is_over or @shown == @end
  claim @end == old @end and @labels == old @labels
  claim @shown == old @shown and @longest_lapse == old @longest_lapse
  claim if result is some(interval) { interval.agrees_with(@labels, @longest_lapse) }
  claim if result is some(interval) {
    interval.start == old @taken and interval.start < interval.end and interval.end == @taken
  } else {
    @taken == old @taken and (not is_over or @taken == @end)
  }

  claim @taken <= @end

  if @intervals.size == 1 and not is_over { return none }
  interval = try @intervals.pop_front()
  @taken = interval.end
  interval
}

fn is_close(first_ms: Int?, second_ms: Int?) -> Bool {
  if first_ms is some(first) and second_ms is some(second) {
    (first - second).abs() <= delay_tolerance_ms
  } else {
    first_ms == second_ms
  }
}
