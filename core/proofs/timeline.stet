// Proves that an interval still agrees with its labels as more come, and as it grows over a lapse.
part of timeline

proof fn agreement_lasts(interval: Interval, labels: [Label], more: [Label], longest: Int) {
  require interval.agrees_with(labels, longest) and labels.is_prefix_of(more)
  claim interval.agrees_with(more, longest)

  prove every sample in interval.start..interval.end {
    if interval.joins(sample, labels, longest) { interval.joins(sample, more, longest) }
  } by {
    joining_lasts(interval, interval, sample, labels, more, longest)
  }
}

spec fn Interval.has_grown_from(self, earlier: Interval) -> Bool {
  self == Interval { ..earlier, end: @end } and @end >= earlier.end
}

proof fn joining_lasts(
  interval: Interval,
  grown: Interval,
  sample: Int,
  labels: [Label],
  more: [Label],
  longest: Int,
) {
  require grown.has_grown_from(interval) and grown.end <= more.size and labels.is_prefix_of(more)
  claim if interval.joins(sample, labels, longest) { grown.joins(sample, more, longest) }

  prove every from: Int {
    every to: Int {
      if interval.has_lapse(from, to, labels) { grown.has_lapse(from, to, more) }
    }
  }
}

// The samples between the interval's end and the newest labels are a lapse, which may be empty.
proof fn agreement_grows(
  interval: Interval,
  grown: Interval,
  labels: [Label],
  more: [Label],
  longest: Int,
) {
  require interval.agrees_with(labels, longest) and interval.start < interval.end
  require grown.has_grown_from(interval) and labels.is_prefix_of(more)
  require labels.size <= interval.end + longest and labels.size < more.size == grown.end
  require every sample in interval.end..labels.size { interval.may_cover(labels[sample]) }
  require every sample in labels.size..more.size { interval.has_label(more[sample]) }
  claim grown.agrees_with(more, longest)

  prove interval.has_label(labels[interval.end - 1])
  prove interval.end == labels.size or grown.has_lapse(interval.end, labels.size, more)
  prove every sample in interval.end..labels.size { grown.joins(sample, more, longest) }
  prove every sample in interval.start..interval.end {
    if interval.joins(sample, labels, longest) { grown.joins(sample, more, longest) }
  } by {
    joining_lasts(interval, grown, sample, labels, more, longest)
  }
}
