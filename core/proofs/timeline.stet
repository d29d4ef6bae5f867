// Proves that an interval still agrees with its labels as more come, and as it grows over a lapse.
part of timeline

proof fn agreement_lasts(interval: Interval, labels: [Label], more: [Label], longest: Int) {
  require interval.agrees_with(labels, longest) and labels.is_prefix_of(more)
  claim interval.agrees_with(more, longest)
}

spec fn Interval.has_grown_from(self, earlier: Interval) -> Bool {
  self == Interval { ..earlier, end: @end } and @end >= earlier.end
}

// The samples between the interval's end and the newest labels are a lapse, which may be empty.
proof fn agreement_grows(
  interval: Interval,
  grown: Interval,
  labels: [Label],
  more: [Label],
  longest: Int,
) {
  require interval.agrees_with(labels, longest) and interval.start < interval.end
  require grown.has_grown_from(interval) and labels.is_prefix_of(more)
  require labels.size <= interval.end + longest and labels.size < more.size == grown.end
  require every sample in interval.end..labels.size { interval.may_cover(labels[sample]) }
  require every sample in labels.size..more.size { interval.has_label(more[sample]) }
  require not is_lost_between_pauses(interval.end, labels.size, more)
  claim grown.agrees_with(more, longest)
}
