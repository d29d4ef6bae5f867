// What the comparer's proofs carry from one call to the next.
part of aircheck

// Whether the meters, the tracks, the judge and the timeline are at the same point.
spec fn Comparer.is_in_step(self) -> Bool {
  @keeps_what_is_needed() and @has_every_frame() and @has_labeled_each_block()
}

// No frame is dropped while a verdict could still depend on it.
spec fn Comparer.keeps_what_is_needed(self) -> Bool {
  @received.first <= max(0, 10 * @judge.block - 300)
    and every feed in @feeds { feed.first <= max(0, @judge.first_kept) }
}

spec fn Comparer.has_every_frame(self) -> Bool {
  @feed_meters.size == @feeds.size
    and if @stage is :open {
      not @received.is_over
        and @received_meter.has_filled(@received)
        and every index, feed in @feeds {
          not feed.is_over and @feed_meters[index].has_filled(feed)
        }
    } else {
      @received.is_over and every feed in @feeds { feed.is_over }
    }
}

spec fn Comparer.has_labeled_each_block(self) -> Bool {
  rate = @received_meter.rate
  next_start = (@judge.block * rate + 4) / 5
  @timeline.end == min(next_start, @received_meter.sample_count)
    and (@stage is not :open or next_start <= @received_meter.sample_count)
    and is_labeled(@timeline.labels, @judge.log, rate)
}

// Whether every block so far had the plan's outlook, and the plan only has feeds that exist.
spec fn Comparer.keeps_plan(self) -> Bool {
  @schedule.block == @judge.block
    and is_planned(@judge.log, @schedule.plan)
    and has_only_feeds(@schedule.plan, @feeds.size)
    // An outlook reaches 5 s ahead, and the receiver is further ahead than that.
    and (@stage is not :open
      or @judge.block == 0
      or 10 * @judge.block + 290 <= @received.history.size)
}

spec fn is_planned(log: [Entry], plan: Plan) -> Bool {
  every block, entry in log { entry.outlook.is_true_to(plan, block) }
}

spec fn has_only_feeds(plan: Plan, count: Int) -> Bool {
  plan.first_feed < count and every block: Int {
    if plan.changes.get(block) is some(change) and change.feed is some(feed) { feed < count }
  }
}

proof fn feeds_exist(outlook: Outlook, plan: Plan, block: Int, count: Int) {
  require outlook.is_true_to(plan, block) and has_only_feeds(plan, count)
  claim has_feeds(outlook, count)
}

proof fn outlooks_stay(log: [Entry], plan: Plan, earlier: Plan, changed: Int, feed: Int?) {
  require is_planned(log, earlier) and plan.adds(earlier, changed, feed)
  require log.size == 0 or changed >= log.size + 25
  claim is_planned(log, plan)

  // The last outlook ends before the change, which leaves all the blocks before it alone.
  prove every past in -55..changed { plan.at(past) == earlier.at(past) } by {
    past_stays(plan, earlier, changed, feed, past)
  }
}

// Whether each sample has the label of its block.
spec fn is_labeled(labels: [Label], log: [Entry], rate: SampleRate) -> Bool {
  every sample, label in labels {
    0 <= 5 * sample / rate < log.size and label == label_of(log[5 * sample / rate])
  }
}

proof fn labels_grow(
  labels: [Label],
  log: [Entry],
  more: [Label],
  longer: [Entry],
  rate: SampleRate,
) {
  require is_labeled(labels, log, rate) and labels.is_prefix_of(more) and log.is_prefix_of(longer)
  require longer.size == log.size + 1
  require log.size * rate <= 5 * labels.size and 5 * more.size <= longer.size * rate + 4
  require every sample in labels.size..more.size { more[sample] == label_of(longer[log.size]) }
  claim is_labeled(more, longer, rate)
}
