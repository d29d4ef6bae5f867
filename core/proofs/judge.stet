// What the judge's proofs carry from one block to the next.
part of judge

// Whether the scores, if there are any, are these tracks' for these delays and this block.
spec fn Follower.has_scored(self, delays: Span, block: Int, received: Track, feed: Track) -> Bool {
  if @scores is some(scores) {
    scores.delays == delays and scores.block == block and scores.is_true_to(received, feed)
  }
}

spec fn Judge.has_scored(self, block: Int, received: Track, feeds: [Track]) -> Bool {
  feeds.size == @followers.size and every index, follower in @followers {
    follower.has_scored(@delays, block, received, feeds[index])
  }
}

// Whether what the judge remembers is what its verdicts have shown.
spec fn Judge.recalls_log(self) -> Bool {
  @recalls(recall(@log, @setup.expected))
    and @lull.wait() == wait_after(@log, @reach)
    and has_timed(@doubt, @hush, @log, @reach)
    and @faint_count == faint_blocks(@log)
    and if @is_off_air { @is_at_rest() }
}

// The same, once the judge has taken up what's expected in the next block.
spec fn Judge.is_ready_for(self, outlook: Outlook) -> Bool {
  @recalls(recall(@log, @setup.expected).expecting(outlook.feeds[55], @block))
    and if @is_off_air {
      @is_at_rest()
    } else {
      @lull.wait() == wait_after(@log, @reach)
        and has_timed(@doubt, @hush, @log, @reach)
        and @faint_count == faint_blocks(@log)
    }
}

spec fn Judge.recalls(self, memory: Memory) -> Bool {
  @log.size == @block
    and @expected < @followers.size
    and @on_air < @followers.size
    and @expected == memory.expected
    and @is_off_air == memory.is_off_air
    and @changed_at == memory.changed_at
    and @followers[@expected].held == memory.held
    and @on_air == memory.on_air
    and @followers[@on_air].held == memory.on_air_delay
    and @is_dead == memory.is_dead
    and (every entry in @log { 0 <= entry.timed.telling_count <= 10 })
    and if @log.last() is some(last) {
      @named == (if last.verdict is :other_feed(feed) { some(feed) } else { none })
        and (@delays == last.delays or (last.verdict is :matching and last.delay is not none))
    } else {
      @named is none and @delays.start == @setup.guess - @reach
    }
}

// Whether there's no alarm, faint sound, lull, doubt or quiet, as is so off the air.
spec fn Judge.is_at_rest(self) -> Bool {
  not @is_dead
    and @faint_count == 0
    and @lull.wait() == Wait {}
    and @doubt == Doubt.new()
    and @hush.has_ended()
}

// Whether all the feeds in an outlook exist.
pub spec fn has_feeds(outlook: Outlook, count: Int) -> Bool {
  every index in 0..81 {
    if outlook.feeds[index] is some(feed) { feed < count }
  }
}

// Whether the doubt and the quiet are those that the log shows.
spec fn has_timed(doubt: Doubt, hush: Hush, log: [Entry], reach: Int) -> Bool {
  start = quiet_start(log)
  first_due = log.size - hush.overdue_count
  doubt.heard_count == heard_blocks(log)
    and doubt.unmatched_count == unmatched_frames(log)
    and doubt.follows_alarm == follows_alarm(log)
    and hush.count == log.size - start
    and hush.follows_sound == (start > 0)
    and hush.missed_count == missed_blocks(log, reach)
    and hush.missed_count <= hush.overdue_count
    and hush.misses_feed == misses_feed(log, reach)
    and hush.is_explained == is_explained(log, reach)
    and start <= first_due
    and (first_due == log.size or log[first_due].timed.is_due)
    and every block in start..first_due { not log[block].timed.is_due }
}

spec fn untimed() -> Timed {
  Timed { telling_count: 0, is_hushed: false, is_due: false, is_owed: false }
}

// Whether the feeds' findings can be set against each other.
spec fn Judge.can_compare(
  self,
  findings: [Finding],
  found_quiet: Quiet?,
  received: Track,
  feeds: [Track],
) -> Bool {
  @can_read(received, feeds)
    and findings.size == feeds.size
    and (if found_quiet is some(quiet) { quiet.block.start == 10 * @block })
    and every finding in findings {
      if finding.fit is some(fit) { @delays.start <= fit.delay < @delays.end }
    }
}

// Whether a rival's fit is 20 points above an allowed feed's top score, or an idle feed's.
spec fn outscores(rival: Int, fit: Fit, allowed: Size?, findings: [Finding]) -> Bool {
  feed = allowed else return fit.score >= 20
  rival != feed and feed < findings.size and fit.score >= findings[feed].top(fit.window) + 20
}

// The next block's case, if this is what becomes of it.
spec fn Judge.case(
  self,
  outlook: Outlook,
  quiet: Quiet?,
  ruling: Ruling,
  timed: Timed,
  followed: Followed,
  received: Track,
  feeds: [Track],
) -> Case {
  entry = Entry {
    outlook,
    delays: @delays,
    quiet,
    verdict: ruling.verdict,
    delay: ruling.delay,
    rival: ruling.rival,
    is_heard: ruling.is_heard,
    presence: ruling.presence,
    is_withheld: ruling.is_withheld,
    joins_as: ruling.joins_as,
    timed,
    followed,
  }

  Case { past: @log, entry, setup: @setup, received, feeds }
}

// Whether every verdict so far keeps the rules, and the judge is ready for the next block.
pub spec fn Judge.is_true_to(self, received: Track, feeds: [Track]) -> Bool {
  @has_scored(@block - 1, received, feeds)
    and @recalls_log()
    and every block in 0..@log.size { case_of(block, @log, @setup, received, feeds).keeps_rules() }
}

// Neither more audio nor forgetting old audio makes the judge's memory wrong.
pub proof fn memory_lasts(
  judge: Judge,
  received: Track,
  feeds: [Track],
  later_received: Track,
  later_feeds: [Track],
) {
  require later_received.continues(received) and all_continue(later_feeds, feeds)
  require judge.is_true_to(received, feeds)
  claim judge.is_true_to(later_received, later_feeds)

  prove every block in 0..judge.log.size {
    case_of(block, judge.log, judge.setup, later_received, later_feeds).keeps_rules()
  } by {
    rules_last(case_of(block, judge.log, judge.setup, received, feeds), later_received, later_feeds)
  }

  prove every index, follower in judge.followers {
    if follower.scores is some(scores) { scores.is_true_to(later_received, later_feeds[index]) }
  } by {
    if follower.scores is some(scores) {
      scores_last(scores, received, feeds[index], later_received, later_feeds[index])
    }
  }
}

proof fn on_air_scores_are_plain(judge: Judge, received: Track, feeds: [Track]) {
  require judge.has_scored(judge.block, received, feeds)

  spec feed = feeds[judge.on_air]
  claim if judge.followers[judge.on_air].scores is some(scores) {
    every delay in judge.delays.start..judge.delays.end {
      scores.exact(:ahead, delay) == plain_score(received, feed, judge.block, :ahead, delay)
    }
  }

  if judge.followers[judge.on_air].scores is some(scores) {
    scores_are_plain(scores, received, feed)
  }
}
