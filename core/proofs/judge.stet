// What the judge's proofs carry from one block to the next.
part of judge

// Whether the scores, if there are any, are these tracks' for these delays and this block.
spec fn Follower.has_scored(self, delays: Span, block: Int, received: Track, feed: Track) -> Bool {
  if @scores is some(scores) {
    scores.delays == delays and scores.block == block and scores.is_true_to(received, feed)
  }
}

spec fn Judge.has_scored(self, block: Int, received: Track, feeds: [Track]) -> Bool {
  feeds.size == @followers.size and every index, follower in @followers {
    follower.has_scored(@delays, block, received, feeds[index])
  }
}

// Whether what the judge remembers is what its verdicts have shown.
spec fn Judge.recalls_log(self) -> Bool {
  memory = recall(@log, @expected)
  @log.size == @block
    and @expected < @followers.size
    and @on_air < @followers.size
    and @followers[@expected].held == memory.held
    and @on_air == memory.on_air
    and @followers[@on_air].held == memory.on_air_delay
    and @is_dead == memory.is_dead
    and @lull.wait() == wait_after(@log, @reach)
    and (memory.held is not none or @delays.start == @setup.guess - @reach)
    and has_timed(@doubt, @hush, @log, @reach)
}

// Whether the doubt and the quiet are those that the log shows.
spec fn has_timed(doubt: Doubt, hush: Hush, log: [Entry], reach: Int) -> Bool {
  start = quiet_start(log)
  first_due = log.size - hush.overdue_count
  doubt.heard_count == heard_blocks(log)
    and doubt.unmatched_count == unmatched_frames(log)
    and doubt.follows_alarm == follows_alarm(log)
    and (every entry in log { 0 <= entry.timed.telling_count <= 10 })
    and hush.count == log.size - start
    and hush.follows_sound == (start > 0)
    and hush.missed_count == missed_blocks(log, reach)
    and hush.missed_count <= hush.overdue_count
    and hush.is_explained == is_explained(log, reach)
    and start <= first_due
    and (first_due == log.size or log[first_due].timed.is_due)
    and every block in start..first_due { not log[block].timed.is_due }
}

// The next block's case, if this is what becomes of it.
spec fn Judge.case(
  self,
  outlook: Outlook,
  quiet: Quiet?,
  ruling: Ruling,
  timed: Timed,
  followed: Followed,
  received: Track,
  feeds: [Track],
) -> Case {
  entry = Entry {
    outlook,
    delays: @delays,
    quiet,
    verdict: ruling.verdict,
    delay: ruling.delay,
    is_heard: ruling.is_heard,
    is_withheld: ruling.is_withheld,
    timed,
    followed,
  }

  Case { past: @log, entry, setup: @setup, received, feeds }
}

// Whether every verdict so far keeps the rules, and the judge is ready for the next block.
pub spec fn Judge.is_true_to(self, received: Track, feeds: [Track]) -> Bool {
  @has_scored(@block - 1, received, feeds)
    and @recalls_log()
    and every block in 0..@log.size { case_of(block, @log, @setup, received, feeds).keeps_rules() }
}

// Neither more audio nor forgetting old audio makes the judge's memory wrong.
pub proof fn memory_lasts(
  judge: Judge,
  received: Track,
  feeds: [Track],
  later_received: Track,
  later_feeds: [Track],
) {
  require later_received.continues(received) and all_continue(later_feeds, feeds)
  require judge.is_true_to(received, feeds)
  claim judge.is_true_to(later_received, later_feeds)

  prove every block in 0..judge.log.size {
    case_of(block, judge.log, judge.setup, later_received, later_feeds).keeps_rules()
  } by {
    rules_last(case_of(block, judge.log, judge.setup, received, feeds), later_received, later_feeds)
  }

  prove every index, follower in judge.followers {
    if follower.scores is some(scores) { scores.is_true_to(later_received, later_feeds[index]) }
  } by {
    if follower.scores is some(scores) {
      scores_last(scores, received, feeds[index], later_received, later_feeds[index])
    }
  }
}

proof fn on_air_scores_are_plain(judge: Judge, received: Track, feeds: [Track]) {
  require judge.has_scored(judge.block, received, feeds)

  spec feed = feeds[judge.on_air]
  claim if judge.followers[judge.on_air].scores is some(scores) {
    every delay in judge.delays.start..judge.delays.end {
      scores.exact(:ahead, delay) == plain_score(received, feed, judge.block, :ahead, delay)
    }
  }

  if judge.followers[judge.on_air].scores is some(scores) {
    scores_are_plain(scores, received, feed)
  }
}
