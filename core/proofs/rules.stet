// Proves that audio which comes after a verdict can't make it break a rule.
part of rules

spec fn Case.later(self, received: Track, feeds: [Track]) -> Case {
  Case { ..self, received, feeds }
}

pub proof fn rules_last(case: Case, received: Track, feeds: [Track]) {
  require case.keeps_rules()
    and received.continues(case.received)
    and all_continue(feeds, case.feeds)
  claim case.later(received, feeds).keeps_rules()

  verdict_lasts(case, received, feeds)
  step_lasts(case, case.later(received, feeds))
  timing_lasts(case, case.later(received, feeds))
  joining_lasts(case, case.later(received, feeds))
  loss_lasts(case, case.later(received, feeds))
}

proof fn loss_lasts(case: Case, later: Case) {
  require later.continues(case) and case.is_searched() and case.is_settled()
  require case.notes_lost_sound()
  claim later.notes_lost_sound()

  spec (feed, later_feed) = (case.feed(case.expected()), later.feed(case.expected()))
  spec (first, sent) = (case.first(), case.first() - case.likely_delay())
  frames_last(feed, later_feed, sent + 300)
  if case.entry.quiet is some(quiet) {
    count_lasts(feed, later_feed, sent, sent + 10, quiet.softest_audible_db)
    count_lasts(case.received, later.received, first, first + 10, quiet.faintest_sound_db)
  }
}

proof fn joining_lasts(case: Case, later: Case) {
  require later.continues(case) and case.is_searched() and case.is_settled()
  require case.joins_fairly()
  claim later.joins_fairly()

  spec (feed, later_feed) = (case.feed(case.expected()), later.feed(case.expected()))
  frames_last(feed, later_feed, case.first() + 300 - case.entry.delays.start)
  if case.entry.quiet is some(quiet) {
    spec delay = case.likely_delay()
    count_lasts(
      feed,
      later_feed,
      quiet.stretch.start - delay,
      quiet.stretch.end - delay,
      quiet.audible_db,
    )
  }
}

proof fn timing_lasts(case: Case, later: Case) {
  require later.continues(case) and case.is_searched() and case.is_settled()
  require case.is_truly_timed()
  claim later.is_truly_timed()
}

proof fn step_lasts(case: Case, later: Case) {
  require later.continues(case) and case.is_settled() and case.has_true_step()
  claim later.has_true_step()

  spec memory = recall(case.past + [case.entry], case.setup.expected)
  if not case.entry.is_off_air() and memory.on_air_delay is some(delay) {
    spec (feed, later_feed, sent) =
      (case.feed(memory.on_air), later.feed(memory.on_air), case.first() - delay)
    frames_last(feed, later_feed, sent + 300)
    if case.entry.followed.quiet is some(quiet) {
      count_lasts(feed, later_feed, sent, sent + 10, quiet.softest_audible_db)
      count_lasts(
        case.received,
        later.received,
        case.first(),
        case.first() + 10,
        quiet.faintest_sound_db,
      )
    }
  }
}

proof fn verdict_lasts(case: Case, received: Track, feeds: [Track]) {
  require case.has_fair_verdict()
    and received.continues(case.received)
    and all_continue(feeds, case.feeds)
  claim case.later(received, feeds).has_fair_verdict()

  spec later = case.later(received, feeds)
  pauses_last(case, later)
  sparing_lasts(case, later)
  stopping_lasts(case, later)
  reporting_lasts(case, later)
  alarms_last(case, later)
  cause_lasts(case, later)
  changeover_lasts(case, later)
  naming_lasts(case, later)
  winner_lasts(case, later)
}

spec fn Case.continues(self, case: Case) -> Bool {
  identical(self, case.later(@received, @feeds))
    and @received.continues(case.received)
    and all_continue(@feeds, case.feeds)
}

proof fn pauses_last(case: Case, later: Case) {
  require later.continues(case) and case.is_searched() and case.is_settled()
  require case.spares_pauses()
  claim later.spares_pauses()

  spec (expected, memory) = (case.expected(), case.memory())
  if case.entry.is_dead_air() {
    if case.is_lasting() {
      no_pause_lasts(case, later, expected, case.likely_delay(), case.lasting_delays())
    } else {
      no_pause_lasts(case, later, expected, memory.held, case.entry.delays)
      no_pause_lasts(case, later, memory.on_air, memory.on_air_delay, case.entry.delays)
    }
  }
}

proof fn no_pause_lasts(case: Case, later: Case, index: Int, held: Int?, delays: Span) {
  require later.continues(case) and case.is_settled() and 0 <= index < case.feeds.size
  require case.entry.delays.start <= delays.start
  require case.is_no_pause_in(case.feed(index), held, delays)
  claim later.is_no_pause_in(later.feed(index), held, delays)
}

proof fn all_scores_last(case: Case, later: Case) {
  require later.continues(case) and case.is_settled()
  claim every index in 0..case.feeds.size {
    every window: Window {
      every delay in case.entry.delays.start..case.entry.delays.end {
        plain_score(later.received, later.feeds[index], case.past.size, window, delay)
          == plain_score(case.received, case.feeds[index], case.past.size, window, delay)
      }
    }
  }
}

proof fn sparing_lasts(case: Case, later: Case) {
  require later.continues(case)
    and case.is_searched()
    and case.is_settled()
    and case.spares_replays()
  claim later.spares_replays()

  spec index = case.memory().on_air
  all_scores_last(case, later)
  frames_last(case.feed(index), later.feed(index), case.first() + 300 - case.entry.delays.start)
}

proof fn stopping_lasts(case: Case, later: Case) {
  require later.continues(case)
    and case.is_searched()
    and case.is_settled()
    and case.stops_waiting()
  claim later.stops_waiting()
}

proof fn reporting_lasts(case: Case, later: Case) {
  require later.continues(case) and case.is_searched() and case.is_settled()
  require case.reports_a_lasting_quiet()
  claim later.reports_a_lasting_quiet()

  if case.entry.quiet is some(quiet) {
    spec (feed, later_feed) = (case.feed(case.expected()), later.feed(case.expected()))
    frames_last(feed, later_feed, case.first() + 300 - case.entry.delays.start)
  }
}

proof fn alarms_last(case: Case, later: Case) {
  require later.continues(case) and case.is_searched() and case.is_settled()
  require case.keeps_alarms_through_pauses()
  claim later.keeps_alarms_through_pauses()
}

proof fn cause_lasts(case: Case, later: Case) {
  require later.continues(case) and case.is_searched() and case.is_settled()
  require case.matches_only_with_cause()
  claim later.matches_only_with_cause()

  if case.entry.verdict is :matching {
    spec (feed, later_feed) = (case.feed(case.expected()), later.feed(case.expected()))
    spec sent = case.first() - (case.entry.delay else case.guess())
    frames_last(feed, later_feed, sent + 300)
    count_lasts(feed, later_feed, sent, sent + 10, case.setup.pause_db)
  }
}

proof fn changeover_lasts(case: Case, later: Case) {
  require later.continues(case) and case.is_settled() and case.spares_a_changeover()
  claim later.spares_a_changeover()

  prove every feed in 0..case.feeds.size {
    if case.is_no_pause_in(case.feed(feed), case.placing_delay(feed), case.entry.delays) {
      later.is_no_pause_in(later.feed(feed), case.placing_delay(feed), case.entry.delays)
    }
  }
}

proof fn naming_lasts(case: Case, later: Case) {
  require later.continues(case) and case.is_settled() and case.names_only_by_sound()
  claim later.names_only_by_sound()
}

proof fn winner_lasts(case: Case, later: Case) {
  require later.continues(case) and case.is_settled() and case.names_only_a_clear_winner()
  claim later.names_only_a_clear_winner()

  all_scores_last(case, later)
}
