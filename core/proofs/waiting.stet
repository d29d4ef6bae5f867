// Proves that the lull waits for as long as a replay could last, and no longer.
part of rules

pub proof fn waits_for_replays(log: [Entry], reach: Int) {
  spec is_waiting = 10 * log.size < wait_after(log, reach).replay_end
  claim if is_in_replay(log, reach, false) { is_waiting }
  claim if is_waiting { is_in_replay(log, reach, true) }

  prove every from in 0..log.size {
    every to in from + 1..=log.size {
      if is_last_lull(log, from, to, false) {
        wait_after(log, reach).replay_end >= 10 * to + min(10 * (to - from), reach)
      }
    }
  } by {
    waits_long_enough(log, from, to, reach)
  }

  has_cause(log, reach)
}

proof fn is_cut_by_loss(log: [Entry], reach: Int) {
  claim wait_after(log, reach).is_cut == has_loss(log, log.size)

  if log.size > 0 { is_cut_by_loss(log[..log.size - 1], reach) }
}

proof fn measures_lull(log: [Entry], from: Int, reach: Int) {
  require 0 <= from <= log.size and not has_loss(log, log.size)
  require every block in from..log.size { is_lull(log[block].followed.step, false) }
  claim wait_after(log, reach).length >= 10 * (log.size - from)

  if from < log.size {
    is_cut_by_loss(log[..log.size - 1], reach)
    measures_lull(log[..log.size - 1], from, reach)
  }
}

proof fn waits_long_enough(log: [Entry], from: Int, to: Int, reach: Int) {
  require is_last_lull(log, from, to, false)
  claim wait_after(log, reach).replay_end >= 10 * to + min(10 * (to - from), reach)

  if to < log.size {
    waits_long_enough(log[..log.size - 1], from, to, reach)
  } else {
    measures_lull(log, from, reach)
    is_cut_by_loss(log, reach)
  }
}

// The first block of the lull that's going on, and the lull that the wait is for.
spec data Cause { start: Int, from: Int, to: Int }

spec fn cause_of(log: [Entry], reach: Int) -> Cause {
  last = log.last() else return Cause { start: 0, from: 0, to: 0 }
  before = log[..log.size - 1]
  cause = cause_of(before, reach)
  if not is_lull(last.followed.step, true) { return Cause { ..cause, start: log.size } }
  if wait_after(log, reach).replay_end == wait_after(before, reach).replay_end { return cause }
  Cause { start: cause.start, from: cause.start, to: log.size }
}

proof fn has_cause(log: [Entry], reach: Int) {
  spec wait = wait_after(log, reach)
  spec cause = cause_of(log, reach)
  claim 0 <= cause.start <= log.size and wait.length <= 10 * (log.size - cause.start)
  claim if wait.is_cut { wait.length == 0 }
  claim every block in cause.start..log.size { is_lull(log[block].followed.step, true) }
  claim wait.replay_end == 0
    or (is_last_lull(log, cause.from, cause.to, true)
      and wait.replay_end <= 10 * cause.to + min(10 * (cause.to - cause.from), reach))

  if log.size > 0 {
    spec before = log[..log.size - 1]
    has_cause(before, reach)
    is_cut_by_loss(log, reach)
  }
}
