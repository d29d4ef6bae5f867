// Proves that the crashes after an alarm never add up to a doubt.
part of rules

pub proof fn crashes_raise_no_doubt(log: [Entry]) {
  require every entry in log { 0 <= entry.timed.telling_count <= 10 }
  claim every alarm in 0..log.size {
    if has_only_crashes_since(log, alarm) { unmatched_frames(log) < 100 }
  } by {
    if has_only_crashes_since(log, alarm) { counts_one_crash(log, alarm) }
  }
}

// How many blocks have come since the alarm, or since a later long quiet.
spec fn crash_blocks(log: [Entry], alarm: Int) -> Int {
  require alarm >= 0
  claim 0 <= result <= max(0, log.size - 1 - alarm)
  claim every block in log.size - result..log.size { not log[block].is_long_quiet() }

  last = log.last() else return 0
  if log.size - 1 <= alarm or last.is_long_quiet() { return 0 }
  crash_blocks(log[..log.size - 1], alarm) + 1
}

proof fn counts_one_crash(log: [Entry], alarm: Int) {
  require every entry in log { 0 <= entry.timed.telling_count <= 10 }
  require has_only_crashes_since(log, alarm)
  claim follows_alarm(log) and crash_blocks(log, alarm) < 10
  claim unmatched_frames(log) <= 10 * crash_blocks(log, alarm)

  if alarm < log.size - 1 { counts_one_crash(log[..log.size - 1], alarm) }
}
