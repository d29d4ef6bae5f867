// A working transmitter raises no alarm at a change, wherever the studios pause.
import /aircheck { Settings }
import /sim/studio { silence }
import ./listening { verdicts }
import ./scheduled { Change, follow, has_alarm, studios }

test "a quiet that's the end of one feed's pause and the start of the next one's isn't dead air" {
  var day = studios(each(1..3), [1.4, 3.4], 80.0)
  (before, after) = each((30.0, 1.8), (30.0, 6.0), (0.6, 1.8))
  day[0].idle(64.0 - before, 64.0)
  day[1].idle(64.0, 64.0 + after)
  heard = day[0].heard(0.0, 64.0) + day[1].heard(64.0, 80.0)
  expect not has_alarm(follow(heard, day, [Change { at: 60.0, feed: 1 }]))
}

test "short dead air in a changeover is silent, if neither feed pauses" {
  (day, from) = (studios(each(1..3), [1.4, 3.4], 80.0), each(54.0, 58.0, 63.0))
  heard = day[0].heard(0.0, from) + silence(4.0) + day[1].heard(from + 4.0, 80.0)
  intervals = follow(heard, day, [Change { at: 60.0, feed: 1 }])
  expect verdicts(intervals, from + 1.0, from + 3.4) == [:silent]
}

// These are in tenths of a second.
type Delay = Int where 0 <= it <= 14
type Lateness = Int where -40 <= it <= 40
type Slot = Int where 2 <= it <= 150
type Length = Int where 0 <= it <= 250

type Feed = Int where 0 <= it <= 2

// The old feed pauses until the switch and for a while after it, and so does the new one.
data Switch { feed: Feed?, lateness: Lateness, slot: Slot, pauses: [(Length, Length); 2] }

fn seconds(tenths: Int) -> F64 { F64(tenths) / 10.0 }

test "no change causes an alarm, if the transmitter follows it within 4 s" (
  seed: u8,
  delays: [Delay; 3],
  switches: [Switch; 2],
) {
  set_time_limit(120s)
  var day = studios(seed, delays.map(delay => seconds(delay)), 60.0), changes = List<Change>()
  var slots: List<(Int?, F64)> = [(0, 0.0)], at = 15.0
  for switch in switches {
    (old_feed, start) = slots[slots.size - 1]
    (new_feed, made) =
      (switch.feed.map(feed => Int(feed)), max(start, at + seconds(switch.lateness)))
    for index, feed in [old_feed, new_feed] {
      (before, after) = switch.pauses[index]
      from = max(made - seconds(before), 0.0)
      if feed is some(paused) { day[paused].idle(from, made + seconds(after)) }
    }

    changes.push(Change { at, feed: new_feed })
    slots.push((new_feed, made))
    at += seconds(switch.slot)
  }

  var heard = List<F64>()
  for index, (feed, from) in slots {
    to = slots.get(index + 1)?.1 else 60.0
    heard += if feed is some(sent) { day[sent].heard(from, to) } else { silence(to - from) }
  }

  expect not has_alarm(follow(heard, day, changes, Settings { search_ms: 1500 }))
}
