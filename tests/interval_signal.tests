// The studio has short sounds between pauses, and lapses are joined.
import /aircheck { Settings }
import /sim/shortwave { Crash, crashes_every, part, with_crashes, with_hiss }
import /sim/studio { silence, speech }
import ./listening { Program, bulletins, compare, has_delay, late, narrow, replaced, verdicts }

const joining = Settings { longest_lapse_ms: 3000 }

fn interval_signal(seed: Int) -> List<F64> {
  speech(seed, 30.0) + bulletins(seed, 1.8, 12.0, 270.0)
}

test "an outage under an interval signal isn't joined into a match" {
  feed = interval_signal(each(1..3))
  dead = with_hiss(late(part(feed, 0.0, 50.0) + silence(250.0), 1.4), -55.0)
  crashes = crashes_every(30.0, 70.0, each(70.0, 300.0))
  intervals = compare(with_crashes(dead, crashes), [feed], joining)
  for index in 0..18 {
    middle = 59.9 + 13.8 * F64(index)
    expect not verdicts(intervals, middle, middle + 0.01).has(:matching)
  }
}

test "an interval signal that's on the air is one match, in spite of crashes" {
  feed = interval_signal(each(1..3))
  heard = with_crashes(with_hiss(late(feed, 1.4), -55.0), crashes_every(30.0, 70.0, 300.0))
  intervals = compare(heard, [feed], joining)
  expect intervals.size == 2 and verdicts(intervals, 1.9) == [:matching]
  expect has_delay(intervals, 1.9, 300.0, 1400)
}

// These are in tenths of a second.
type Length = Int where 8 <= it <= 45
type Pause = Int where 10 <= it <= 90
type Hiss = Int where -65 <= it <= -45

// A sound that may not be sent, and the pause before it, which may have a crash in its middle.
data Turn { pause: Pause, has_crash: Bool, program: Program, length: Length, is_sent: Bool }

test "joining never makes a match of a sound that's missing between two pauses" (
  seed: u8,
  turns: [Turn; 3],
  hiss: Hiss,
) {
  set_time_limit(120s)
  var feed = speech(seed, 8.0), at = 8.0
  var crashes = List<Crash>(), missing = List<(F64, F64)>()
  for index, turn in turns {
    (pause, length) = (F64(turn.pause) / 10.0, F64(turn.length) / 10.0)
    feed += silence(pause) + turn.program.played(256 * (index + 1) + seed, length)
    if turn.has_crash { crashes.push(Crash { at: at + pause / 2.0 }) }
    if not turn.is_sent { missing.push((at + pause, length)) }
    at += pause + length
  }

  feed += silence(3.0) + speech(2000 + seed, 6.0)
  var sent = copy feed
  for (from, length) in missing { sent = replaced(sent, from, silence(length)) }
  heard = with_crashes(with_hiss(sent, F64(hiss)), crashes)
  plain = compare(heard, [feed])
  joined = compare(heard, [feed], Settings { ..narrow, longest_lapse_ms: 5000 })
  for (from, length) in missing {
    // The edges of a sound may be taken for part of the pauses.
    expect not verdicts(plain, from, from + length).all(verdict => verdict is :matching)
    expect not verdicts(joined, from, from + length).all(verdict => verdict is :matching)
  }
}
