// The receiver has had sound that matches no feed, so the delay may have been lost.
import /aircheck { Comparer, Interval, Settings }
import /sim/shortwave { part, recorded, with_hiss }
import /sim/studio { rate, samples_in, silence, speech, tone }
import ./listening { Program, bulletins, compare, drained, monitor, narrow, replaced, verdicts }

test "studio pauses aren't dead air after the receiver has lost more than the search reaches" {
  feed = bulletins(each(1..3), 30.0, 3.0, 300.0)
  intervals = monitor(part(feed, 0.0, 35.0) + part(feed, 47.0, 300.0), [feed])
  expect not verdicts(intervals).has(:silent)
}

test "studio pauses aren't dead air if the delay is never found" {
  feed = bulletins(each(1..3), 30.0, 3.0, 300.0)
  intervals = compare(with_hiss(part(feed, 14.0, 300.0), -45.0), [feed], Settings {})
  expect not verdicts(intervals).has(:silent)
}

// With seed 11, the start of the station once passed for a fade.
test "dead air after an unknown station is reported 20 s late" {
  seed = each(1, 2, 11)
  feed = speech(seed, 120.0)
  intervals = monitor(part(feed, 0.0, 30.0) + speech(seed + 1000, 30.0) + silence(60.0), [feed])
  expect not verdicts(intervals, 0.0, 80.4).has(:silent)
  expect verdicts(intervals, 82.4, 120.4) == [:silent]
}

test "dead air is reported at once if the program was heard after the unknown station" {
  seed = each(1..3)
  feed = speech(seed, 120.0)
  sent = part(feed, 0.0, 30.0) + speech(seed + 1000, 30.0) + part(feed, 60.0, 75.0) + silence(45.0)
  expect verdicts(monitor(sent, [feed]), 77.4, 120.4) == [:silent]
}

test "an unknown station after dead air puts off the next alarm" {
  seed = each(1..4)
  feed = speech(seed, 150.0)
  sent = part(feed, 0.0, 30.0) + silence(30.0) + speech(seed + 1000, 30.0) + silence(60.0)
  intervals = monitor(sent, [feed])
  expect verdicts(intervals, 32.4, 60.4) == [:silent]
  expect not verdicts(intervals, 62.4, 110.4).has(:silent)
  expect verdicts(intervals, 112.4, 150.0) == [:silent]
}

test "studio pauses aren't dead air once a delay that was lost in dead air is in doubt" {
  feed = bulletins(each(1..4), 30.0, 3.0, 300.0)
  intervals = monitor(part(feed, 0.0, 40.0) + silence(15.0) + part(feed, 67.0, 300.0), [feed])
  expect verdicts(intervals, 42.4, 55.4) == [:silent]
  expect not verdicts(intervals, 57.4).has(:silent)
}

test "a long steady tone doesn't put off the alarm" {
  feed = speech(each(1..3), 30.0) + tone(1000.0, 90.0)
  expect verdicts(monitor(part(feed, 0.0, 60.0) + silence(60.0), [feed]), 62.4, 120.4) == [:silent]
}

// These are in tenths of a second. A loss below 0 is a jump back.
type Pause = Int where 20 <= it <= 199
type Unmatched = Int where 105 <= it <= 200
type Loss = Int where -200 <= it <= 200

// Returns the sound without a breath at its end, which would add to a pause.
fn cut_short(sound: [F64]) -> List<F64> {
  copy sound[..(sound.find_last_where(sample => sample != 0.0) else 0)]
}

fn expect_pause_in_doubt_is_spared(
  seed: Int,
  program: Program,
  was_heard: Bool,
  loss: Loss,
  unmatched: Unmatched,
  pause: Pause,
) {
  // The receiver loses or repeats at least 4 s, which is more than the search reaches.
  jump = F64(loss) / 10.0 + if loss < 0 { -4.0 } else { 4.0 }
  (at, length) = (if was_heard { 25.0 } else { 0.0 }, F64(unmatched) / 10.0)
  opening = speech(seed, 25.0) + program.played(seed + 256, 50.0)
  feed = cut_short(part(opening, 0.0, 25.0 + max(jump, 0.0) + length + 0.7))
    + silence(F64(pause) / 10.0)
    + speech(seed + 512, 35.0)
  sent = part(feed, 0.0, at) + feed[samples_in(25.0 + jump)..]
  settings = Settings { ..narrow, delay_guess_ms: if was_heard { 0 } else { -25_000 } }
  intervals = compare(with_hiss(sent, -50.0), [feed], settings)

  // A match can outlast the jump by a few seconds, and leave under 10 s of sound unmatched.
  from = at + length + max(-jump, 0.0)
  is_in_doubt = not verdicts(intervals, from - 10.2, from + 0.7).has(:matching)
  expect not (is_in_doubt and verdicts(intervals).has(:silent))
}

// Held chords are mostly a steady tone, which casts no doubt.
test "no pause of under 20 s is dead air, however the delay was lost" (
  seed: u8,
  program: Program,
  was_heard: Bool,
  loss: Loss,
  unmatched: Unmatched,
  pause: Pause,
) {
  set_time_limit(120s)
  if program is :talk | :plucked | :applause {
    expect_pause_in_doubt_is_spared(seed, program, was_heard, loss, unmatched, pause)
  }
}

// What the receiver has for a while. That's an unknown station, apart from the program itself, or a
// glimpse of it. The feed is speech, unless it's a tone or is skipped.
type Scene = program | glimpse | station | over_tone | over_skip
type Seconds = Int where 4 <= it <= 13

// Returns the seconds that matched no feed since one last matched for 2 s, or anything was silent.
// `counts` says of each second whether it can count.
fn unmatched_seconds(intervals: [Interval], counts: [Bool]) -> F64 {
  var heard = 0, unmatched = 0
  for fifth in 0..5 * counts.size {
    found = verdicts(intervals, F64(fifth) / 5.0, F64(fifth + 1) / 5.0)
    is_heard = found == [:matching]
    heard = if is_heard { heard + 1 } else { 0 }
    if heard >= 10 or found == [:silent] { unmatched = 0 }
    if not is_heard and counts[fifth / 5] { unmatched += 1 }
  }

  F64(unmatched) / 5.0
}

test "dead air waits for 20 s if the delay is in doubt, and otherwise doesn't" (
  seed: u8,
  scenes: [(Scene, Seconds); 3],
) {
  set_time_limit(120s)
  var comparer = Comparer.new(rate, [rate], narrow)
  var sent = speech(seed, 8.0), counts = List.filled(8, true)
  comparer.push_feed(0, recorded(sent))

  // A last station keeps the other scenes out of the search's reach.
  for index, (scene, seconds) in scenes[..] + [(:station, 4)] {
    length = F64(seconds)
    program: Program = if scene is :over_tone { :steady_tone } else { :talk }
    feed = program.played(1000 + 256 * index + seed, length)
    if scene is :over_skip {
      comparer.skip_feed(0, u32(feed.size))
    } else {
      comparer.push_feed(0, recorded(feed))
    }

    station = speech(5000 + 256 * index + seed, length)
    sent += match scene {
      :program => feed
      :glimpse => replaced(station, 0.0, part(feed, 0.0, length / 4.0))
      else => station
    }

    counts.grow_by(seconds, scene is not :over_tone | :over_skip)
  }

  from = F64(counts.size)
  comparer.push_feed(0, recorded(speech(9000 + seed, 30.0)))
  comparer.push_received(recorded(with_hiss(sent + silence(30.0), -60.0)))
  comparer.finish()
  intervals = drained(edit comparer)

  // The station may end in a breath, and it takes a second or so to tell that a tone is steady.
  unmatched = unmatched_seconds(intervals, counts)
  settling = 1.4 * F64(scenes.count(((scene, _)) => scene is :over_tone))
  if unmatched >= 11.0 {
    expect not verdicts(intervals, 0.0, from + 19.0).has(:silent)
  }

  if unmatched + settling < 10.0 { expect verdicts(intervals, from, from + 2.0).has(:silent) }
  expect verdicts(intervals, from + 21.0, from + 29.0) == [:silent]
}

// In doubt, only a long outage outlasts the wait.
test "dead air that's reported ends a doubt, and dead air that's held back doesn't" (
  seed: u8,
  rounds: [(Seconds, Bool); 3],
) {
  set_time_limit(120s)
  var sent = speech(seed, 8.0), counts = List.filled(8, true), outages = List<(Int, Bool)>()
  for index, (station, is_long) in rounds {
    outage = if is_long { 23 } else { 4 }
    sent += speech(5000 + 256 * index + seed, F64(station)) + silence(F64(outage))
    counts.grow_by(station, true)
    outages.push((counts.size, is_long))
    counts.grow_by(outage, false)
  }

  intervals = compare(with_hiss(sent, -60.0), [speech(seed, F64(counts.size) + 4.0)])
  for (start, is_long) in outages {
    // The station may end in a breath, which is silent along with the outage.
    (from, unmatched) = (F64(start), unmatched_seconds(intervals, counts[..start - 1]) + 1.0)
    is_prompt = verdicts(intervals, from, from + 4.0).has(:silent)
    if unmatched >= 11.0 { expect not is_prompt }
    if unmatched < 10.0 { expect is_prompt }
    if is_long {
      expect verdicts(intervals, from + 21.0, from + 22.0) == [:silent]
    }
  }
}

type Station = Int where 150 <= it <= 220

test "no unknown station hides the dead air that follows it" (
  seed: u16,
  is_music: Bool,
  station: Station,
) {
  set_time_limit(120s)
  length = F64(station) / 10.0
  feed = speech(seed, 35.0 + length)
  program: Program = if is_music { :plucked } else { :talk }
  sent = part(feed, 0.0, 8.0) + program.played(100_000 + seed, length) + silence(27.0)
  intervals = compare(with_hiss(sent, -45.0), [feed])
  expect verdicts(intervals, 29.0 + length, 34.0 + length) == [:silent]
}
