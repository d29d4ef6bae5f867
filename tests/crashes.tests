// Crashes of static that are long enough to count as sound, and break up dead air.
import random
import /aircheck { Interval, Settings }
import /sim/shortwave { Crash, crashes_every, delayed, part, with_crashes, with_hiss }
import /sim/studio { rate, samples_in, silence, speech }
import ./listening { bulletins, compare, narrow, replaced, verdicts }

// Compares with the standard settings, in a receiver that's 1.4 s late.
fn monitor_through(crashes: [Crash], sent: [F64], feed: List<F64>) -> List<Interval> {
  compare(with_crashes(with_hiss(delayed(sent, 1.4), -45.0), crashes), [feed], Settings {})
}

// Expects so many `seconds` of each whole minute between two times to be silent.
fn expect_silent_each_minute(intervals: [Interval], seconds: F64, from: F64, to: F64) {
  minute = samples_in(60.0)
  for start in samples_in(from)..=samples_in(to) - minute by minute {
    silent_count = intervals
      .filter(interval => interval.verdict is :silent)
      .sum(interval => max(0, min(interval.end, start + minute) - max(interval.start, start)))
    expect F64(silent_count) / F64(rate) >= seconds
  }
}

test "dead air is silent to the end between regular crashes, which are too noisy to judge" {
  set_time_limit(120s)
  seed = each(1..3)
  (feed, crashes) = (speech(seed, 600.0), crashes_every(5.0, 0.1 * F64(seed), 600.0))
  intervals = monitor_through(crashes, part(feed, 0.0, 60.0) + silence(540.0), feed)
  expect_silent_each_minute(intervals, 45.0, 61.0, 601.0)
  for crash in crashes.filter(crash => crash.at > 65.0) {
    expect verdicts(intervals, crash.at + 0.1, crash.at + 0.3) == [:too_noisy]
  }
}

test "dead air is silent to the end between random crashes" {
  set_time_limit(120s)
  seed = each(1..3)
  var rng = random.new(seed)
  crashes = List.filled_by(180, _ => Crash {
    at: 900.0 * rng.float(),
    seconds: 0.05 + 0.45 * rng.float(),
    decibels: -35.0 + 20.0 * rng.float(),
  })

  feed = speech(seed, 900.0)
  intervals = monitor_through(crashes, part(feed, 0.0, 60.0) + silence(840.0), feed)
  expect_silent_each_minute(intervals, 40.0, 61.0, 901.0)
}

test "crashes don't stop an alarm that an unknown station had put off" {
  set_time_limit(120s)
  seed = each(1..4)
  feed = speech(seed, 300.0)
  sent = part(feed, 0.0, 30.0) + speech(seed + 1000, 30.0) + silence(240.0)
  intervals = monitor_through(crashes_every(5.0, 100.0, 300.0), sent, feed)
  expect not verdicts(intervals, 0.0, 80.4).has(:silent)
  expect_silent_each_minute(intervals, 45.0, 100.0, 300.0)
}

test "crashes don't make dead air of the studio's pauses while the delay is lost" {
  set_time_limit(120s)
  feed = bulletins(each(1..4), 30.0, 5.0, 300.0)
  sent = part(feed, 0.0, 37.0) + part(feed, 49.0, 300.0)
  expect not verdicts(monitor_through(crashes_every(5.0, 0.0, 300.0), sent, feed)).has(:silent)
}

// Between the crashes, there's only room for quiets that fit in a pause at some delay.
test "the alarm comes back after crashes among the studio's pauses" {
  set_time_limit(120s)
  (seed, talk) = (each(1..3), each(0.0, 15.0))
  feed = speech(seed, 40.0) + bulletins(seed + 256, talk, 5.0, 140.0) + speech(seed + 512, 80.0)
  sent = part(feed, 0.0, 15.0) + silence(245.0)
  intervals = monitor_through(crashes_every(5.0, 0.0, 260.0), sent, feed)
  expect verdicts(intervals, 16.4, 20.0).has(:silent)
  expect_silent_each_minute(intervals, 45.0, 195.0, 255.0)
}

// Each of these quiets begins and ends in the middle of a block, so it measures 1.8 s.
test "the alarm comes back after crashes that are just 2 s apart" {
  feed = speech(each(1..3), 150.0)
  crashes = crashes_every(2.4, 25.1, 80.0) + crashes_every(5.0, 85.0, 150.0)
  intervals = monitor_through(crashes, part(feed, 0.0, 15.0) + silence(135.0), feed)
  expect verdicts(intervals, 17.4, 25.0) == [:silent]
  expect_silent_each_minute(intervals, 45.0, 85.0, 145.0)
}

// Returns whether dead air is reported at once after 60 s of crashes, in which the studio is idle.
// Before them, the receiver is dead for the 6 s from `outage`, if there is one.
fn is_prompt_after_crashes(seed: Int, outage: F64?, length: F64, quiet: F64) -> Bool {
  feed = speech(seed, 30.0) + silence(60.0) + speech(seed + 256, 20.0)
  var sent = part(feed, 0.0, 30.0) + silence(76.0)
  if outage is some(from) { sent = replaced(sent, from, silence(6.0)) }
  crashes =
    crashes_every(length + quiet, 33.0, 90.0).map(crash => Crash { ..crash, seconds: length })
  intervals = compare(with_crashes(with_hiss(sent, -45.0), crashes), [feed])
  verdicts(intervals, 95.0, 105.0).has(:silent)
}

test "noise still raises a doubt if it's no mere crash, or if there's no alarm to keep" {
  seed = each(1..3)
  expect is_prompt_after_crashes(seed, outage: 24.0, length: 1.5, quiet: 2.0)
  expect not is_prompt_after_crashes(seed, outage: 24.0, length: 2.0, quiet: 2.0)
  expect not is_prompt_after_crashes(seed, outage: 24.0, length: 1.5, quiet: 1.5)
  expect not is_prompt_after_crashes(seed, outage: each(none, 10.0), length: 1.5, quiet: 2.0)
}

// The program is still in the 6 s behind each of these crashes, which by chance is a little like
// it.
test "a crash soon after the alarm isn't taken for the program, fading" {
  (seed, at) = each((71, 15.0), (269, 15.0), (295, 14.5))
  feed = speech(seed, 30.0)
  intervals =
    monitor_through([Crash { at, decibels: -32.0 }], part(feed, 0.0, 10.0) + silence(20.0), feed)
  expect verdicts(intervals, 12.4, at) == [:silent]
  expect not verdicts(intervals, at).has(:matching)
  expect verdicts(intervals, at + 0.6, 30.0) == [:silent]
}

// These are in hundredths of a second.
type Length = Int where 5 <= it <= 150
type Quiet = Int where 200 <= it <= 300

type Decibels = Int where -35 <= it <= -10

// Each crash comes after a quiet. There are enough for most storms to have over 10 s of sound.
type Storm = [(Quiet, Length, Decibels); 14]

// Returns the storm's crashes, with `spare` seconds added to each quiet.
fn crashes_of(storm: Storm, from: F64, spare: F64 = 0.0) -> List<Crash> {
  var crashes = List<Crash>(), end = from
  for (quiet, length, decibels) in storm {
    (at, seconds) = (end + F64(quiet) / 100.0 + spare, F64(length) / 100.0)
    crashes.push(Crash { at, seconds, decibels: F64(decibels) })
    end = at + seconds
  }

  crashes
}

// A quiet of 2.2 s has 2 s of whole blocks in it.
test "every quiet between the crashes of a storm is dead air" (seed: u8, storm: Storm) {
  set_time_limit(120s)
  crashes = crashes_of(storm, 12.0, spare: 0.2)
  end = crashes[crashes.size - 1].at + 2.0
  feed = speech(seed, end + 3.0)
  sent = part(feed, 0.0, 8.0) + silence(end - 8.0)
  intervals = compare(with_crashes(with_hiss(sent, -45.0), crashes), [feed])
  for crash in crashes {
    expect verdicts(intervals, crash.at - 2.0, crash.at).has(:silent)
  }
}

// These are in seconds. With no talk, the studio is idle.
type Talk = Int where 0 <= it <= 8
type Pause = Int where 1 <= it <= 8

// In doubt, the quiet after the storm would be held back.
test "no storm puts off the alarm that was raised before it, whatever the studio does" (
  seed: u8,
  storm: Storm,
  talk: Talk,
  pause: Pause,
) {
  set_time_limit(120s)
  crashes = crashes_of(storm, 12.0)
  end = crashes[crashes.size - 1].at + 2.0
  feed = speech(seed, 15.0)
    + bulletins(256 + seed, F64(talk), F64(pause), end - 15.0)
    + speech(512 + seed, 13.0)
  sent = part(feed, 0.0, 8.0) + silence(end + 2.0)
  intervals = compare(with_crashes(with_hiss(sent, -45.0), crashes), [feed])
  expect verdicts(intervals, 8.0, 12.0).has(:silent)
  expect verdicts(intervals, end + 7.0, end + 9.0) == [:silent]
}

// The feed is still in view behind a crash that comes this soon.
type Soon = Int where 240 <= it <= 400

test "no crash ends an alarm that has just been raised" (
  seed: u16,
  is_expected: Bool,
  soon: Soon,
  length: Length,
  decibels: Decibels,
) {
  set_time_limit(120s)
  crash = Crash {
    at: 8.0 + F64(soon) / 100.0,
    seconds: F64(length) / 100.0,
    decibels: F64(decibels),
  }

  settings = Settings { ..narrow, expected_feed: if is_expected { 0 } else { 1 } }
  for speaker in 4 * Int(seed)..4 * Int(seed) + 4 {
    feeds = [speech(speaker, 20.0), speech(-1, 20.0)]
    received = with_crashes(with_hiss(part(feeds[0], 0.0, 8.0) + silence(9.0), -45.0), [crash])
    found = verdicts(compare(received, feeds, settings), 9.4)
    expect found == [:silent, :too_noisy, :silent] or found == [:silent]
  }
}
