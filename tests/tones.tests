// Fades and outages in a steady tone, which can't be matched. The receiver is 1.4 s late.
import /aircheck { Comparer, Interval, Settings }
import /sim/shortwave {
  Fade, crashes_every, faded, louder, mixed, part, recorded, with_crashes, with_hiss,
}
import /sim/studio { music, rate, samples_in, silence, speech, tone }
import ./listening { Program, compare, drained, late, narrow, replaced, verdicts }

// Compares with a change to feed 1 at a received time.
fn compare_changing(
  heard: [F64],
  feeds: [List<F64>],
  at: F64,
  settings: Settings = Settings {},
) -> List<Interval> {
  var comparer = Comparer.new(rate, [rate, rate], settings)
  comparer.expect_from(samples_in(at), 1)
  for index, feed in feeds { comparer.push_feed(index, recorded(feed)) }
  comparer.push_received(recorded(heard))
  comparer.finish()
  drained(edit comparer)
}

// Returns what's heard if the transmitter switches at 61.4 s, and is dead from the time `cut`.
fn switched(feeds: [List<F64>], cut: F64 = 300.0) -> List<F64> {
  sent = late(part(feeds[0], 0.0, 60.0) + part(feeds[1], 60.0, 300.0), 1.4)
  part(sent, 0.0, cut) + silence(300.0 - cut)
}

fn with_a_minute_of_tone(seed: Int) -> List<F64> {
  speech(seed, 30.0) + tone(1000.0, 60.0) + speech(seed + 256, 210.0)
}

test "dead air is reported after a tone has faded and recovered" {
  feed = with_a_minute_of_tone(each(1..4))
  sent = late(part(feed, 0.0, 85.0) + silence(215.0), 1.4)
  fade = Fade { from: 40.0, to: 52.0, decibels: 15.0, seconds: 5.0 }
  intervals = compare(faded(sent, fade, -45.0), [feed], Settings {})
  expect not verdicts(intervals, 0.0, 86.0).has(:silent) and verdicts(intervals, 88.0) == [:silent]
}

test "a fade that outlasts the tone isn't dead air" {
  feed = with_a_minute_of_tone(each(1..4))
  fade = Fade { from: 40.0, to: 200.0, decibels: 40.0, seconds: 13.0 }
  intervals = compare(faded(late(feed, 1.4), fade, -45.0), [feed], Settings {})
  expect not verdicts(intervals).has(:silent)
}

type Hertz = Int where 350 <= it <= 2500
type Strength = Int where -8 <= it <= 6
type Hiss = Int where -65 <= it <= -45

data Tone { hertz: Hertz, strength: Strength }

fn Tone.played(self, seconds: F64) -> List<F64> {
  louder(tone(F64(@hertz), seconds), F64(@strength))
}

type Start = Int where 5 <= it <= 18
type Depth = Int where 0 <= it <= 45
type Sinking = Int where 1 <= it <= 6
type Wait = Int where 2 <= it <= 8

// The tone is from 11.4 s to 46.4 s, so the fade may begin in the speech before it.
test "no fade that's over in a tone hides the outage after it" (
  seed: u8,
  line_up: Tone,
  hiss: Hiss,
  start: Start,
  depth: Depth,
  sinking: Sinking,
  wait: Wait,
) {
  set_time_limit(120s)
  feed = speech(seed, 10.0) + line_up.played(35.0) + speech(seed + 256, 15.0)
  fade = Fade { from: F64(start), to: F64(start + 14), decibels: F64(depth), seconds: F64(sinking) }
  cut = fade.to + F64(wait)
  sent = part(late(feed, 1.4), 0.0, cut) + silence(60.0 - cut)
  expect verdicts(compare(faded(sent, fade, F64(hiss)), [feed]), cut + 7.0, 55.0) == [:silent]
}

test "a crash, a burst of noise or another station doesn't end a fade in a tone" {
  feed = speech(each(1..3), 10.0) + tone(1000.0, 50.0)
  fade = Fade { from: 18.0, to: 999.0, decibels: each(15.0, 40.0), seconds: 12.0 }
  other = each(Program.talk, :applause).played(1000, 5.0)
  heard = mixed(faded(late(feed, 1.4), fade, -50.0), replaced(silence(60.0), 40.0, other))
  intervals = compare(with_crashes(heard, crashes_every(4.0, 20.0, 60.0)), [feed])
  expect not verdicts(intervals).has(:silent)
}

test "a slow fade isn't dead air in a tone that's softer than the speech before it" {
  feed = speech(each(1..3), 10.0) + louder(tone(1000.0, 50.0), each(-4.0, -8.0, -12.0))
  fade = Fade { from: 25.0, to: 999.0, seconds: 15.0 }
  expect not verdicts(compare(faded(late(feed, 1.4), fade, -45.0), [feed])).has(:silent)
}

// The end of the speech leaves a pattern in the hiss that's much like the one in the feed.
test "dead air that begins just as the music gets soft isn't that music in a fade" {
  seed = each(0..8)
  feed = speech(seed, 20.0) + louder(music(seed, 15.0), -18.0) + speech(seed + 1, 20.0)
  heard = with_hiss(late(part(feed, 0.0, 20.0) + silence(35.0), 1.4), -55.0, seed)
  expect verdicts(compare(heard, [feed]), 38.0, 50.0) == [:silent]
}

fn speech_and_soft_tone(seed: Int) -> List<List<F64>> {
  [speech(seed, 300.0), louder(tone(1000.0, 140.0), -8.0) + speech(seed + 256, 160.0)]
}

test "dead air is reported after a change to a feed that's in a soft tone" {
  feeds = speech_and_soft_tone(each(1..6))
  intervals = compare_changing(with_hiss(switched(feeds, cut: 121.4), -45.0), feeds, 61.4)
  expect not verdicts(intervals, 0.0, 121.0).has(:silent)
  expect verdicts(intervals, 145.0) == [:silent]
}

test "a soft tone that's on the air after a change isn't dead air" {
  feeds = speech_and_soft_tone(each(1..4))
  intervals = compare_changing(with_hiss(switched(feeds), -45.0), feeds, 61.4)
  expect not verdicts(intervals).has(:silent)
}

const slow_fade = Fade { from: 100.0, to: 160.0, seconds: 15.0 }

fn finished_speech_and_tone(seed: Int) -> List<List<F64>> {
  [speech(seed, 60.0) + silence(240.0), tone(1000.0, 180.0) + speech(seed + 256, 120.0)]
}

test "a slow fade isn't dead air in a tone that follows a change" {
  feeds = finished_speech_and_tone(each(1..4))
  intervals = compare_changing(faded(switched(feeds), slow_fade, -50.0), feeds, 61.4)
  expect not verdicts(intervals).has(:silent)
}

test "a slow fade isn't dead air in a tone that follows an outage" {
  feeds = finished_speech_and_tone(each(1..4))
  feed = part(feeds[0], 0.0, 60.0) + part(feeds[1], 60.0, 300.0)
  sent = replaced(late(feed, 1.4), 51.4, silence(20.0))
  intervals = compare(faded(sent, slow_fade, -50.0), [feed], Settings {})
  expect verdicts(intervals, 53.0, 71.0) == [:silent] and not verdicts(intervals, 73.0).has(:silent)
}

test "dead air is still reported in a tone that follows a change" {
  feeds = finished_speech_and_tone(each(1..4))
  intervals = compare_changing(with_hiss(switched(feeds, cut: 101.4), -50.0), feeds, 61.4)
  expect verdicts(intervals, 123.0) == [:silent]
}

// What the receiver has in the 15 s before the tone.
type Lead = own_speech | old_feed | finished_feed | outage | nothing

// Returns the intervals for a tone that's heard from 16.4 s to 61.4 s, and then speech. From 30 s
// the signal sinks into the hiss over some seconds, or else the transmitter is dead from 40 s.
fn follow_tone(seed: Int, lead: Lead, line_up: Tone, hiss: Int, sinking: Int?) -> List<Interval> {
  talk = speech(seed, 80.0)
  opening = if lead is :nothing { silence(15.0) } else { part(talk, 0.0, 15.0) }
  program = opening + line_up.played(45.0) + speech(seed + 256, 20.0)
  var sent = late(program, 1.4)
  if lead is :outage { sent = replaced(sent, 10.0, silence(10.0)) }
  heard = if sinking is some(seconds) {
    faded(sent, Fade { from: 30.0, to: 999.0, decibels: 55.0, seconds: F64(seconds) }, F64(hiss))
  } else {
    with_hiss(replaced(sent, 40.0, silence(40.0)), F64(hiss))
  }

  if lead is not :old_feed | :finished_feed { return compare(heard, [program]) }
  old_feed = if lead is :old_feed { talk } else { opening + silence(65.0) }
  compare_changing(heard, [old_feed, replaced(program, 0.0, silence(15.0))], 16.4, narrow)
}

// An outage is hardest to tell from a fade where the tone is least above the noise.
type LoudHiss = Int where -46 <= it <= -43

test "an outage in a tone is reported, whatever came before the tone" (
  seed: u8,
  lead: Lead,
  line_up: Tone,
  hiss: LoudHiss,
) {
  set_time_limit(120s)
  intervals = follow_tone(seed, lead, line_up, hiss, sinking: none)
  expect not verdicts(intervals, 21.0, 39.4).has(:silent)
  expect verdicts(intervals, 63.0, 75.0) == [:silent]
}

type SlowSinking = Int where 10 <= it <= 30

test "no slow fade in a tone is dead air, whatever came before the tone" (
  seed: u8,
  lead: Lead,
  line_up: Tone,
  hiss: Hiss,
  sinking: SlowSinking,
) {
  set_time_limit(120s)
  expect not verdicts(follow_tone(seed, lead, line_up, hiss, sinking), 21.0).has(:silent)
}
