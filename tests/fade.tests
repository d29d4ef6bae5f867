// A fade that meets a studio pause, in a receiver whose gain is fixed.
import random
import /aircheck { Settings }
import /core/frames { Track }
import /core/meter { Meter }
import /sim/shortwave { Fade, compressed, delayed, faded, louder, part, replayed, with_echo }
import /sim/shortwave { recorded, with_hiss, with_static }
import /sim/studio { chords, music, rate, samples_in, silence, speech, tone }
import ./listening { Program, compare, has_delay, late, paused_speech, replaced, verdicts }

test "a slow fade that begins in a pause is too noisy to judge" {
  feed = paused_speech(each(1..5), 3.0)
  fade = Fade { from: 21.4, to: 49.4, decibels: 45.0, seconds: 8.0 }
  intervals = compare(faded(delayed(feed, 1.4), fade, -50.0), [feed], Settings {})
  expect not verdicts(intervals).has(:silent)
  expect verdicts(intervals, 31.0, 40.0) == [:too_noisy]
  expect verdicts(intervals, 49.4) == [:matching] and has_delay(intervals, 49.4, 99.0, 1400)
}

// These are in tenths of a second.
type Pause = Int where 8 <= it <= 100
type Sinking = Int where 30 <= it <= 200
type Heard = Int where 12 <= it <= 60
type Hiss = Int where -60 <= it <= -42

// The fade takes `sinking` to reach the noise, and gets there `heard` after the pause has ended. So
// it may begin before the pause, in it or after it.
data PausedFade {
  seed: u8,
  pause: Pause,
  sinking: Sinking,
  heard: Heard,
  hiss: Hiss,
  is_processed: Bool,
}

fn PausedFade.feed(self) -> List<F64> { paused_speech(@seed, F64(@pause) / 10.0, 22.0) }

fn PausedFade.is_called_silent(self) -> Bool {
  feed = @feed()
  from = 21.0 + F64(@pause + @heard - @sinking) / 10.0

  // Speech is at about -20 dB, and the fade goes on for half as far again below the noise.
  fade = Fade { from, to: 99.0, decibels: 1.5 * F64(-20 - @hiss), seconds: 0.15 * F64(@sinking) }
  sent = if @is_processed { with_echo(compressed(feed)) } else { copy feed }
  verdicts(compare(faded(delayed(sent, 1.0), fade, F64(@hiss)), [feed])).has(:silent)
}

// Returns for how long the fade is heard sinking after the pause, not counting breaths.
fn PausedFade.seconds_heard(self) -> F64 {
  sinking_sound = part(@feed(), 20.0 + F64(@pause) / 10.0, 20.0 + F64(@pause + @heard) / 10.0)
  F64(sinking_sound.count(sample => sample != 0.0)) / F64(rate)
}

// README.md admits that one which is heard for 1.5 s or less may be. The next test says how often.
test "a fade that's heard sinking isn't dead air, wherever a pause falls in it" (fade: PausedFade) {
  set_time_limit(120s)
  expect not fade.is_called_silent() or fade.seconds_heard() <= 1.5
}

test "at most 1 in 100 of the fades that are heard for 1 s to 1.5 s after a pause is dead air" {
  set_time_limit(120s)
  var rng = random.new(1), count = 0, silent_count = 0
  while count < 200 {
    fade = PausedFade {
      seed: u8(rng.below(256)),
      pause: 8 + rng.below(93),
      sinking: 30 + rng.below(21),
      heard: 12 + rng.below(9),
      hiss: -60 + rng.below(19),
      is_processed: rng.chance(0.5),
    }

    if not 1.0 <= fade.seconds_heard() <= 1.5 { continue }
    count += 1
    silent_count += Int(fade.is_called_silent())
  }

  expect silent_count <= 2
}

test "the rule on fades holds for the inputs that once broke it" {
  (seed, pause, sinking, heard, hiss, is_processed) = each(
    (216, 71, 41, 13, -59, true),
    (252, 99, 120, 12, -56, false),
    (217, 72, 30, 20, -60, false),
    (121, 10, 30, 16, -53, true),
    (252, 22, 40, 18, -57, true),
    (216, 30, 30, 16, -59, true),
  )

  fade = PausedFade { seed: u8(seed), pause, sinking, heard, hiss, is_processed }
  expect not fade.is_called_silent() or fade.seconds_heard() < 1.0
}

test "a fade that comes back from a pause just above the noise isn't dead air" {
  feed = paused_speech(211, 5.0, 22.0)
  fade = Fade { from: 23.0, to: 99.0, decibels: 33.0, seconds: 6.3 }
  expect not verdicts(compare(faded(delayed(feed, 1.0), fade, -42.0), [feed])).has(:silent)
}

test "a fade isn't dead air in speech that pauses every few seconds" {
  feed = List.filled_by(5, seed => speech(seed, 6.0) + silence(1.2)).join([])
  fade = Fade { from: 10.0 + 0.3 * F64(each(0..24)), to: 99.0, decibels: 45.0, seconds: 4.0 }
  expect not verdicts(compare(faded(feed, fade, -50.0), [feed])).has(:silent)
}

test "a fade that begins in a pause isn't dead air under static, or after a replay of the pause" {
  feed = paused_speech(each(1..4), 3.0, 20.0)
  fade = Fade { from: 21.0, to: 99.0, decibels: 45.0, seconds: 8.0 }
  received = if each(true, false) {
    with_static(faded(feed, fade, -50.0))
  } else {
    faded(replayed(feed, 23.0, 1.0), fade, -50.0)
  }

  expect not verdicts(compare(received, [feed])).has(:silent)
}

test "a program that comes back weaker but steady can still be lost to dead air" {
  feed = paused_speech(each(1..4), 3.0, 20.0)
  sent = replaced(feed, 23.0, louder(part(feed, 23.0, 43.0), each(-6.0, -12.0)))
  received = with_hiss(replaced(sent, 26.0, silence(17.0)), -55.0)
  expect verdicts(compare(received, [feed]), 27.0, 42.0) == [:silent]
}

test "a studio that fades itself out before a pause doesn't hide dead air" {
  ending = faded(speech(each(1..4), 20.0), Fade { from: 16.0, to: 99.0, seconds: 4.0 }, -150.0)
  feed = ending + silence(2.0) + speech(9, 20.0)
  intervals = compare(with_hiss(ending + silence(22.0), -50.0), [feed])
  expect verdicts(intervals, 26.0, 41.0) == [:silent]
}

test "a note that's cut off by dead air isn't a fade" {
  feed = music(2195, 10.0) + silence(3.35) + music(102_195, 12.0)
  sent = replaced(with_echo(compressed(feed)), 7.04, silence(18.31))
  intervals = compare(with_hiss(delayed(sent, 1.0), -65.0, seed: 57_750), [feed])
  expect verdicts(intervals, 15.0, 25.0) == [:silent]
}

test "dead air is found again once a fade is over" {
  feed = paused_speech(1, 3.0, 35.0)
  sent = replaced(feed, 45.0, silence(each(3.0, 13.0)))
  fade = Fade { from: 20.0, to: 41.0, decibels: 45.0, seconds: 8.0 }
  expect verdicts(compare(faded(sent, fade, -50.0), [feed]), 46.0, 47.0) == [:silent]
}

test "a slow fade in a steady tone isn't dead air" {
  feed = speech(1, 10.0) + tone(1000.0, 40.0)
  fade = Fade { from: 15.0, to: 99.0, decibels: 15.0, seconds: 20.0 }
  expect not verdicts(compare(faded(feed, fade, -55.0), [feed])).has(:silent)
}

type SlowSeconds = Int where 5 <= it <= 40
type Depth = Int where 5 <= it <= 45

// Returns the mean level of the frames between two times, in the bands that are compared.
fn metered_db(sound: [F64], from: F64, to: F64) -> F64 {
  var meter = Meter.new(rate, -90), track = Track.new()
  meter.push(recorded(part(sound, from, to)), edit track)
  levels = List.filled_by(track.end(), index => track.at(index).level else panic("none is skipped"))
  F64(levels.sum()) / F64(levels.size)
}

fn expect_slow_fade_is_spared(
  seed: Int,
  program: Program,
  seconds: SlowSeconds,
  depth: Depth,
  hiss: Hiss,
) {
  feed = speech(seed, 8.0) + program.played(seed + 256, 14.0 + F64(seconds))
  fade = Fade { from: 14.0, to: 999.0, decibels: F64(depth), seconds: F64(seconds) }
  intervals = compare(faded(delayed(feed, 1.01), fade, F64(hiss)), [feed])
  alarm = intervals.first_where(interval => interval.verdict is :silent) else return

  // The alarm may only begin in a held chord that's softer than the one before it, by as much as
  // README.md's limits say.
  expect program is :organ
  chord = 2.0 * ((F64(alarm.start) / F64(rate) - 1.0) / 2.0).floor()
  softer_db = metered_db(feed, chord - 2.0, chord) - metered_db(feed, chord, chord + 1.0)
  expect softer_db >= if depth >= 6 * seconds { 2.5 } else { 6.0 }
}

test "the rule on slow fades holds for the soft chord that once broke it" {
  expect_slow_fade_is_spared(132, :organ, each(5..=8), each(29, 35, 44), each(-60, -52))
}

test "no slow fade is dead air, whatever kind of sound it's in" (
  seed: u8,
  program: Program,
  seconds: SlowSeconds,
  depth: Depth,
  hiss: Hiss,
) {
  set_time_limit(120s)
  expect_slow_fade_is_spared(seed, program, seconds, depth, hiss)
}

test "a fade of 6 to 8 dB a second in held chords isn't dead air" {
  (seed, depth, hiss) = each((3, 29.0, -44.0), (244, 40.0, -49.0))
  feed = speech(seed, 8.0) + chords(seed + 256, 19.0)
  fade = Fade { from: 14.0, to: 99.0, decibels: depth, seconds: 5.0 }
  expect not verdicts(compare(faded(delayed(feed, 1.01), fade, hiss), [feed])).has(:silent)
}

test "dead air is still found after a slow fade in a steady sound has stopped sinking" {
  feed = speech(1, 8.0) + each(Program.organ, :applause, :steady_tone).played(2, 42.0)
  fade = Fade { from: 14.0, to: 99.0, decibels: 10.0, seconds: 15.0 }
  intervals = compare(faded(replaced(feed, 36.0, silence(14.0)), fade, -65.0), [feed])
  expect verdicts(intervals, 37.0, 49.0) == [:silent]
}

test "the last weak match of a fast fade isn't taken for a lost tone" {
  seed = each(214, 306, 565)
  feed = speech(seed, 26.0)
  fade = Fade { from: 13.0 + F64(seed % 5), to: 99.0, decibels: 45.0, seconds: 2.25 }
  received = faded(with_echo(compressed(late(feed, 1.0))), fade, -50.0)
  expect not verdicts(compare(received, [feed])).has(:silent)
}
