import /aircheck { Settings }
import /sim/shortwave { Fade, compressed, faded, faded_with_gain_control, louder, mixed, part }
import /sim/shortwave { replayed, with_echo, with_hiss }
import /sim/studio { chords, music, silence, speech }
import ./listening { Program, compare, has_delay, late, monitor, narrow, replaced, verdicts }

fn on_air(sound: [F64]) -> List<F64> { with_hiss(with_echo(compressed(late(sound, 1.0))), -34.0) }

test "the feed that's on the air in place of the expected one is named, with its delay" {
  feeds = [speech(1, 35.0), speech(2, 35.0), speech(3, 35.0)]
  sent = replaced(feeds[1], 10.0, part(feeds[2], 10.5, 22.5))
  intervals = compare(on_air(sent), feeds, Settings { ..narrow, expected_feed: 1 })
  expect verdicts(intervals, 1.6, 10.4) == [:matching]
  expect verdicts(intervals, 11.6, 22.4) == [:other_feed(2)]
  expect has_delay(intervals, 11.6, 22.4, 500)
  expect verdicts(intervals, 23.6) == [:matching]
}

test "a wrong program is found from the start, even if the expected feed is idle" {
  expected = each(speech(1, 12.0), music(1, 12.0), silence(12.0))
  other = each(speech(2, 12.0), music(2, 12.0))
  expect verdicts(compare(on_air(other), [expected, other]), 1.6) == [:other_feed(1)]
}

test "a feed that carries the same audio is no rival, even at another level or delay" {
  sound = music(1, 20.0)
  twin = each(sound, louder(sound, 10.0), late(sound, 0.51))
  expect verdicts(compare(on_air(sound), [sound, twin]), 1.6) == [:matching]
}

test "a feed with the same chords or applause is no rival, though it's half a frame apart" {
  sound = each(chords(4, 20.0), with_hiss(silence(20.0), -20.0, seed: 1))
  intervals = compare(with_hiss(late(sound, 1.0), -45.0), [late(sound, 0.01), sound])
  expect not verdicts(intervals).has(:other_feed(1))
}

test "a shared tune isn't a wrong program until the feeds part" {
  tune = music(1, 10.0)
  feeds = [tune + speech(1, 10.0), tune + speech(2, 10.0)]
  intervals = compare(on_air(feeds[1]), feeds)
  expect verdicts(intervals, 1.6, 10.4) == [:matching]
  expect verdicts(intervals, 11.6) == [:other_feed(1)]
}

test "two languages over the same music are told apart" {
  bed = louder(music(1, 20.0), each(-10.0, 6.0))
  feeds = [mixed(bed, speech(1, 20.0)), mixed(bed, speech(2, 20.0))]
  expect verdicts(compare(on_air(feeds[0]), feeds), 1.6) == [:matching]
  expect verdicts(compare(on_air(feeds[1]), feeds), 1.6) == [:other_feed(1)]
}

test "a station that wasn't supplied is never taken for a feed" {
  feeds = [speech(1, 60.0), speech(2, 60.0), music(3, 60.0)]
  stranger = each(speech(4, 60.0), music(4, 60.0))
  expect verdicts(compare(on_air(stranger), feeds)) == [:too_noisy]
}

test "a weaker station on the same channel isn't a wrong program" {
  feeds = [speech(1, 30.0), speech(2, 30.0)]
  received = on_air(mixed(feeds[0], louder(feeds[1], -10.0)))
  expect verdicts(compare(received, feeds), 1.6) == [:matching]
}

test "an expected feed that stops early, or drops a packet, doesn't lose to its twin" {
  sound = speech(1, 20.0)
  expected = each(part(sound, 0.0, 10.0), part(sound, 0.0, 10.0) + part(sound, 10.3, 20.0))
  expect not verdicts(compare(on_air(sound), [expected, sound])).has(:other_feed(1))
}

test "a few bars that happen to resemble another feed aren't a wrong program" {
  feeds = [1, 2].map(seed => part(music(seed, 440.0), 420.0, 440.0))
  stranger = with_hiss(part(music(9, 440.0), 420.0, 440.0), -45.0)
  expect verdicts(compare(stranger, feeds)) == [:too_noisy]
}

test "a wrong program that begins in a studio pause is reported at once" {
  feeds = [speech(1, 10.0) + silence(6.0) + speech(3, 9.0), speech(2, 25.0)]
  intervals = compare(on_air(part(feeds[0], 0.0, 11.0) + part(feeds[1], 11.0, 25.0)), feeds)
  expect verdicts(intervals, 1.6, 11.4) == [:matching]
  expect verdicts(intervals, 12.6) == [:other_feed(1)]
}

type Depth = Int where 0 <= it <= 50
type Hiss = Int where -60 <= it <= -30

// These are in tenths of a second.
type Sinking = Int where 1 <= it <= 60
type Jump = Int where 0 <= it <= 18

// The rivals are another language, other music, and a louder copy of the program that comes later.
test "the right program is never a wrong one, through any fade and a jump within it" (
  seed: u8,
  is_music: Bool,
  depth: Depth,
  sinking: Sinking,
  hiss: Hiss,
  jump: Jump,
  has_gain_control: Bool,
) {
  set_time_limit(120s)
  feed = if is_music { music(seed, 28.0) } else { speech(seed, 28.0) }
  sent = late(replayed(feed, 12.0, F64(jump) / 10.0), 1.0)
  fade = Fade { from: 7.0, to: 19.0, decibels: F64(depth), seconds: F64(sinking) / 10.0 }
  received = if has_gain_control {
    faded_with_gain_control(sent, fade, F64(hiss))
  } else {
    faded(sent, fade, F64(hiss))
  }

  feeds = [feed, speech(1000, 28.0), music(1000, 28.0), louder(late(feed, 0.51), 6.0)]
  intervals = compare(received, feeds)
  expect not verdicts(intervals).any(verdict => verdict is :other_feed(_))

  // A beat makes many delays look partly right, so in music a new one can take a few seconds more.
  is_found = has_delay(intervals, 20.0, 28.0, 1000 + 100 * jump)
    or (is_music and any second in 20..28 {
      has_delay(intervals, F64(second), F64(second + 1), 1000 + 100 * jump)
    })

  expect is_found
}

type Seconds = Int where 0 <= it <= 12
type Samples = Int where 0 <= it <= 8000
type Gain = Int where -10 <= it <= 6

// The rival's frames line up with the receiver's, which is the most that they can do for it.
test "the right program is never a wrong one, whatever the feeds share and however they line up" (
  seed: u8,
  program: Program,
  lead_in: Seconds,
  length: Seconds,
  offset: Samples,
  gain: Gain,
  is_processed: Bool,
) {
  set_time_limit(120s)
  common = program.played(seed, 2.0 + F64(length))
  expected = speech(1000 + Int(seed), F64(lead_in)) + common + speech(2000 + Int(seed), 6.0)
  rival = speech(3000 + Int(seed), F64(lead_in)) + common + speech(4000 + Int(seed), 6.0)
  received = if is_processed { on_air(expected) } else { with_hiss(late(expected, 1.0), -45.0) }
  feeds = [late(expected, F64(offset) / 8000.0), louder(rival, F64(gain))]
  expect not verdicts(compare(received, feeds)).has(:other_feed(1))
}

// Held chords beat so evenly that no delay may stand out, so they're left out as the wrong program.
test "a wrong program is named, whatever kind of sound the expected feed has" {
  expected = each(Program.all).played(1, 12.0)
  other = each(Program.talk, :plucked, :applause).played(2, 12.0)
  intervals = compare(with_hiss(late(other, 1.0), -45.0), [expected, other])
  expect verdicts(intervals, 2.0) == [:other_feed(1)]
}

// Seeds 44 and 198 once matched in the pause by chance, and 322 just after it.
test "a pause that both feeds share doesn't end a wrong program" {
  seed = each(1, 44, 198, 322)
  feeds = [(seed, 100_000 + seed), (200_000 + 2 * seed, 300_000 + 3 * seed)].map(
    ((before, after)) => speech(before, 40.0) + silence(4.0) + speech(after, 30.0)
  )
  intervals = monitor(part(feeds[0], 0.0, 20.0) + part(feeds[1], 20.0, 74.0), feeds)
  expect verdicts(intervals, 23.0).all(verdict => verdict is :other_feed(1) | :too_noisy)
}

// The last is dead air whose alarm is held back, since it follows an unknown station.
type Fault = wrong_language | dead_air | dead_air_in_doubt

// This is in tenths of a second.
type Pause = Int where 9 <= it <= 80

test "no pause turns dead air or a wrong program into a match, even if the fault ends in it" (
  seed: u16,
  fault: Fault,
  pause: Pause,
  is_mended: Bool,
) {
  set_time_limit(120s)
  end = 32.0 + F64(pause) / 10.0
  feeds = [0, 100_000].map(offset => {
    speech(offset + seed, 32.0) + silence(end - 32.0) + speech(200_000 + offset + seed, 8.0)
  })

  faulty = match fault {
    :wrong_language => part(feeds[1], 8.0, 32.0)
    :dead_air => silence(24.0)
    :dead_air_in_doubt => speech(400_000 + seed, 16.0) + silence(8.0)
  }

  rest = if is_mended {
    part(feeds[0], 32.0, end + 8.0)
  } else if fault is :wrong_language {
    part(feeds[1], 32.0, end + 8.0)
  } else {
    silence(end - 24.0)
  }

  intervals = compare(with_hiss(part(feeds[0], 0.0, 8.0) + faulty + rest, -45.0), feeds)
  expect not verdicts(intervals, 30.0, if is_mended { end } else { 99.0 }).has(:matching)
  if is_mended {
    expect verdicts(intervals, end + 1.0, end + 7.0) == [:matching]
  }
}
