// Makes up studio audio for the tests and the demo. Sound here is a list of samples from -1 to 1.
import math { pi, tau }
import random

pub const rate = 8000

pub fn samples_in(seconds: F64) -> Int {
  (seconds * F64(rate)).round().to_int() else panic("the time is finite")
}

pub fn silence(seconds: F64) -> List<F64> { List.filled(samples_in(seconds), 0.0) }

pub fn tone(hertz: F64, seconds: F64) -> List<F64> {
  List.filled_by(samples_in(seconds), at => 0.1 * (tau * hertz * F64(at) / F64(rate)).sin())
}

// Babble with the rhythm of speech: syllables, gaps between words, and breaths of up to 0.6 s. Each
// seed gives another speaker and other words.
pub fn speech(seed: Int, seconds: F64) -> List<F64> {
  var rng = random.new(seed), sound = List<F64>()
  pitch = between(edit rng, 90.0, 220.0)
  while sound.size < samples_in(seconds) {
    for _ in 0..rng.between(4, 16) {
      if rng.chance(0.5) { sound.append(consonant(edit rng)) }
      sound.append(vowel(edit rng, pitch))
      if rng.chance(0.3) { sound.append(silence(between(edit rng, 0.02, 0.12))) }
    }

    sound.append(silence(between(edit rng, 0.2, 0.5)))
  }

  sound.truncate(samples_in(seconds))
  sound
}

// Plucked notes on a strict beat, which makes many delays look partly right.
pub fn music(seed: Int, seconds: F64) -> List<F64> {
  var rng = random.new(seed), sound = silence(seconds)
  beat = samples_in(0.25)
  for start in 0..sound.size by beat {
    turn = tau * 220.0 * (F64(rng.below(30)) / 12.0).exp2() / F64(rate)
    var strength = between(edit rng, 0.06, 0.24)
    for at in start..min(start + 2 * beat, sound.size) {
      phase = turn * F64(at - start)
      sound[at] += strength * phase.sin() * (1.0 + phase.cos())
      strength *= 0.9992
    }
  }

  sound
}

// An organ that holds each chord for `length` seconds. Its loudness changes mostly as the notes
// beat against each other, which is often faster than a frame.
pub fn chords(seed: Int, seconds: F64, length: F64 = 2.0) -> List<F64> {
  var rng = random.new(seed), sound = silence(seconds)
  for start in 0..sound.size by samples_in(length) {
    for _ in 0..6 {
      turn = tau * 220.0 * (F64(rng.below(30)) / 12.0).exp2() / F64(rate)
      for at in start..min(start + samples_in(length), sound.size) {
        phase = turn * F64(at)
        sound[at] += 0.05 * phase.sin() * (1.0 + phase.cos())
      }
    }
  }

  sound
}

// Returns the power of a sound in dB, where 0 is a square wave at full scale.
pub fn level(sound: [F64]) -> F64 { 10.0 * (sound.sum(x => x * x) / F64(sound.size)).log10() }

fn between(edit rng: random.Rng, low: F64, high: F64) -> F64 { low + (high - low) * rng.float() }

fn vowel(edit rng: random.Rng, pitch: F64) -> List<F64> {
  size = samples_in(between(edit rng, 0.08, 0.28))
  period = samples_in(1.0 / (pitch * between(edit rng, 0.85, 1.2)))
  var sound = List.filled_by(size, at => if at % period == 0 { 1.0 } else { 0.0 })
  resonate(edit sound, between(edit rng, 300.0, 800.0), 90.0)
  resonate(edit sound, between(edit rng, 900.0, 2200.0), 120.0)
  resonate(edit sound, between(edit rng, 2300.0, 3000.0), 170.0)
  shaped(sound, between(edit rng, -26.0, -14.0))
}

fn consonant(edit rng: random.Rng) -> List<F64> {
  size = samples_in(between(edit rng, 0.03, 0.11))
  var sound = List.filled_by(size, _ => rng.float() - 0.5)
  resonate(edit sound, between(edit rng, 1500.0, 3500.0), 800.0)
  shaped(sound, between(edit rng, -40.0, -27.0))
}

fn resonate(edit sound: [F64], hertz: F64, width: F64) {
  decay = (-pi * width / F64(rate)).exp()
  feedback = 2.0 * decay * (tau * hertz / F64(rate)).cos()
  var last = 0.0, before_last = 0.0
  for edit sample in sound {
    sample += feedback * last - decay * decay * before_last
    (before_last, last) = (last, sample)
  }
}

// Brings a sound to about `decibels`, with a soft start and end.
fn shaped(take sound: List<F64>, decibels: F64) -> List<F64> {
  gain = F64(10).pow((decibels - level(sound)) / 20.0)
  size = F64(sound.size)
  for at in 0..sound.size {
    part = F64(at) / size
    sound[at] *= gain * min(1.0, min(5.0 * part, 3.0 * (1.0 - part)))
  }

  sound
}
