// What a transmitter, the ionosphere and a receiver do to the sound, for the tests and the demo.
import math { tau }
import random
import ./studio { rate, samples_in, silence }

pub fn delayed(sound: [F64], seconds: F64) -> List<F64> { silence(seconds) + sound }

// The sound as it's sampled by a clock that runs fast by `error`, such as 0.001.
pub fn stretched(sound: [F64], error: F64) -> List<F64> {
  size = samples_in(F64(sound.size) / F64(rate) * (1.0 + error))
  List.filled_by(size, at => sound[at * sound.size / size])
}

pub fn part(sound: [F64], from: F64, to: F64) -> List<F64> {
  copy sound[samples_in(from)..samples_in(to)]
}

// The network plays the sound up to the time `at`, and then goes on from `seconds` before that.
pub fn replayed(sound: [F64], at: F64, seconds: F64) -> List<F64> {
  sound[..samples_in(at)] + sound[samples_in(at - seconds)..]
}

pub fn louder(sound: [F64], decibels: F64) -> List<F64> {
  gain = amplitude(decibels)
  sound.map(sample => sample * gain)
}

pub fn mixed(first: [F64], second: [F64]) -> List<F64> {
  require first.size == second.size

  List.filled_by(first.size, at => first[at] + second[at])
}

// Adds white noise. Speech is at about -22 dB.
pub fn with_hiss(sound: [F64], decibels: F64, seed: Int = 0) -> List<F64> {
  var rng = random.new(seed)
  width = amplitude(decibels) * F64(12).sqrt()
  sound.map(sample => sample + width * (rng.float() - 0.5))
}

// Adds a loud crash of static, 20 ms long, every 0.7 s.
pub fn with_static(take sound: List<F64>) -> List<F64> {
  var rng = random.new(0)
  for at in 0..sound.size {
    if at % samples_in(0.7) < samples_in(0.02) { sound[at] += rng.float() - 0.5 }
  }

  sound
}

// A longer crash of static, which is white noise from the time `at`.
pub data Crash { at: F64, seconds: F64 = 0.4, decibels: F64 = -20.0 }

// Returns a crash for every `period` seconds between two times.
pub fn crashes_every(period: F64, from: F64, to: F64) -> List<Crash> {
  count = samples_in(to - from).ceil_div(samples_in(period))
  List.filled_by(count, index => Crash { at: from + period * F64(index) })
}

pub fn with_crashes(take sound: List<F64>, crashes: [Crash]) -> List<F64> {
  for index, crash in crashes {
    start = samples_in(crash.at)
    noise = with_hiss(silence(crash.seconds), crash.decibels, seed: index + 1)
    for at in start..min(start + noise.size, sound.size) { sound[at] += noise[at - start] }
  }

  sound
}

// Adds a second path that's 1 ms longer and drifts in phase, so notches move through the sound.
pub fn with_echo(sound: [F64]) -> List<F64> {
  lag = samples_in(0.001)
  List.filled_by(sound.size, at => {
    echo = if at < lag { 0.0 } else { sound[at - lag] }
    sound[at] + 0.8 * (tau * 0.2 * F64(at) / F64(rate)).cos() * echo
  })
}

// The transmitter's audio processor, which halves the swings in loudness.
pub fn compressed(sound: [F64]) -> List<F64> {
  var peak = 0.0
  sound.map(sample => {
    peak = max(sample.abs(), peak * 0.9997)
    sample * (0.3 / max(peak, 0.03)).sqrt()
  })
}

// A fade sinks by `decibels` in the `seconds` after `from`, and comes back as fast before `to`.
pub data Fade { from: F64, to: F64, decibels: F64 = 40.0, seconds: F64 = 3.0 }

fn Fade.gain(self, at: Int) -> F64 {
  time = F64(at) / F64(rate)
  depth = min(time - @from, @to - time) / @seconds
  if depth <= 0.0 { 1.0 } else { amplitude(-@decibels * min(depth, 1.0)) }
}

// A fade in a receiver whose gain is fixed, so the program sinks into a steady hiss.
pub fn faded(sound: [F64], fade: Fade, hiss: F64) -> List<F64> {
  with_hiss(List.filled_by(sound.size, at => sound[at] * fade.gain(at)), hiss)
}

// A fade in a receiver with automatic gain control, so the hiss rises to the program's level.
pub fn faded_with_gain_control(sound: [F64], fade: Fade, hiss: F64) -> List<F64> {
  weak = faded(sound, fade, hiss)
  least = amplitude(hiss + 22.0)
  List.filled_by(weak.size, at => weak[at] / max(fade.gain(at), least))
}

// Returns 16-bit samples at `sample_rate`, clipped as a converter would.
pub fn recorded(sound: [F64], sample_rate: Int = rate) -> List<i16> {
  List.filled_by(sound.size * sample_rate / rate, index => {
    at = index * rate / sample_rate
    between = F64(index * rate % sample_rate) / F64(sample_rate)
    sample = sound[at] + between * (sound[min(at + 1, sound.size - 1)] - sound[at])
    i16((sample * 32768.0).round().to_int_clamped(-32768, 32767))
  })
}

fn amplitude(decibels: F64) -> F64 { F64(10).pow(decibels / 20.0) }
