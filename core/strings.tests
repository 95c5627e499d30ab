// Made-up guitar sounds for the tests. Pitches are MIDI numbers, and times are in milliseconds.

import math { tau }
import random

pub const rate = 22_050

pub fn samples_in(ms: Int) -> Int { ms * rate / 1000 }

pub fn silence(ms: Int) -> List<F32> { List.filled(samples_in(ms), F32(0)) }

pub fn hiss(ms: Int, rms: F64, seed: u64) -> List<F32> {
  var rng = random.new(seed), sound = List<F32>()
  for _ in 0..samples_in(ms) { sound.push(F32(rms * rng.normal())) }
  sound
}

// A sound whose pitch, and the amplitude of each harmonic from 1 to 6, are functions of time.
pub fn tone(ms: Int, pitch_at: fn(F64) -> F64, amplitude_at: fn(F64, Int) -> F64) -> List<F32> {
  var sound = List<F32>(), phase = 0.0
  for i in 0..samples_in(ms) {
    time = 1000.0 * F64(i) / F64(rate)
    phase += tau * 440.0 * ((pitch_at(time) - 69.0) / 12.0).exp2() / F64(rate)

    var sample = 0.0
    for harmonic in 1..=6 {
      sample += amplitude_at(time, harmonic) * (F64(harmonic) * phase).sin()
    }

    sound.push(F32(sample))
  }

  sound
}

// The harmonics of a picked string, whose higher ones fade sooner.
pub fn fading(time: F64, harmonic: Int) -> F64 {
  0.2 / F64(harmonic) * (-time * F64(harmonic) / 800.0).exp()
}

pub fn picked(note: F64, ms: Int) -> List<F32> { tone(ms, _ => note, fading) }

// A picked string that also fades by a factor of e each 10 ms, from `muted_at` on.
pub fn muted(note: F64, ms: Int, muted_at: F64) -> List<F32> {
  tone(
    ms,
    _ => note,
    (time, harmonic) => fading(time, harmonic) * (-max(time - muted_at, 0.0) / 10.0).exp(),
  )
}

// Adds `second` to the end of `first`, so that they finish together.
pub fn mixed(first: [F32], second: [F32]) -> List<F32> {
  var sound = copy first
  for at, sample in second { sound[first.size - second.size + at] += sample }
  sound
}
