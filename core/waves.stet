// Cancels one string's wave in the sound, and measures another in what's left.
//
// Subtracting the sound of one period ago cancels a string. Any other string is still there, with
// its harmonics at different strengths, and it still repeats at its own period.

import math { tau }
import ./sound { Lag, capacity, max_lag }

// A wave that repeats after `period` samples, and is multiplied by `gain` each time.
pub data Wave { period: F64, gain: F64 = 1.0 }

// How well a wave fits what's left of the sound, once another has been canceled.
pub data Fit {
  wave: Wave,
  // On the same scale as a candidate's.
  mismatch: F32 = 1.0,
  // The energy that's left, as a share of the sound's. Canceling can boost it as much as 4 times.
  share: F32 = 0.0,
  // The wave's RMS level before the canceling. It errs low.
  level: F64 = 0.0,
}

// Room to work in, which is too much to put on an audio thread's stack.
pub type Fitter {
  rest: [F32; capacity] = [0.0; capacity],
  earlier: [F32; max_lag + 2] = [0.0; max_lag + 2],
}

pub fn Fitter.new() -> Fitter { Fitter {} }

// Cancels `beside`, and corrects the period and gain of `wave` to fit the latest `stretch` of
// what's left. Returns none if that's nothing like `wave`, or the sound doesn't go back far enough.
pub fn Fitter.refit(edit self, sound: [F32], wave: Wave, beside: Wave, stretch: Lag) -> Fit? {
  // A delay between two samples, and the slope there, take a few more samples around them.
  size = stretch + (try wave.period.to_int(1, max_lag)) + 4
  if size > min(sound.size, capacity) { return none }

  edit rest = @rest[..size]
  edit earlier = @earlier[..stretch + 2]
  if not cancel(sound, beside, edit rest) or not delay(rest, wave.period - 1.0, edit earlier) {
    return none
  }

  // By least squares, the latest stretch is `gain` times the one before, plus `shift` times its
  // slope.
  sums = sums_of(rest[size - stretch..], earlier)
  determinant = sums.older * sums.slope - sums.older_slope * sums.older_slope
  gain = (sums.newer_older * sums.slope - sums.newer_slope * sums.older_slope) / determinant
  shift = (sums.newer_slope * sums.older - sums.newer_older * sums.older_slope) / determinant
  if not gain > 0.0 { return none }

  whole = sound[sound.size - size..]
  Fit {
    wave: Wave { period: wave.period + F64(shift / gain), gain: F64(gain) },
    mismatch: 0.5 * (1.0 - (gain * sums.newer_older + shift * sums.newer_slope) / sums.newer),
    share: math.dot(rest, rest) / math.dot(whole, whole),
    level: (F64(sums.newer) / F64(stretch) / boost(wave, beside)).sqrt(),
  }
}

// Fills `rest` as `cancel` does, but cancels `wave` from that again.
pub fn Fitter.cancel_twice(edit self, sound: [F32], wave: Wave, edit rest: [F32]) -> Bool {
  size = rest.size + wave.period.to_int_clamped(1, max_lag) + 3
  if size > capacity { return false }

  edit once = @rest[..size]
  cancel(sound, wave, edit once) and cancel(once, wave, edit rest)
}

// The most that canceling `beside` multiplies the energy of one of a wave's first harmonics by.
fn boost(wave: Wave, beside: Wave) -> F64 {
  var least_alike = 1.0
  for harmonic in 1..=6 {
    least_alike = min(least_alike, (tau * F64(harmonic) * beside.period / wave.period).cos())
  }

  1.0 + beside.gain * beside.gain - 2.0 * beside.gain * least_alike
}

// Sums of products. A single name is that of a stretch times itself.
type Sums {
  newer: F32 = 0.0,
  older: F32 = 0.0,
  slope: F32 = 0.0,
  newer_older: F32 = 0.0,
  newer_slope: F32 = 0.0,
  older_slope: F32 = 0.0,
}

// `earlier` has an extra sample at each end.
fn sums_of(latest: [F32], earlier: [F32]) -> Sums {
  require earlier.size == latest.size + 2

  var sums = Sums {}
  for at, newer in latest {
    (older, slope) = (earlier[at + 1], 0.5 * (earlier[at] - earlier[at + 2]))
    sums.newer += newer * newer
    sums.older += older * older
    sums.slope += slope * slope
    sums.newer_older += newer * older
    sums.newer_slope += newer * slope
    sums.older_slope += older * slope
  }

  sums
}

// Fills `rest` with the end of the sound, less `wave`. Returns false if the sound is too short.
pub fn cancel(sound: [F32], wave: Wave, edit rest: [F32]) -> Bool {
  if not delay(sound, wave.period, edit rest) { return false }

  gain = F32(wave.gain)
  for at, sample in sound[sound.size - rest.size..] { rest[at] = sample - gain * rest[at] }
  true
}

// Fills `delayed` with the end of the sound as it was `lag` samples ago. It's by cubic
// interpolation, since a straight line loses enough of a high note to look like a mute.
simd fn delay(sound: [F32], lag: F64, edit delayed: [F32]) -> Bool {
  claim if result { delayed.size <= sound.size }

  whole = lag.to_int(1, capacity) else return false
  start = sound.size - delayed.size - whole - 2
  if start < 0 { return false }

  t = F32(lag - F64(whole))
  weights = [
    (t + 1.0) * t * (t - 1.0) / 6.0,
    -(t + 1.0) * t * (t - 2.0) / 2.0,
    (t + 1.0) * (t - 1.0) * (t - 2.0) / 2.0,
    -t * (t - 1.0) * (t - 2.0) / 6.0,
  ]

  from = sound[start..]
  for at in 0..delayed.size {
    delayed[at] = weights[0] * from[at]
      + weights[1] * from[at + 1]
      + weights[2] * from[at + 2]
      + weights[3] * from[at + 3]
  }

  true
}
