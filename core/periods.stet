// Finds the periods at which the latest sound repeats itself.
//
// For each lag, the newest stretch of sound is compared with the stretch that lag before it. Each
// dip in the mismatch is a candidate. A note's period gives one, but so do its multiples, and a
// strong harmonic may too, so choosing among them is left to the caller.

import math
import ./sound { Lag, Sound, capacity, max_lag }
import ./units { Frames, Pitch }

pub data Candidate {
  pitch: Pitch,
  // 0 if the sound repeats exactly, and about 1 if it's as unlike itself as noise is.
  mismatch: F32,
  // How much of the latest sound this was measured on.
  span: Frames,
}

// Candidates are kept from the shortest period up, and the note is always among the first few.
const max_candidates = 16
type CandidateCount = Int where 0 <= it <= max_candidates

// A dip that's no deeper than this isn't a repetition.
const max_mismatch: F32 = 0.5

// A scan measures this many lags before it looks for dips among them, which is quicker than
// taking each in turn.
const batch_size = 128

pub type Candidates {
  found: [Candidate; max_candidates] =
    [Candidate { pitch: 0, mismatch: 1.0, span: 0 }; max_candidates],
  count: CandidateCount = 0,
}

// From the highest pitch down.
pub fn Candidates.items(self) -> [Candidate] { @found[..@count] }

// Looks for candidates as low as `lowest`. A longer stretch than usual steadies them in noise.
// Their spans leave it out, or a vibrato would cover a fret within one.
pub fn scan(sound: Sound, lowest: Int, at_least: Frames = 0) -> Candidates {
  asked = (F64(at_least) * sound.lag_per_frame()).to_int_clamped(1, max_lag)
  stretch = max(sound.min_stretch, asked)
  samples = sound.samples
  var candidates = Candidates {}
  var before = mismatch_at(samples, 1, stretch), here = mismatch_at(samples, 2, stretch)

  // Any smooth sound resembles itself at tiny lags, so dips count only once it has stopped doing
  // so.
  var has_risen = false
  longest = longest_lag(sound, lowest)
  var batch = [F32(0); batch_size]
  for first in 2..longest by batch_size {
    size = min(batch_size, longest - first)
    for at in 0..size { batch[at] = mismatch_at(samples, first + at + 1, stretch) }

    for at, after in batch[..size] {
      if here > 1.0 { has_risen = true }
      is_dip = here <= after and before > here and has_risen
      if is_dip and bottom_of(sound, first + at, before, here, after) is some(dip) {
        if candidates.count == max_candidates { return candidates }
        candidates.found[candidates.count] = dip
        candidates.count += 1
      }

      (before, here) = (here, after)
    }
  }

  candidates
}

// How many of the latest samples a scan with the usual stretch looks at.
pub fn reach_of_scan(sound: Sound, lowest: Int) -> Size {
  claim result <= capacity

  2 * max(longest_lag(sound, lowest), sound.min_stretch)
}

// A dip needs a lag on each side of it.
fn longest_lag(sound: Sound, lowest: Int) -> Lag {
  (sound.lag_of(lowest) + 2.0).to_int_clamped(3, max_lag)
}

// Finds the bottom of a dip between whole lags, by the parabola through three of them.
fn bottom_of(sound: Sound, lag: Lag, before: F32, here: F32, after: F32) -> Candidate? {
  offset = 0.5 * (before - after) / (before - 2.0 * here + after)
  mismatch = max(here - 0.25 * (before - after) * offset, 0.0)
  if not mismatch < max_mismatch { return none }

  Candidate {
    pitch: try sound.pitch_at(F64(lag) + F64(offset)),
    mismatch,
    span: sound.span_at(lag),
  }
}

// The squared difference of the two stretches, divided by their energy.
fn mismatch_at(samples: [F32], lag: Lag, min_stretch: Lag) -> F32 {
  require samples.size == capacity

  start = capacity - max(lag, min_stretch)
  mismatch_of(samples[start..], samples[start - lag..capacity - lag])
}

const lanes = 16

pub simd fn mismatch_of(newer: [F32], older: [F32]) -> F32 {
  require newer.size == older.size

  var products = [F32(0); lanes], energies = [F32(0); lanes], at: Size = 0
  while at + lanes <= newer.size {
    for k in 0..lanes {
      (a, b) = (newer[at + k], older[at + k])
      products[k] += a * b
      energies[k] += a * a + b * b
    }

    at += lanes
  }

  var product = math.sum(products), energy = math.sum(energies)
  for i in at..newer.size {
    product += newer[i] * older[i]
    energy += newer[i] * newer[i] + older[i] * older[i]
  }

  if energy > 0.0 { 1.0 - 2.0 * product / energy } else { 1.0 }
}
