// Finds the periods at which the latest sound repeats itself.
//
// For each lag, the newest stretch of sound is compared with the stretch that lag before it. Each
// dip in the mismatch is a candidate. A note's period gives one, but so do its multiples, and a
// strong harmonic may too, so choosing among them is left to the caller.

import math
import ./filters { Filter, high_pass, low_pass }
import ./settings { Config }
import ./units { Frames, Pitch }
import ./waves { Wave, cancel }

pub data Candidate {
  pitch: Pitch,
  // 0 if the sound repeats exactly, and about 1 if it's as unlike itself as noise is.
  mismatch: F32,
  // How much of the latest sound this was measured on.
  span: Frames,
}

// Candidates are kept from the shortest period up, and the note is always among the first few.
const max_candidates = 16
type CandidateCount = Int where 0 <= it <= max_candidates

// A dip that's no deeper than this isn't a repetition.
const max_mismatch: F32 = 0.5

// Faster input is thinned to between this rate and twice it, which is plenty for a guitar.
const analysis_rate = 22_050

// The longest lag holds a cycle of 19 Hz at 44 kHz, which is the lowest pitch that any settings
// let a note bend to.
pub const max_lag = 2400
pub const capacity = 2 * max_lag

pub type Lag = Int where 1 <= it <= max_lag
type Stride = Int where 1 <= it <= 17
type Slot = Int where 0 <= it < capacity

// A stretch is one period long, so that high notes are found sooner than low ones, but no shorter
// than this, or one ripple of a low note could pass for a high note.
const min_stretch_ms = 7

pub type Periods {
  config: Config,
  rumble_filter: Filter,
  // Takes out the upper harmonics, which a stiff string plays out of tune and thinning would alias.
  treble_filter: Filter,
  stride: Stride,
  pub readonly min_stretch: Lag,
  skipped: Int where 0 <= it < 17 = 0,
  // A ring with each sample stored twice, so that the latest `capacity` are always in a row.
  history: [F32; 2 * capacity] = [0.0; 2 * capacity],
  oldest: Slot = 0,
  // The latest sound without one string, and how many frames before it that takes. While there's no
  // such string, it's unused.
  rest: [F32; capacity] = [0.0; capacity],
  rest_span: Frames? = none,
  mismatches: [F32; max_lag + 1] = [1.0; max_lag + 1],
  found: [Candidate; max_candidates] =
    [Candidate { pitch: 0, mismatch: 1.0, span: 0 }; max_candidates],
  found_count: CandidateCount = 0,
}

pub fn Periods.new(config: Config) -> Periods {
  stride = config.sample_rate / analysis_rate
  Periods {
    config,
    rumble_filter: high_pass(30.0, config.sample_rate),
    treble_filter: low_pass(1500.0, config.sample_rate),
    stride,
    min_stretch: config.sample_rate / stride * min_stretch_ms / 1000,
  }
}

pub fn Periods.add(edit self, sample: F64) {
  filtered = F32(@treble_filter.next(@rumble_filter.next(sample)))
  if @skipped + 1 < @stride {
    @skipped += 1
    return
  }

  @skipped = 0
  @history[@oldest] = filtered
  @history[@oldest + capacity] = filtered
  @oldest = if @oldest + 1 < capacity { @oldest + 1 } else { 0 }
}

// The latest sound, filtered and thinned. Lags and stretches are counts of its samples.
pub fn Periods.sound(self) -> [F32] {
  claim result.size == capacity

  if @rest_span is none { @history[@oldest..@oldest + capacity] } else { @rest }
}

// Cancels the string at `pitch` from the sound and its candidates, until `restore` is called.
pub fn Periods.leave_out(edit self, pitch: Pitch, lowest: Int) {
  period = @lag_of(pitch)
  start = (period + 3.0).to_int_clamped(1, max_lag)
  if not cancel(@history[@oldest..@oldest + capacity], Wave { period }, edit @rest[start..]) {
    return
  }

  @rest_span = (period / @lag_per_frame()).ceil().to_int_clamped(0, units.oldest)
  longest = @longest_lag(lowest)
  measure(@rest, @min_stretch, edit @mismatches[..longest + 1])
  @find_dips(longest)
}

pub fn Periods.restore(edit self) { @rest_span = none }

pub fn Periods.lag_of(self, pitch: Int) -> F64 { @config.period_of(pitch) / F64(@stride) }
pub fn Periods.pitch_at(self, lag: F64) -> Pitch? { @config.pitch_of(lag * F64(@stride)) }
pub fn Periods.hz_at(self, lag: Lag) -> F64 { F64(@config.sample_rate) / F64(lag * @stride) }
pub fn Periods.lag_per_frame(self) -> F64 { F64(@config.frame_size()) / F64(@stride) }

// The candidates from the latest scan, from the highest pitch down.
pub fn Periods.candidates(self) -> [Candidate] { @found[..@found_count] }

// Looks for candidates as low as `lowest`. A longer stretch than usual steadies them in noise.
// Their spans leave it out, or a vibrato would cover a fret within one.
pub fn Periods.scan(edit self, lowest: Int, at_least: Frames = 0) {
  stretch = max(@min_stretch, (F64(at_least) * @lag_per_frame()).to_int_clamped(1, max_lag))
  longest = @longest_lag(lowest)
  measure(@history[@oldest..@oldest + capacity], stretch, edit @mismatches[..longest + 1])
  @find_dips(longest)
}

// Looks for them in a sound that was made from this one. Only its latest `reach` is looked at.
pub fn Periods.scan_other(edit self, sound: [F32; capacity], lowest: Int) {
  longest = @longest_lag(lowest)
  measure(sound, @min_stretch, edit @mismatches[..longest + 1])
  @find_dips(longest)
}

pub fn Periods.reach(self, lowest: Int) -> Size {
  claim result <= capacity

  2 * max(@longest_lag(lowest), @min_stretch)
}

// A dip needs a lag on each side of it.
fn Periods.longest_lag(self, lowest: Int) -> Lag {
  (@lag_of(lowest) + 2.0).to_int_clamped(3, max_lag)
}

fn Periods.find_dips(edit self, longest: Lag) {
  // Any smooth sound resembles itself at tiny lags, so dips count only once it has stopped doing
  // so.
  var has_risen = false
  @found_count = 0
  for lag in 2..longest {
    here = @mismatches[lag]
    has_risen = has_risen or here > 1.0
    is_dip = @mismatches[lag - 1] > here and here <= @mismatches[lag + 1]
    if has_risen and is_dip and @found_count < max_candidates and @candidate_at(lag) is some(dip) {
      @found[@found_count] = dip
      @found_count += 1
    }
  }
}

// The correlation of the newest stretch with one that's a whole number of cycles, and at least
// `gap`, before it. It's 1 if the wave has carried on at `pitch`, give or take `cents`, however its
// level has changed. Returns none if the history doesn't go back that far.
pub fn Periods.likeness(self, pitch: Pitch, cents: Int, gap: Frames) -> F32? {
  period = @lag_of(pitch)
  stretch = max(try period.ceil().to_int(1, max_lag), @min_stretch)
  distance = (F64(gap) * F64(@config.frame_size()) / F64(@stride) / period).ceil() * period
  drift = (F64(cents) / 1200.0).exp2()
  nearest = try (distance / drift).floor().to_int(1, capacity - stretch)
  farthest = try (distance * drift).ceil().to_int(1, capacity - stretch)

  sound = @sound()
  newer = sound[capacity - stretch..]
  var best: F32 = -1.0
  for lag in nearest..=farthest {
    older = sound[capacity - stretch - lag..capacity - lag]
    scale = math.dot(newer, newer).sqrt() * math.dot(older, older).sqrt()
    if scale > 0.0 { best = max(best, math.dot(newer, older) / scale) }
  }

  best
}

// The level of the newest whole cycles of `pitch` that fill a stretch, over that of as many before.
pub fn Periods.gain(self, pitch: Pitch) -> F64 {
  period = @lag_of(pitch)
  size = ((F64(@min_stretch) / period).ceil() * period).round().to_int_clamped(1, max_lag)
  sound = @sound()
  (newer, older) = (sound[capacity - size..], sound[capacity - 2 * size..capacity - size])
  F64(math.dot(newer, newer) / math.dot(older, older)).sqrt()
}

// Finds the bottom of a dip between whole lags, by the parabola through three of them.
fn Periods.candidate_at(self, lag: Int) -> Candidate? {
  require 1 <= lag < max_lag

  (before, here, after) = (@mismatches[lag - 1], @mismatches[lag], @mismatches[lag + 1])
  offset = 0.5 * (before - after) / (before - 2.0 * here + after)
  mismatch = max(here - 0.25 * (before - after) * offset, 0.0)
  if not mismatch < max_mismatch { return none }

  pitch = try @pitch_at(F64(lag) + F64(offset))
  samples = (lag + max(lag, @min_stretch)) * @stride
  Candidate {
    pitch,
    mismatch,
    span: min(samples.ceil_div(@config.frame_size()) + (@rest_span else 0), units.oldest),
  }
}

// For each lag from 1, sets the squared difference of the two stretches, divided by their energy.
fn measure(sound: [F32], min_stretch: Lag, edit mismatches: [F32]) {
  require sound.size == capacity, mismatches.size <= max_lag + 1

  for lag in 1..mismatches.size {
    start = capacity - max(lag, min_stretch)
    mismatches[lag] = mismatch_of(sound[start..], sound[start - lag..capacity - lag])
  }
}

const lanes = 16

pub simd fn mismatch_of(newer: [F32], older: [F32]) -> F32 {
  require newer.size == older.size

  var products = [F32(0); lanes], energies = [F32(0); lanes], at: Size = 0
  while at + lanes <= newer.size {
    for k in 0..lanes {
      (a, b) = (newer[at + k], older[at + k])
      products[k] += a * b
      energies[k] += a * a + b * b
    }

    at += lanes
  }

  var product = math.sum(products), energy = math.sum(energies)
  for i in at..newer.size {
    product += newer[i] * older[i]
    energy += newer[i] * newer[i] + older[i] * older[i]
  }

  if energy > 0.0 { 1.0 - 2.0 * product / energy } else { 1.0 }
}
