// Keeps the latest sound, filtered and thinned, for the rest of the analysis to measure.

import math
import ./filters { Filter, high_pass, low_pass }
import ./settings { Config }
import ./units { Frames, Pitch }
import ./waves { Wave, cancel }

// Faster input is thinned to between this rate and twice it, which is plenty for a guitar.
const analysis_rate = 22_050

// The longest lag holds a cycle of 19 Hz at 44 kHz, which is the lowest pitch that any settings
// let a note bend to.
pub const max_lag = 2400
pub const capacity = 2 * max_lag

// Lags and stretches are counts of the thinned samples.
pub type Lag = Int where 1 <= it <= max_lag
type Stride = Int where 1 <= it <= 17
type Slot = Int where 0 <= it < capacity

// A stretch is one period long, so that high notes are found sooner than low ones, but no shorter
// than this, or one ripple of a low note could pass for a high note.
const min_stretch_ms = 7

pub type SoundBuffer {
  config: Config,
  rumble_filter: Filter,
  // Takes out the upper harmonics, which a stiff string plays out of tune and thinning would alias.
  treble_filter: Filter,
  stride: Stride,
  min_stretch: Lag,
  skipped: Int where 0 <= it < 17 = 0,
  // A ring with each sample stored twice, so that the latest `capacity` are always in a row.
  history: [F32; 2 * capacity] = [0.0; 2 * capacity],
  oldest: Slot = 0,
}

pub fn SoundBuffer.new(config: Config) -> SoundBuffer {
  stride = config.sample_rate / analysis_rate
  SoundBuffer {
    config,
    rumble_filter: high_pass(30.0, config.sample_rate),
    treble_filter: low_pass(1500.0, config.sample_rate),
    stride,
    min_stretch: config.sample_rate / stride * min_stretch_ms / 1000,
  }
}

pub fn SoundBuffer.add(edit self, sample: F64) {
  filtered = F32(@treble_filter.next(@rumble_filter.next(sample)))
  if @skipped + 1 < @stride {
    @skipped += 1
    return
  }

  @skipped = 0
  @history[@oldest] = filtered
  @history[@oldest + capacity] = filtered
  @oldest = if @oldest + 1 < capacity { @oldest + 1 } else { 0 }
}

pub fn SoundBuffer.latest(self) -> Sound {
  Sound {
    samples: @history[@oldest..@oldest + capacity],
    config: @config,
    stride: @stride,
    min_stretch: @min_stretch,
    lead_in: 0,
  }
}

// A view of the latest sound, or of what's left of it once a string has been canceled.
pub data Sound {
  // The newest is last.
  samples: [F32],
  config: Config,
  stride: Stride,
  min_stretch: Lag,
  // How much earlier sound each sample also depends on, since leaving a string out takes a cycle.
  lead_in: Frames,
} where samples.size == capacity

pub fn Sound.lag_of(self, pitch: Int) -> F64 { @config.period_of(pitch) / F64(@stride) }
pub fn Sound.pitch_at(self, lag: F64) -> Pitch? { @config.pitch_of(lag * F64(@stride)) }
pub fn Sound.hz_at(self, lag: Lag) -> F64 { F64(@config.sample_rate) / F64(lag * @stride) }
pub fn Sound.lag_per_frame(self) -> F64 { F64(@config.frame_size()) / F64(@stride) }

// How many frames of what was played it takes to compare two stretches that are `lag` apart.
pub fn Sound.span_at(self, lag: Lag) -> Frames {
  samples = (lag + max(lag, @min_stretch)) * @stride
  min(samples.ceil_div(@config.frame_size()) + @lead_in, units.oldest)
}

// The correlation of the newest stretch with one that's a whole number of cycles, and at least
// `gap`, before it. It's 1 if the wave has carried on at `pitch`, give or take `cents`, however its
// level has changed. Returns none if the sound doesn't go back that far.
pub fn Sound.likeness(self, pitch: Pitch, cents: Int, gap: Frames) -> F32? {
  period = @lag_of(pitch)
  stretch = max(try period.ceil().to_int(1, max_lag), @min_stretch)
  distance = (F64(gap) * F64(@config.frame_size()) / F64(@stride) / period).ceil() * period
  drift = (F64(cents) / 1200.0).exp2()
  nearest = try (distance / drift).floor().to_int(1, capacity - stretch)
  farthest = try (distance * drift).ceil().to_int(1, capacity - stretch)

  newer = @samples[capacity - stretch..]
  var best: F32 = -1.0
  for lag in nearest..=farthest {
    older = @samples[capacity - stretch - lag..capacity - lag]
    scale = math.dot(newer, newer).sqrt() * math.dot(older, older).sqrt()
    if scale > 0.0 { best = max(best, math.dot(newer, older) / scale) }
  }

  best
}

// The level of the newest whole cycles of `pitch` that fill a stretch, over that of as many before.
pub fn Sound.gain(self, pitch: Pitch) -> F64 {
  period = @lag_of(pitch)
  size = ((F64(@min_stretch) / period).ceil() * period).round().to_int_clamped(1, max_lag)
  (newer, older) = (@samples[capacity - size..], @samples[capacity - 2 * size..capacity - size])
  F64(math.dot(newer, newer) / math.dot(older, older)).sqrt()
}

// Holds a sound that one string has been left out of.
pub type Remainder { samples: [F32; capacity] = [0.0; capacity], lead_in: Frames = 0 }

pub fn Remainder.new() -> Remainder { Remainder {} }

// Fills it with `whole`, less the string at `pitch`. Returns false if that's too short.
pub fn Remainder.fill(edit self, whole: Sound, pitch: Pitch) -> Bool {
  period = whole.lag_of(pitch)
  start = (period + 3.0).to_int_clamped(1, max_lag)
  @lead_in = (period / whole.lag_per_frame()).ceil().to_int_clamped(0, units.oldest)
  cancel(whole.samples, Wave { period }, edit @samples[start..])
}

// What's left of the sound that it was filled from.
pub fn Remainder.of(self, whole: Sound) -> Sound {
  Sound { ..whole, samples: @samples, lead_in: @lead_in }
}
