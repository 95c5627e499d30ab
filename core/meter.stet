// Measures how loud the latest sound is.

import ./settings { Config }
import ./units { Strength }

// A note starts only when the sound is `above_gate`, and ends when it's `silent`. The band between
// them keeps a note that's fading through the gate from stuttering.
pub type Loudness = silent | below_gate | above_gate

// A sounding note lasts until it's 6 dB below the gate.
const release_ratio = 0.5

// Enough frames for one cycle of the lowest pitch that a note can bend to.
pub const max_frames = 32
pub type FrameCount = Int where 1 <= it <= max_frames

type Totals { sum: F64 = 0.0, squares: F64 = 0.0 }

pub type Meter {
  config: Config,
  current: Totals = Totals {},
  // The finished frames, newest first.
  frames: [Totals; max_frames] = [Totals {}; max_frames],
}

pub fn Meter.new(config: Config) -> Meter { Meter { config } }

pub fn Meter.add(edit self, sample: F64) {
  @current.sum += sample
  @current.squares += sample * sample
}

pub fn Meter.end_frame(edit self) {
  for age in reverse 1..max_frames { @frames[age] = @frames[age - 1] }
  @frames[0] = replace(edit @current, Totals {})
}

// The RMS level of the latest frames about their mean, so that a DC offset isn't taken for sound.
pub fn Meter.level(self, count: FrameCount) -> F64 { @level_from(0, count) }

// The level now, and as long ago as the meter remembers, which is usually about 50 ms.
pub data Levels { now: F64 = 0.0, earlier: F64 = 0.0 }

pub fn Meter.levels(self, count: FrameCount) -> Levels {
  Levels { now: @level(count), earlier: @level_from(max_frames - count, count) }
}

// Whether the level has fallen by 7 dB, which a mute does and the beats of a quiet string don't.
pub fn Levels.has_dropped(self) -> Bool { @now < 0.45 * @earlier }

// Whether it has risen by 11 dB, as it does when a note is picked beside a quiet string.
pub fn Levels.has_leaped(self) -> Bool { @now > 3.5 * @earlier }

fn Meter.level_from(self, newest: Int, count: FrameCount) -> F64 {
  require 0 <= newest <= max_frames - count

  var sum = 0.0, squares = 0.0
  for frame in @frames[newest..newest + count] {
    sum += frame.sum
    squares += frame.squares
  }

  size = F64(count * @config.frame_size())
  mean = sum / size

  // Rounding can leave the variance of a constant just below 0.
  max(squares / size - mean * mean, 0.0).sqrt()
}

// A level for the gate to go by. A ripple's lowest point may fall between two frames, so this errs
// low by one frame's share of the energy.
pub fn Meter.cautious_level(self, count: FrameCount) -> F64 {
  @level(count) * (F64(count) / F64(count + 1)).sqrt()
}

// How many frames it takes to hold a whole cycle of a pitch.
pub fn frames_per_cycle(config: Config, pitch: Int) -> FrameCount {
  (config.period_of(pitch) / F64(config.frame_size())).ceil().to_int_clamped(1, max_frames)
}

// `has_peaked` says that a recent sample reached the gate. A level at the gate implies that in
// exact arithmetic, but asking for both keeps the gate's promise clear of any rounding.
pub fn loudness_of(level: F64, gate: F64, has_peaked: Bool) -> Loudness {
  claim (result is :above_gate) == (level >= gate and has_peaked)

  if level >= gate and has_peaked { return :above_gate }
  if level >= gate * release_ratio { :below_gate } else { :silent }
}

// The level of a sine wave that just reaches full scale.
const full_level = F64(0.5).sqrt()

// Spreads the decibels from the gate up to full scale evenly over MIDI's velocities.
pub fn strength_of(level: F64, gate: F64) -> Strength {
  if level >= full_level { return 127 }
  if level <= gate { return 1 }
  (1.0 + 126.0 * (level / gate).ln() / (full_level / gate).ln()).round().to_int_clamped(1, 127)
}
