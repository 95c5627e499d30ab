// Measures how loud the latest sound is.

import ./settings { Config, FrameSize, frame_ms }
import ./units { Frames, Strength, older, oldest }

// A note starts only when the sound is `above_gate`, and ends when it's `silent`. The band between
// them keeps a note that's fading through the gate from stuttering.
pub type Loudness = silent | below_gate | above_gate

// A sounding note lasts until it's 6 dB below the gate.
const release_ratio = 0.5

// Enough frames for one cycle of the lowest pitch that a note can bend to.
pub const max_frames = 32
pub type FrameCount = Int where 1 <= it <= max_frames

// Whether the sound stays under the gate goes by its level over this long. Any hum of 50 or 60 Hz
// ripples by less than 1 dB over that, so the level may be that much over the gate.
pub const gate_window_frames = 40 / frame_ms
const hum_ripple_ratio = 1.12

type Totals { sum: F64 = 0.0, squares: F64 = 0.0 }

pub type Meter {
  pub readonly config: Config,
  current: Totals = Totals {},
  // The finished frames, newest first.
  frames: [Totals; max_frames] = [Totals {}; max_frames],
  // For how many frames that level has been under the gate.
  pub readonly under_gate_for: Frames = 0,
  // The samples themselves, which only proofs keep: those of all finished frames, and the rest.
  pub readonly finished: ProofOnly<List<F32>> = proof_only([]),
  pub readonly unfinished: ProofOnly<List<F32>> = proof_only([]),
}
  claim identical(@current.squares, energy_of(@unfinished))
  claim every age, frame in @frames {
    identical(frame.squares, frame_energy(@finished, @config.frame_size(), age))
  }
  claim @under_gate_for >= min(frames_under_gate(@finished, @config), oldest)

spec fn energy_of(samples: [F32]) -> F64 {
  last = samples.last() else return 0.0
  energy_of(samples[..samples.size - 1]) + F64(last) * F64(last)
}

// The energy of the frame that's `age` frames before a sound's last. There's silence before a
// sound.
spec fn frame_energy(sound: [F32], size: Int, age: Int) -> F64 {
  if size <= 0 or sound.size < size { return 0.0 }
  if age <= 0 { return energy_of(sound[sound.size - size..]) }
  frame_energy(sound[..sound.size - size], size, age - 1)
}

spec fn stretch_energy(sound: [F32], size: Int, newest: Int, count: Int) -> F64 {
  if count <= 0 { return 0.0 }
  stretch_energy(sound, size, newest, count - 1) + frame_energy(sound, size, newest + count - 1)
}

// The root mean square of the samples in `count` frames, which end `newest` before a sound does.
spec fn rms_of(sound: [F32], size: FrameSize, newest: Int, count: FrameCount) -> F64 {
  (stretch_energy(sound, size, newest, count) / F64(count * size)).sqrt()
}

pub spec fn is_below_gate(sound: [F32], config: Config, newest: Int, count: FrameCount) -> Bool {
  rms_of(sound, config.frame_size(), newest, count) < config.gate
}

// Whether a sound's RMS level isn't below the gate, over some stretch at its end that's at least a
// cycle of the lowest note, and at most 64 ms.
pub spec fn reaches_gate(sound: [F32], config: Config) -> Bool {
  opaque

  any count in frames_per_cycle(config, config.lowest_pitch())..=32 {
    not is_below_gate(sound, config, 0, count)
  }
}

// Whether it isn't below the gate in its last cycle of `pitch`, nor in the cycle that ended a frame
// before that one began. A click that lasts no longer than a frame can't be in both.
pub spec fn repeats_over_gate(sound: [F32], config: Config, pitch: Int) -> Bool {
  opaque

  cycle = frames_per_cycle(config, pitch)
  not is_below_gate(sound, config, 0, cycle) and not is_below_gate(sound, config, cycle + 1, cycle)
}

// For how many frames a sound's RMS level over 40 ms has been under the gate, give or take 1 dB.
pub spec fn frames_under_gate(sound: [F32], config: Config) -> Int {
  opaque

  claim result >= 0

  size = config.frame_size()
  if sound.size < size or not rms_of(sound, size, 0, 20) <= 1.12 * config.gate { return 0 }
  frames_under_gate(sound[..sound.size - size], config) + 1
}

pub fn Meter.new(config: Config) -> Meter {
  claim identical(result.config, config) and result.finished.size + result.unfinished.size == 0

  Meter { config }
}

pub fn Meter.add(edit self, sample: F32) {
  claim identical(@unfinished, old @unfinished + [sample]) and identical(@finished, old @finished)

  @current.sum += F64(sample)
  @current.squares += F64(sample) * F64(sample)
  @unfinished = proof_only(@unfinished + [sample])
}

pub fn Meter.end_frame(edit self) {
  proved require @unfinished.size == @config.frame_size()
  claim identical(@finished, old @finished + old @unfinished) and @unfinished.size == 0

  @finish_frame()
  if @level(gate_window_frames) > hum_ripple_ratio * @config.gate { @under_gate_for = 0 }
}

fn Meter.finish_frame(edit self) {
  proved require @unfinished.size == @config.frame_size()
  claim identical(@finished, old @finished + old @unfinished) and @unfinished.size == 0

  for age in reverse 1..max_frames { @frames[age] = @frames[age - 1] }
  @frames[0] = replace(edit @current, Totals {})
  @under_gate_for = older(@under_gate_for)
  (@finished, @unfinished) = (proof_only(@finished + @unfinished), proof_only([]))
}

// The RMS level of the latest frames about their mean, so that a DC offset isn't taken for sound.
pub fn Meter.level(self, count: FrameCount) -> F64 { @level_from(0, count) }

// The level now, and as long ago as the meter remembers, which is usually about 50 ms.
pub data Levels {
  now: F64 = 0.0,
  earlier: F64 = 0.0,
  // It has doubled from one cycle to the next, which is too quick for a string's own beat.
  has_stepped: Bool = false,
}

pub fn Meter.levels(self, count: FrameCount) -> Levels {
  (now, oldest_age) = (@level(count), max_frames - count)
  Levels {
    now,
    earlier: @level_from(oldest_age, count),
    has_stepped: now > 2.0 * @level_from(min(count + 2, oldest_age), count),
  }
}

// Whether the level has fallen by 7 dB, which a mute does and the beats of a quiet string don't.
pub fn Levels.has_dropped(self) -> Bool { @now < 0.45 * @earlier }

// Whether it has risen by 11 dB, as it does when a note is picked beside a quiet string.
pub fn Levels.has_leaped(self) -> Bool { @now > 3.5 * @earlier }

fn Meter.level_from(self, newest: Int, count: FrameCount) -> F64 {
  require 0 <= newest <= max_frames - count
  claim if result > 0.0 {
    result <= rms_of(@finished, @config.frame_size(), newest, count)
  }

  var sum = 0.0, squares = 0.0
  for at, frame in @frames[newest..newest + count] {
    invariant identical(squares, stretch_energy(@finished, @config.frame_size(), newest, at))

    sum += frame.sum
    squares += frame.squares
  }

  size = F64(count * @config.frame_size())
  mean = sum / size

  // Rounding can leave the variance of a constant just below 0.
  max(squares / size - mean * mean, 0.0).sqrt()
}

// A level for the gate to go by. A ripple's lowest point may fall between two frames, so this errs
// low by one frame's share of the energy.
pub fn Meter.cautious_level(self, count: FrameCount) -> F64 {
  claim if result >= @config.gate { not is_below_gate(@finished, @config, 0, count) }

  @level(count) * (F64(count) / F64(count + 1)).sqrt()
}

// Whether the sound that has this pitch is itself over the gate. A cycle of the lowest note is long
// enough to hold a loud sound, and then all that it takes to read a faint, higher one.
pub fn Meter.is_loud_at(self, pitch: Int) -> Bool {
  claim if result { repeats_over_gate(@finished, @config, pitch) }

  cycle = frames_per_cycle(@config, pitch)

  // No note can start as low as this.
  if 2 * cycle + 1 > max_frames { return false }
  @level_from(0, cycle) >= @config.gate and @level_from(cycle + 1, cycle) >= @config.gate
}

// How many frames it takes to hold a whole cycle of a pitch.
pub fn frames_per_cycle(config: Config, pitch: Int) -> FrameCount {
  (config.period_of(pitch) / F64(config.frame_size())).ceil().to_int_clamped(1, max_frames)
}

// `has_peaked` says that a recent sample reached the gate. A level at the gate implies that in
// exact arithmetic, but asking for both keeps the gate's promise clear of any rounding.
pub fn loudness_of(level: F64, gate: F64, has_peaked: Bool) -> Loudness {
  claim (result is :above_gate) == (level >= gate and has_peaked)

  if level >= gate and has_peaked { return :above_gate }
  if level >= gate * release_ratio { :below_gate } else { :silent }
}

// The level of a sine wave that just reaches full scale.
const full_level = F64(0.5).sqrt()

// Spreads the decibels from the gate up to full scale evenly over MIDI's velocities.
pub fn strength_of(level: F64, gate: F64) -> Strength {
  if level >= full_level { return 127 }
  if level <= gate { return 1 }
  (1.0 + 126.0 * (level / gate).ln() / (full_level / gate).ln()).round().to_int_clamped(1, 127)
}

// The level that a strength stands for.
pub fn level_for(strength: Strength, gate: F64) -> F64 {
  gate * (full_level / gate).pow(F64(strength - 1) / 126.0)
}
