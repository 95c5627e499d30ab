// Follows the sound's level during a note, for the synthesizer's expression controller.
//
// A steady tone's measured level ripples, and the controller mustn't. So the level is averaged, and
// the controller follows only a move that has lasted and is big enough. The measuring, the
// averaging, the wait and the pause between two messages together take less than 60 ms.

import ./meter { FrameCount, level_for, strength_of }
import ./settings { Config, frame_ms }
import ./units { Frames, Samples, Strength }

// The whole sound at the end of a frame.
pub data Volume {
  // Its RMS level over the last `span` frames.
  level: F64,
  span: FrameCount,
  // For how long something new has kept the sound from being taken for the note's own.
  unheard: Frames,
}

// A level is measured over a cycle of the note and at least this long, and averaged over this long.
pub const smoothing_frames = 16 / frame_ms

// How long a move has to last, unless a low note's longer cycle has used up some of that time. A
// rise waits for as long as it can, since it may be the next note's pick.
const fall_frames = 16 / frame_ms
const rise_frames = 30 / frame_ms

// The controller sets off or turns back only for 1 dB, which is more than any ripple. While it's
// on the move it takes steps of 0.25 dB, and so it comes to rest well inside that band.
const resting_ratio = 1.12
const moving_ratio = 1.03
const moving_ms = 80

const min_pause_ms = 10

type Direction = up | down

pub type Expression {
  config: Config,
  // The squares of the latest levels, and the latest averages of those, newest first.
  powers: [F64; smoothing_frames],
  levels: [F64; rise_frames],
  // The controller's latest value, when that was sent, and which way it had moved.
  value: Strength,
  sent_at: Samples,
  direction: Direction? = none,
}

// Starts from a new note's strength, and knows nothing of the sound before it.
pub fn Expression.new(config: Config, strength: Strength, now: Samples) -> Expression {
  level = level_for(strength, config.gate)
  Expression {
    config,
    powers: [level * level; smoothing_frames],
    levels: [level; rise_frames],
    value: strength,
    sent_at: now,
  }
}

// Takes in a frame that has ended at `now`, and returns a new value if it's time to send one.
pub fn Expression.step(edit self, volume: Volume, now: Samples) -> Strength? {
  // **It's sent only when it changes,** and at least 10 ms after the last time.
  claim if result is some(value) {
    value != old @value
      and 100 * (now - old @sent_at) >= @config.sample_rate
      and @value == value
      and @sent_at == now
  } else {
    @value == old @value and @sent_at == old @sent_at
  }

  @record(volume.level)
  if not @has_waited(min_pause_ms, now) { return none }

  (direction, level) = try @lasting_move(volume)
  value = strength_of(level, @config.gate)
  if value == @value or not @is_big_enough(direction, level, now) { return none }

  (@value, @sent_at, @direction) = (value, now, direction)
  value
}

fn Expression.record(edit self, level: F64) {
  for age in reverse 1..smoothing_frames { @powers[age] = @powers[age - 1] }
  @powers[0] = level * level
  for age in reverse 1..rise_frames { @levels[age] = @levels[age - 1] }
  @levels[0] = (@powers.sum() / F64(smoothing_frames)).sqrt()
}

fn Expression.has_waited(self, ms: Int, now: Samples) -> Bool {
  require 0 <= ms <= moving_ms

  now - @sent_at >= (ms * @config.sample_rate).ceil_div(1000)
}

// The level that the controller stands for.
fn Expression.level(self) -> F64 { level_for(@value, @config.gate) }

// If the recent levels are all on one side of the controller's, the nearest of them.
fn Expression.lasting_move(self, volume: Volume) -> (Direction, F64)? {
  spent = (volume.span - smoothing_frames).clamp(0, fall_frames - 1)
  lowest = try @levels[..rise_frames - spent].min()
  highest = try @levels[..fall_frames - spent].max()

  // If none of them was of the note's own sound, a rise belongs to whatever is replacing it.
  is_own = volume.unheard < rise_frames - spent
  if lowest > @level() and is_own { return (:up, lowest) }
  if highest < @level() { (:down, highest) } else { none }
}

fn Expression.is_big_enough(self, direction: Direction, level: F64, now: Samples) -> Bool {
  // The ends of the scale are exact.
  if strength_of(level, @config.gate) is 1 | 127 { return true }

  is_moving = (@direction else direction) == direction and not @has_waited(moving_ms, now)
  ratio = if is_moving { moving_ratio } else { resting_ratio }
  max(level, @level()) >= ratio * min(level, @level())
}
