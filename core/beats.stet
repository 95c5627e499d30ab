// Keeps a string's own beats from passing for the player.
//
// A string swings in two planes at slightly different rates, so as it fades, its level dips and
// comes back. But it comes back gradually, and to less than it was before the dip.

import ./meter { Levels }
import ./settings { frame_ms }
import ./units { Frames, Pitch, older }

// By the bottom of a dip, the level that it can come back to is about half a second old.
const stretch_count = 5
const stretch_frames = 110 / frame_ms

// A level within this ratio of the lowest is still the bottom of the dip.
const bottom_ratio = 1.25

// A beat is no deeper than about 15 dB, and climbs no more than 11 dB between a `Levels`' two
// times. If the level has climbed in one step, 8 dB is enough to show that it wasn't a beat.
const max_depth = 6.0
const max_climb = 3.5
const max_step = 2.5

// With the ripple in its level, a beat of any speed comes back to less than this times its bottom.
const max_comeback = 7.5

// It comes back over the gate this soon, if it ever does.
const tail_frames = 3000 / frame_ms

pub type Beats {
  // The note's highest level, and its lowest since then.
  peak: F64 = 0.0,
  pub readonly trough: F64 = 0.0,
  // Its highest level in each recent stretch, newest first, and the age of the newest.
  crests: [F64; stretch_count] = [0.0; stretch_count],
  stretch_age: Frames = 0,
  // The most that the latest dip can come back to.
  ceiling: F64 = 0.0,
}

pub fn Beats.new() -> Beats { Beats {} }

// Takes in each frame's level. One that's under `floor` may be of noise alone.
pub fn Beats.measure(edit self, levels: Levels, floor: F64) {
  level = levels.now
  @stretch_age = older(@stretch_age)
  if @stretch_age > stretch_frames {
    for age in reverse 1..stretch_count { @crests[age] = @crests[age - 1] }
    (@crests[0], @stretch_age) = (0.0, 0)
  }

  @crests[0] = max(@crests[0], level)
  if level > @peak {
    (@peak, @trough, @ceiling) = (level, level, 0.0)
    return
  }

  @trough = min(@trough, level)
  is_sudden = level > levels.earlier * if levels.has_stepped { max_step } else { max_climb }
  if @has_dipped() and level < max(bottom_ratio * @trough, floor) {
    @ceiling = min(@crests.max() else 0.0, max_depth * level)
  } else if is_sudden {
    @ceiling = 0.0
  }
}

// Whether the level has fallen to less than half of the note's highest.
pub fn Beats.has_dipped(self) -> Bool { @trough < @peak / 2.0 }

// Whether a rise to this level may be only the string coming back from a dip.
pub fn Beats.explain(self, level: F64) -> Bool { level < @ceiling }

// A string that may be ringing on, though its note has ended.
pub type Tail {
  pub readonly pitch: Pitch,
  // The most that it can come back to.
  ceiling: F64,
  // How long it is since the sound was last over the gate.
  age: Frames = 0,
  // The level has stepped over the gate, as a pick's does even if hiss hides its treble.
  pub readonly has_stepped: Bool = false,
}

// What's left of the note, if it ends now.
pub fn Beats.tail(self, pitch: Pitch) -> Tail {
  Tail { pitch, ceiling: min(bottom_ratio * @peak, max_comeback * @trough) }
}

// The tail a frame later, unless it's over.
pub fn Tail.aged(self, levels: Levels, gate: F64, beats: Beats) -> Tail? {
  is_over_gate = levels.now >= gate
  age = if is_over_gate { 0 } else { older(@age) }
  if age > tail_frames { return none }

  // A quick beat with hum steps too, but only as far as it did the last time.
  is_new = levels.now > bottom_ratio * beats.crests[1]
  has_stepped = @has_stepped or (is_over_gate and levels.has_stepped and is_new)
  Tail { pitch: @pitch, ceiling: min(@ceiling, max_comeback * levels.now), age, has_stepped }
}

// Whether a sound at this level may be only the string coming back.
pub fn Tail.explains(self, level: F64) -> Bool { level < @ceiling and not @has_stepped }
