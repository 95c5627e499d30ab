// Tells a pick from a warble, by how suddenly the note's wave stops repeating.
//
// A string's two planes drift apart a little in each cycle, so a warbling wave never quite repeats.
// Its treble rises and falls, and it comes out of a dip out of step, just as it does after a pick.
// But the energy that fails to repeat changes only gradually, even in a dip. A pick jolts it.

import ./settings { frame_ms }
import ./units { Frames, older, oldest }

// A warble of 15 dB takes that energy to about 1.7 times the usual, and a gentle pick to 4.
const jolt_ratio = 2.0

// In a frame, what's usual grows too slowly and shrinks too fast for one pick to hide the next.
const growth = 1.15
const decay = 0.9

// But it lingers once it's down to this mismatch, since a warble has a lull in each beat.
const lull_mismatch = 0.03
const lull_decay = 0.98

// A mismatch that's this small is only error in measuring it.
const measuring_error = 0.00001

// No warble fits this badly, so a pick in the middle of a scratch counts too.
const broken_mismatch: F32 = 0.25

// What's left of the last note may be in a new one's readings for this long.
const settling_frames = 12 / frame_ms

// A pick's touch may jolt the wave this long before its stroke is noticed.
const touch_frames = 16 / frame_ms

// It takes no longer than this to find a second string after its pick.
const calm_frames = 120 / frame_ms

pub type Jolts {
  usual: F64 = 0.0,
  // How long the note has been followed, and how long ago its latest jolt was.
  age: Frames = 0,
  since_jolt: Frames = oldest,
}

pub fn Jolts.new() -> Jolts { Jolts {} }

// Takes in the mismatch of the note's own period, and the level of its latest cycle.
pub fn Jolts.measure(edit self, mismatch: F32, level: F64) {
  energy = (F64(mismatch) + measuring_error) * level * level
  @age = older(@age)
  if @age <= settling_frames { @usual = energy }

  is_jolt = energy > jolt_ratio * @usual or mismatch > broken_mismatch
  @since_jolt = if is_jolt { 0 } else { older(@since_jolt) }
  least = @usual * if @usual > lull_mismatch * level * level { decay } else { lull_decay }
  @usual = max(min(energy, growth * @usual), least)
}

// Whether nothing has been picked lately.
pub fn Jolts.are_calm(self) -> Bool { @since_jolt > calm_frames }

// Whether the latest frame was a jolt.
pub fn Jolts.is_fresh(self) -> Bool { @since_jolt == 0 }

// Takes something that no warble does as a jolt.
pub fn Jolts.report(edit self) { @since_jolt = 0 }

// Whether the wave was jolted by what seemed to be a pick, this long ago.
pub fn Jolts.confirm(self, age: Frames) -> Bool { @since_jolt <= age + touch_frames }
