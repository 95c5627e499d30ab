// Detects a pick that makes a steady note no brighter, as a softer stroke on a low string does.
//
// It still stops the wave, and starts it again at some other point of its cycle. A click also
// breaks the repetition, but the wave comes out of that in step with how it went in.

import ./readings { Reading }
import ./settings { frame_ms }
import ./sound { Sound }
import ./steadiness { Steadiness }
import ./units { Frames, Pitch, older }

// A note is steady once its readings have been exact, and this close together, for this long.
const unbroken_cents = 10
const unbroken_frames = 6 / frame_ms

// The finger may have shifted this far while there was no pitch to read at all.
const max_shift_cents = 60

// A note that takes longer than this to come back has been somewhere else.
const max_break = 80 / frame_ms

// A break is noticed only once it fills a little of a reading's span.
const unnoticed_frames = 4 / frame_ms

// A wave that's less like its old self than this has been started again.
const in_step_likeness: F32 = 0.8

// A string that's been muted may be out of step too, but it's left with less of its level than
// this.
const min_level_ratio = 0.25

// A string whose level fell to this much of what it came back to was stopped, even if it's in step.
const stopped_ratio = 0.5

type Steady { pitch: Pitch, level: F64 }

pub type Breaks {
  // The note as it last was while it was steady.
  steady: Steady? = none,
  // How long ago that was.
  age: Frames = 0,
  // Some frame since then has had no reading.
  was_lost: Bool = false,
  // The lowest level since then.
  trough: F64 = 0.0,
  // How long the readings have been exact, and at one pitch.
  steadiness: Steadiness = Steadiness.new(unbroken_cents),
}

pub fn Breaks.new() -> Breaks { Breaks {} }

// Whether the level has fallen far since the note was last steady.
pub fn Breaks.has_stopped(self) -> Bool {
  @steady is some(before) and @trough < stopped_ratio * before.level
}

// Returns how long ago the string was stopped, once it's clear that it has been picked again.
// `level` is that of the note's latest cycle.
pub fn Breaks.step(edit self, reading: Reading?, level: F64, sound: Sound) -> Frames? {
  @age = older(@age)
  @trough = min(@trough, level)
  @was_lost = @was_lost or reading is none
  if reading?.is_exact() != true { @steadiness.interrupt() }
  heard = try reading
  if not heard.is_exact() { return none }

  @steadiness.follow(heard.pitch)
  if @steadiness.frames < unbroken_frames { return none }

  age = replace(edit @age, 0)
  trough = replace(edit @trough, level)
  max_shift = if replace(edit @was_lost, false) { max_shift_cents } else { unbroken_cents }
  before = try replace(edit @steady, Steady { pitch: heard.pitch, level })
  shift = (heard.pitch - before.pitch).abs()
  is_back = unbroken_frames < age <= max_break and shift <= max_shift
  if not is_back or level < min_level_ratio * before.level { return none }
  if trough < stopped_ratio * level { return age }

  // Had the wave carried on, it would have been at some pitch between the two.
  middle = (heard.pitch + before.pitch) / 2
  likeness = try sound.likeness(middle, shift / 2 + unbroken_cents, age + unnoticed_frames)
  if likeness < in_step_likeness { age } else { none }
}
