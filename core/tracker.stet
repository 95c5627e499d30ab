// Decides, frame by frame, when notes start and end.

import ./events { Cause }
import ./meter { Loudness }
import ./readings { Reading }
import ./settings { Config, frame_ms }
import ./units { Frames, Pitch, Strength, nearest_note }
import ./voice { Action, Decision }

// What was heard in one frame.
pub data Frame {
  loudness: Loudness,
  strength: Strength,
  // How much sound the loudness was measured on, which is a cycle of the lowest note to expect.
  cycle: Frames,
  reading: Reading?,
  // How long it is since the sound began.
  age: Frames,
}

// A high E string at its 24th fret is 88, and harmonics go higher.
const highest_pitch = 9649

// A pitch has settled once it has stayed this close to one value for long enough.
const settled_cents = 12
const start_frames = 6 / frame_ms

// A note that has had no pitch to follow for this long is over.
const lost_frames = 90 / frame_ms

// The latest readings, which have all been close to the first of them.
type Run { first: Pitch, frames: Frames }

// The note that's sounding.
type Held {
  pitch: Pitch,
  // How long it is since a reading was taken as this note's.
  unheard: Frames = 0,
}

pub type Tracker { config: Config, run: Run? = none, held: Held? = none }

pub fn Tracker.new(config: Config) -> Tracker { Tracker { config } }

// The pitch of the note that's sounding.
pub fn Tracker.pitch(self) -> Pitch? { @held?.pitch }

pub fn Tracker.step(edit self, frame: Frame) -> Decision? {
  claim if result is some(decision) and decision.action is :start(_, _) {
    frame.loudness is :above_gate
  }

  @run = extended(@run, frame.reading)
  if @held is none { return @begin(frame) }
  if frame.loudness is :silent { return @end(:silence, frame.cycle) }
  @follow(frame)
}

fn extended(run: Run?, reading: Reading?) -> Run? {
  pitch = try reading?.pitch
  if run is some(so_far) and (pitch - so_far.first).abs() <= settled_cents {
    Run { ..so_far, frames: so_far.frames + 1 }
  } else {
    Run { first: pitch, frames: 1 }
  }
}

fn Tracker.settled_for(self) -> Frames { @run?.frames else 0 }

fn Tracker.begin(edit self, frame: Frame) -> Decision? {
  reading = try frame.reading

  // It takes two cycles of the lowest note to be sure that this isn't one of its harmonics.
  is_sure = reading.is_exact or frame.age >= 2 * frame.cycle
  if not is_sure or @settled_for() < start_frames or not @may_start(frame, reading) { return none }
  @start(frame, reading, :swell, min(frame.age, reading.span + @settled_for()))
}

fn Tracker.follow(edit self, frame: Frame) -> Decision? {
  edit held = @held else return none
  is_heard =
    frame.reading is some(reading) and nearest_note(reading.pitch) == nearest_note(held.pitch)
  held.unheard = if is_heard { 0 } else { held.unheard + 1 }
  if held.unheard >= lost_frames { @end(:lost_pitch, held.unheard) } else { none }
}

fn Tracker.may_start(self, frame: Frame, reading: Reading) -> Bool {
  frame.loudness is :above_gate and @config.lowest_pitch() <= reading.pitch <= highest_pitch
}

fn Tracker.start(
  edit self,
  frame: Frame,
  reading: Reading,
  cause: Cause,
  delay: Frames,
) -> Decision {
  @held = Held { pitch: reading.pitch }
  @decision(:start(reading.pitch, frame.strength), cause, delay)
}

fn Tracker.end(edit self, cause: Cause, delay: Frames) -> Decision {
  @held = none
  @decision(:end, cause, delay)
}

fn Tracker.decision(self, action: Action, cause: Cause, delay: Frames) -> Decision {
  Decision { action, cause, delay: delay * @config.frame_size() }
}
