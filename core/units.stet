// The units that the modules share.

// Hundredths of a semitone above MIDI note 0, so the low E string is 4000.
pub type Pitch = Int where 0 <= it <= 12_700

pub type Note = Int where 0 <= it <= 127
pub type Strength = Int where 1 <= it <= 127

// A count of the caller's samples.
pub type Samples = Int where it >= 0

// A count of analysis frames, which are 2 ms each.
pub type Frames = Int where it >= 0

pub fn nearest_note(pitch: Pitch) -> Note {
  claim -50 <= pitch - 100 * result < 50

  (pitch + 50) / 100
}
