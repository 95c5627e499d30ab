// What the listener asks about a frame that may have several strings in it, and the answer.

import ./readings { Leads, Reading }
import ./units { Frames, Pitch, is_within }

// What the rest of the analysis made of a frame, taking it for one string.
pub data Clues {
  // The best reading, and the one that prefers the sounding note's octave.
  fresh: Reading?,
  reading: Reading?,
  // Higher and lower pitches that a new note may have.
  leads: Leads,
  below: Reading?,
  // The reading is of the note that's sounding.
  carries_on: Bool,
  // The pitch of the note that's sounding, and how long it has sounded.
  held: Pitch?,
  held_for: Frames,
  // How long it is since the attack, or else since the sound began.
  age: Frames,
  // The age of a pick that hasn't yet become a note.
  attack: Frames?,
  // The level has dipped since the note was last steady, so its string isn't ringing on.
  has_stopped: Bool,
  // The level has just fallen, with no pick.
  has_dropped: Bool,
  // The note seems to be being muted, however gently, with no pick.
  is_muted: Bool,
  level: F64,
  // Nothing has jolted the sounding note's wave lately.
  is_calm: Bool,
  // A string at one of its harmonics may have been picked.
  may_be_shared: Bool,
}

// Whether a note is sounding within `cents` of `pitch`.
pub fn Clues.is_held_near(self, pitch: Pitch, cents: Int) -> Bool {
  @held is some(held) and is_within(cents, pitch, held)
}

pub type Heard =
  | one(Reading?)
  // There's more than one string, and no telling what they are.
  | unclear
  // The note's own string, beside the one before it. What seems to be a pick is the two beating.
  | overlap(Reading)
  // Another string has taken over, and was picked about this long ago.
  | new_string(Reading, Frames)

// The reading that's the note's, or the next note's.
pub fn Heard.reading(self) -> Reading? {
  match self {
    :one(only) => only
    :unclear => none
    :overlap(own) | :new_string(own, _) => own
  }
}
