// Times how long a note's readings have stayed at one pitch.

import ./units { Frames, Pitch, is_within, older }

pub type Steadiness {
  // How far a reading may be from `pitch`, which is where the readings last came to rest.
  cents: Int,
  pitch: Pitch = 0,
  pub readonly frames: Frames = 0,
}

pub fn Steadiness.new(cents: Int) -> Steadiness { Steadiness { cents } }

// Takes in a frame whose reading is good enough to count.
pub fn Steadiness.follow(edit self, pitch: Pitch) {
  if not is_within(@cents, pitch, @pitch) { (@pitch, @frames) = (pitch, 0) }
  @frames = older(@frames)
}

// Takes in a frame that has no such reading.
pub fn Steadiness.interrupt(edit self) { @frames = 0 }
