// Keeps the least mismatch that a note has had lately, which is that of any hum, or of strings that
// ring in sympathy. A string that's picked has to stand out from it.

import ./readings { clear_mismatch }

// It's taken to grow by no more than this in a frame, which a pick far outdoes.
const background_growth: F32 = 1.06
const min_background: F32 = 0.0001

pub type Background { pub readonly mismatch: F32 = clear_mismatch }

pub fn Background.new() -> Background { Background {} }

// A frame has passed.
pub fn Background.grow(edit self) {
  @mismatch = min(@mismatch * background_growth, clear_mismatch)
}

// The note has fitted this well, so the background can't be any worse.
pub fn Background.limit(edit self, mismatch: F32) {
  @mismatch = min(@mismatch, max(mismatch, 0.0) + min_background)
}
