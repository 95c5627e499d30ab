// The units that the modules share.

// Hundredths of a semitone above MIDI note 0, so the low E string is 4000.
pub type Pitch = Int where 0 <= it <= 12_700

pub type Note = Int where 0 <= it <= 127
pub type Strength = Int where 1 <= it <= 127

// A count of the caller's samples.
pub type Samples = Size

// Counts one more sample or note.
pub fn next_count(count: Size) -> Size {
  claim result == count + 1
  claim before count_is_full() { count == 1 << 56 }

  Size.of(count + 1) else count_is_full()
}

// This takes 5,900 years at the highest rate.
pub fn count_is_full() -> never { panic("more than 2^56 samples") }

// A count of analysis frames, which are 2 ms each. No decision looks back nearly as far as a
// minute, so an age stops there.
pub const oldest = 30_000
pub type Frames = Int where 0 <= it <= oldest

pub fn older(age: Frames) -> Frames { min(age + 1, oldest) }

pub fn nearest_note(pitch: Pitch) -> Note {
  claim -50 <= pitch - 100 * result < 50

  (pitch + 50) / 100
}

// Whether two pitches are no more than `cents` apart.
pub fn is_within(cents: Int, a: Pitch, b: Pitch) -> Bool { (a - b).abs() <= cents }

// Whether they're less than `cents` apart.
pub fn is_closer_than(cents: Int, a: Pitch, b: Pitch) -> Bool { (a - b).abs() < cents }

// Whether `high` is within `cents` of `low` or of one of its harmonics.
pub fn is_harmonic(high: Int, low: Int, cents: Int) -> Bool {
  ratio = ((F64(high) - F64(low)) / 1200.0).exp2()
  (1200.0 * (ratio / max(ratio.round(), 1.0)).log2()).abs() <= F64(cents)
}
