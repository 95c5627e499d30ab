// Recognizes one string that passes for a pair, because it bends, warbles or fades.

import ./clues { Clues }
import ./pairs { Pair }
import ./readings { agreeing_cents, far_cents, one_string_mismatch }
import ./units { is_harmonic, is_within }

// A fast bend covers up to this much within a pair's span.
const bend_cents = 250

// A warble of 3 Hz puts the lowest string's two planes nearly this far apart.
const warble_cents = 140

pub fn may_be_one_string(pair: Pair, clues: Clues) -> Bool {
  is_bend =
    may_be_bend(pair, clues) or may_be_stiff_bend(pair, clues) or may_be_low_bend(pair, clues)
  (is_bend and clues.attack is none) or may_be_warble(pair, clues)
}

// One string that's bending fits a pair of neighbors a little better than it does one pitch.
pub fn may_be_bend(pair: Pair, clues: Clues) -> Bool {
  fresh = clues.fresh else return false
  is_within(bend_cents, pair.known.pitch, pair.other.pitch)
    and pair.mismatch >= fresh.mismatch / 6.0
}

// A stiff one can fit them far better. But it still reads exactly, and the note has kept up with
// it.
fn may_be_stiff_bend(pair: Pair, clues: Clues) -> Bool {
  fresh = clues.fresh else return false
  is_within(bend_cents, pair.known.pitch, pair.other.pitch)
    and pair.mismatch >= fresh.mismatch / 80.0
    and fresh.is_exact()
    and clues.is_held_near(fresh.pitch, agreeing_cents)
}

// As a low one comes to rest, it fits them all but exactly. But so does one pitch, and the wave has
// had no jolt.
fn may_be_low_bend(pair: Pair, clues: Clues) -> Bool {
  fresh = clues.fresh else return false
  is_within(bend_cents, pair.known.pitch, pair.other.pitch)
    and fresh.mismatch < one_string_mismatch
    and clues.is_calm
}

// A low string's two planes are a pair of neighbors, but the second was never picked.
fn may_be_warble(pair: Pair, clues: Clues) -> Bool {
  is_close = is_within(warble_cents, pair.known.pitch, pair.other.pitch)
  is_close and clues.is_calm and not pair.known.is_muted
}

// Whether the note has faded to one of its harmonics, with no other string picked. A vibrato makes
// that fit a pair.
pub fn has_only_faded(clues: Clues) -> Bool {
  own = clues.reading else return false
  fresh = clues.fresh else return false
  clues.carries_on
    and not clues.may_be_shared
    and own.is_exact()
    and own.mismatch < fresh.mismatch
    and is_harmonic(fresh.pitch, own.pitch, 50)
    and fresh.pitch > own.pitch + far_cents
}
