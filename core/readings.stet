// Chooses which of the candidate periods is the note that's being played.

import ./periods { Candidate }
import ./units { Frames, Pitch }

pub data Reading {
  pitch: Pitch,
  // How much of the latest sound it was measured on. A step in pitch is smeared over as long.
  span: Frames,
  // The sound repeats so exactly that it's very unlikely to be a harmonic of a lower note.
  is_exact: Bool,
}

const exact_mismatch: F32 = 0.02
const clear_mismatch: F32 = 0.15

// Returns the highest pitch that fits about as well as any, since every multiple of a note's period
// fits too. Only the latest `age` frames belong to the note.
pub fn fresh_reading(candidates: [Candidate], age: Frames) -> Reading? {
  var best: F32 = 1.0
  for candidate in candidates {
    if candidate.span <= age { best = min(best, candidate.mismatch) }
  }

  limit = min(1.5 * best + exact_mismatch, clear_mismatch)
  reading_of(try candidates.first_where(found => found.span <= age and found.mismatch <= limit))
}

// A note that's sounding keeps its pitch through more noise than it takes to start one.
const held_mismatch: F32 = 0.3

// A candidate this close to the sounding pitch is that note, and not one of its harmonics.
const nearby_cents = 300

// What the sounding note has been like lately.
//
// A note an octave up repeats at the old note's period too, so one frame can't tell a jump there
// from a fundamental that has faded. But fading takes time, and a jump doesn't.
pub type History {
  // A running mean of how well the best of the higher pitches has fitted.
  overtone_mismatch: F32? = none,
}

// The mean looks back about 30 ms, and only at frames where the note was this clean.
const history_weight: F32 = 0.065
const clean_mismatch: F32 = 0.05

// An overtone that fitted this badly just now hasn't been uncovered by fading.
const absent_mismatch: F32 = 0.25

pub fn History.new() -> History { History {} }

// Reads the pitch while a note is sounding at `held`, and prefers that note's own octave.
pub fn History.read(edit self, candidates: [Candidate], held: Pitch) -> Reading? {
  fresh = fresh_reading(candidates, Int.max_value())
  own = candidates.min_by(candidate => (candidate.pitch - held).abs()) else return fresh
  if (own.pitch - held).abs() > nearby_cents or own.mismatch > held_mismatch { return fresh }

  var overtone: F32 = 1.0
  for candidate in candidates {
    if candidate.pitch > own.pitch { overtone = min(overtone, candidate.mismatch) }
  }

  lately = @overtone_mismatch else overtone
  if overtone <= exact_mismatch and lately >= absent_mismatch { return fresh }
  if own.mismatch <= clean_mismatch {
    @overtone_mismatch = lately + history_weight * (overtone - lately)
  }

  reading_of(own)
}

fn reading_of(candidate: Candidate) -> Reading {
  Reading {
    pitch: candidate.pitch,
    span: candidate.span,
    is_exact: candidate.mismatch <= exact_mismatch,
  }
}
