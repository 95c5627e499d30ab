// Chooses which of the candidate periods is the note that's being played.

import ./periods { Candidate }
import ./units { Frames, Pitch }

pub data Reading {
  pitch: Pitch,
  // How much of the latest sound it was measured on. A step in pitch is smeared over as long.
  span: Frames,
  // The sound repeats so exactly that it's very unlikely to be a harmonic of a lower note.
  is_exact: Bool,
}

const exact_mismatch: F32 = 0.02
const clear_mismatch: F32 = 0.15

// Returns the highest pitch that fits about as well as any, since every multiple of a note's period
// fits too. Only the latest `age` frames belong to the note.
pub fn fresh_reading(candidates: [Candidate], age: Frames) -> Reading? {
  var best: F32 = 1.0
  for candidate in candidates {
    if candidate.span <= age { best = min(best, candidate.mismatch) }
  }

  limit = min(1.5 * best + exact_mismatch, clear_mismatch)
  reading_of(try candidates.first_where(found => found.span <= age and found.mismatch <= limit))
}

fn reading_of(candidate: Candidate) -> Reading {
  Reading {
    pitch: candidate.pitch,
    span: candidate.span,
    is_exact: candidate.mismatch <= exact_mismatch,
  }
}
