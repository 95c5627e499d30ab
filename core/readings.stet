// Chooses which of the candidate periods is the note that's being played.

import ./periods { Candidate }
import ./units { Frames, Pitch, is_closer_than, is_within, oldest }

pub data Reading {
  pitch: Pitch,
  // How much of the latest sound it was measured on. A step in pitch is smeared over as long.
  span: Frames,
  mismatch: F32,
  trust: Trust = :usual,
  // How many cents noise may have moved it by.
  blur: Blur = 0,
}

pub type Blur = Int where 0 <= it <= 200

// A usual reading can start a note once it has settled. A doubted one may be of two strings, or of
// a string and noise.
pub type Trust = doubted | usual | settled

pub const exact_mismatch: F32 = 0.02
pub const clear_mismatch: F32 = 0.15

// A reading this good is of one string, even just after a pick.
pub const one_string_mismatch: F32 = 0.0015

// Two ways of reading one string agree this well, and two frames of a steady one do.
pub const agreeing_cents = 30
pub const same_string_cents = 20

// Strings this close may blend convincingly into one pitch between them.
pub const close_blend_cents = 300

// Whether the sound repeats so exactly that this is very unlikely to be a harmonic of a lower note.
pub fn Reading.is_exact(self) -> Bool { @mismatch <= exact_mismatch }

// Whether it's good enough to start a note, and not just to carry one on.
pub fn Reading.is_clear(self) -> Bool { @mismatch <= clear_mismatch and @trust is not :doubted }

pub fn Reading.doubted(self) -> Reading { Reading { ..self, trust: :doubted } }
pub fn Reading.settled(self) -> Reading { Reading { ..self, trust: :settled } }

// Returns the highest pitch that fits about as well as any, since every multiple of a note's period
// fits too. Only the latest `age` frames belong to the note.
pub fn fresh_reading(candidates: [Candidate], age: Frames) -> Reading? {
  best = best_mismatch(candidates, found => found.span <= age)
  limit = min(1.5 * best + exact_mismatch, clear_mismatch)
  reading_of(try candidates.first_where(found => found.span <= age and found.mismatch <= limit))
}

// The low note that two strings share is well below either of them.
pub const far_cents = 600

// Higher pitches than a reading's that account for most of the sound, from the highest down. One of
// them is the note if the reading is only where it and something quieter both repeat.
pub type Leads = [Reading?; max_leads]
const max_leads = 3
pub const no_leads: Leads = [none; max_leads]

// What a quiet string can add to a mismatch.
const quiet_mismatch: F32 = 0.12

pub fn leads_above(reading: Reading?, candidates: [Candidate], age: Frames) -> Leads {
  floor = if reading is some(low) { low.pitch + far_cents } else { 0 }
  best = best_mismatch(candidates, found => found.pitch > floor and found.span <= age)
  limit = min(best + quiet_mismatch, held_mismatch)
  var leads = no_leads, count: Size = 0
  for found in candidates {
    if count < max_leads and found.pitch > floor and found.span <= age and found.mismatch <= limit {
      leads[count] = reading_of(found)
      count += 1
    }
  }

  leads
}

// A note that has a quiet string beside it usually fits better than this.
const below_mismatch: F32 = 0.08

// The octave below a reading, if that fits too.
pub fn octave_below(reading: Reading?, candidates: [Candidate], age: Frames) -> Reading? {
  pitch = try Pitch.of((try reading).pitch - 1200)
  reading_of(
    try candidates.first_where(
      found => is_closer_than(70, found.pitch, pitch)
        and found.span <= age
        and found.mismatch < below_mismatch
    )
  )
}

// A note that's sounding keeps its pitch through more noise than it takes to start one.
const held_mismatch: F32 = 0.3

// A candidate this close to the sounding pitch is that note, and not one of its harmonics.
pub const nearby_cents = 300

// How badly the sound repeats at the period of a note that's at `pitch`.
pub fn own_mismatch(candidates: [Candidate], pitch: Pitch) -> F32 {
  own = candidates.min_by(found => (found.pitch - pitch).abs()) else return 1.0
  if is_within(nearby_cents, own.pitch, pitch) { own.mismatch } else { 1.0 }
}

// How well the sounding note's own period fits, and how well the best of the higher pitches does.
type Mismatches { own: F32, overtone: F32 }

// What the sounding note has been like lately.
//
// One frame can't tell a jump up an octave from a fundamental that has faded, or a jump down from
// a lower string that rings in sympathy. But those take time, and a jump doesn't.
pub type History {
  mean: Mismatches? = none,
  // A mean of the overtone's fit that looks back only about 10 ms.
  recent_overtone: F32? = none,
  // The note has been the best reading of a sound that repeated exactly. Until then it may be just
  // where a chord, or a string and a scratch, happened to repeat.
  is_confirmed: Bool = false,
  // After a pick, the sound may be of a string and one at its harmonic. It's not if the overtone
  // then fits worse than this, since such a string can only make it fit better.
  shared_limit: F32? = none,
}

// The mean looks back about 30 ms, and only at frames where some period fitted this well.
const history_weight: F32 = 0.065
const recent_weight: F32 = 0.2
const clean_mismatch: F32 = 0.05

// Changes from the mean that are too sudden for anything but a new note.
const sudden_overtone: F32 = 0.25
const sudden_misfit: F32 = 0.1

// A muted string takes the overtone's mismatch down to this much of its recent mean, however little
// of the sound it was. A fading fundamental is too slow to.
const muted_ratio: F32 = 0.25

// A gentle mute, of a factor of e in 60 ms, takes that recent mean under this much of the longer
// one. So does a fundamental that fades nearly as fast, but then nothing has been picked.
const gently_muted_ratio: F32 = 0.45

pub fn History.new() -> History { History {} }

// Something has been picked while the note's string rang.
pub fn History.hear_pick(edit self) {
  @shared_limit = @shared_limit else (2.0 * (@recent_overtone else 1.0) + exact_mismatch)
}

pub fn History.may_be_shared(self) -> Bool { @shared_limit is not none }

// Forgets what the sound has been like, but not that it may be of two strings.
pub fn History.restart(edit self) { self = History { shared_limit: @shared_limit } }

// Reads the pitch while a note is sounding at `held`, and prefers that note's own octave. In noise,
// any repetition at its pitch will do.
pub fn History.read(
  edit self,
  candidates: [Candidate],
  held: Pitch,
  is_noisy: Bool = false,
) -> Reading? {
  fresh = fresh_reading(candidates, oldest)
  own = candidates.min_by(candidate => (candidate.pitch - held).abs()) else return fresh
  is_lost = own.mismatch > held_mismatch and not is_noisy
  if not is_within(nearby_cents, own.pitch, held) or is_lost { return fresh }

  fit = Mismatches {
    own: own.mismatch,
    overtone: best_mismatch(candidates, found => found.pitch > own.pitch),
  }

  mean = @mean else fit
  recent = @recent_overtone else fit.overtone
  has_leaped = mean.overtone - fit.overtone >= sudden_overtone
    or fit.own - mean.own >= sudden_misfit
    or (recent > exact_mismatch and fit.overtone < muted_ratio * recent)
    or (@shared_limit is not none and recent < gently_muted_ratio * mean.overtone)
  if fresh is some(best) and best.is_exact() {
    if best.pitch == own.pitch {
      @is_confirmed = true
    } else if has_leaped or (best.pitch > own.pitch and not @is_confirmed) {
      return fresh
    }
  }

  if best_mismatch(candidates, _ => true) <= clean_mismatch {
    if @shared_limit is some(limit) and fit.overtone > limit { @shared_limit = none }
    @recent_overtone = recent + recent_weight * (fit.overtone - recent)
    @mean = Mismatches {
      own: mean.own + history_weight * (fit.own - mean.own),
      overtone: mean.overtone + history_weight * (fit.overtone - mean.overtone),
    }
  }

  reading_of(own)
}

fn best_mismatch(candidates: [Candidate], counts: fn(Candidate) -> Bool) -> F32 {
  var best: F32 = 1.0
  for candidate in candidates {
    if counts(candidate) { best = min(best, candidate.mismatch) }
  }

  best
}

fn reading_of(candidate: Candidate) -> Reading {
  Reading { pitch: candidate.pitch, span: candidate.span, mismatch: candidate.mismatch }
}
