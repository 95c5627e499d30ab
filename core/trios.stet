// Notices a third string beside the note and a quiet one.
//
// A pair can't be taken apart with another string in it. But the quiet one holds still, so it can
// be left out of the sound for as long as there may be three, and what's left is a change of string
// like any other. That costs a cycle of delay and hides the quiet string, so it's done only then.

import ./background { Background }
import ./pairs { Pairs }
import ./periods { Candidate }
import ./readings { exact_mismatch, own_mismatch }
import ./settings { frame_ms }
import ./sound { Sound }
import ./units { Frames, Pitch, older }

// The note and the quiet string explain the sound if the note fits this well without that.
const explained_mismatch: F32 = 0.01

// Neighbors blend into one pitch each time that they beat, so that has to last.
const explained_frames = 30 / frame_ms

// With less than this share left, all of the sound is at the quiet string's period.
const min_share: F32 = 0.02

// With less than this, the note may just be crossing one of its harmonics.
const crossing_share: F32 = 0.1

// A note that's bent near it has less than this left, and is read worse without the quiet string
// than with it. But then the whole sound still fits one string this well.
const near_share: F32 = 0.45
const bent_mismatch: F32 = 0.1

// A fit that ends up this far off has found some other string. The quiet one doesn't bend, and a
// note that's 31 cents from its seventh harmonic mustn't pass for it.
const note_cents = 50
const quiet_cents = 20

// What's unexplained grows by less than this in a frame as a bend begins, and a pick far outdoes
// that.
const recent_growth: F32 = 1.3
const sudden_ratio: F32 = 4.0
const least_unexplained: F32 = 0.0001

// A note is bending once it has been this far from its recent mean for longer than a pick pulls it.
const bending_cents = 10.0
const mean_weight = 0.1
const pull_frames = 6 / frame_ms

// As the quiet string beats with the note, the whole sound's mismatch peaks at least this often.
const peak_decay: F32 = 0.98

pub type Trio {
  // How long the two strings have explained the sound, unless there's no sign of a third.
  explained_for: Frames? = none,
  // The whole sound repeats worse than the quiet string made it, and than all else explains.
  pub readonly is_quiet_picked: Bool = false,
  // How well the note fitted without the quiet string, just before any third came.
  pub readonly background: Background = Background.new(),
  // What the two have lately left unexplained, and the worst that the whole sound has fitted.
  recent: F32 = 0.0,
  peak: F32 = 0.0,
  mean_pitch: F64,
  bending_for: Frames = 0,
}

pub fn Trio.new(note: Pitch = 0) -> Trio { Trio { mean_pitch: F64(note) } }

// Whether there may be three strings.
pub fn Trio.is_heard(self) -> Bool { @explained_for is not none }

// Takes in a frame of the whole sound. `is_changing` says that two strings are being followed.
pub fn Trio.step(
  edit self,
  note: Pitch,
  quiet: Pitch,
  is_picked: Bool,
  is_changing: Bool,
  edit pairs: Pairs,
  sound: Sound,
  candidates: [Candidate],
) {
  whole = own_mismatch(candidates, note)
  share = min(pairs.share_without(sound, quiet), 1.0)
  mismatch = pairs.misfit_beside(sound, note, note_cents, quiet)
  is_explained = mismatch < explained_mismatch
  is_sudden = @follow(note, mismatch * share) and share > crossing_share
  if not @is_heard() and (is_explained or not (is_picked or is_sudden)) {
    @background.grow()
    @background.limit(mismatch)
    @peak = max(peak_decay * @peak, whole)
    return
  }

  @is_quiet_picked = whole > 3.0 * @peak + 2.0 * mismatch * share

  // Canceling the note may leave just the quiet string, however loud that has become.
  is_pair =
    not is_changing and pairs.misfit_beside(sound, quiet, quiet_cents, note) < exact_mismatch
  may_be_bend = not is_picked and not is_changing and share < near_share and whole < bent_mismatch
  frames = if is_explained and not is_changing { older(@explained_for else 0) } else { 0 }
  @explained_for = if is_pair or may_be_bend or share < min_share or frames >= explained_frames {
    none
  } else {
    frames
  }
}

// Returns whether what's unexplained has leaped up, and not because the note is bending.
fn Trio.follow(edit self, note: Pitch, unexplained: F32) -> Bool {
  is_still = (F64(note) - @mean_pitch).abs() < bending_cents
  @bending_for = if is_still { 0 } else { older(@bending_for) }
  @mean_pitch += mean_weight * (F64(note) - @mean_pitch)
  recent = replace(edit @recent, min(recent_growth * @recent, unexplained) + least_unexplained)
  unexplained > sudden_ratio * recent and @bending_for <= pull_frames
}

// A note has started.
pub fn Trio.start(edit self, note: Pitch) { @mean_pitch = F64(note) }
