// Tells a pushed string from a jump between frets.
//
// A reading is measured over a stretch of sound, so even an instant jump shows as a short glide.
// But that glide covers a fret within the one stretch, and then stops. A bend either takes longer
// to cover a fret, or keeps on moving.

import ./readings { Reading }
import ./settings { frame_ms }
import ./units { Frames, Pitch, is_closer_than, older }

// A move is big enough to be a fret if it's this far, since neither end is read exactly.
pub const fret_cents = 70

// A fast bend is over once it moves less than this in a stretch.
const calm_cents = 35

// A note that's at rest may move this far in a stretch, which is no sign of a bend.
const wobble_cents = 10

// From one frame to the next, even a fast bend on a low string moves less than this.
const max_glide_step = 100

// As one string gives way to its neighbor, the readings slide between them as they do in a bend.
// But they fit this much worse than they did before.
const crossfade_mismatch: F32 = 0.07
const mismatch_growth: F32 = 0.002
const max_crossfade_cents = 250

// A finger takes some time to land, so even on high notes a jump may be smeared this long.
const min_smear = 16 / frame_ms
const max_smear = 64 / frame_ms
type Smear = Int where min_smear <= it <= max_smear

const trail_size = 2 * max_smear

// How long the pitch has to rest at a new fret. A leap of about an octave or more is what a mistake
// looks like, so it has to last longer.
const rest_frames = 8 / frame_ms
const leap_frames = 30 / frame_ms
const leap_cents = 1050

pub type Verdict = bending | undecided | jumped

type State =
  | steady
  // The pitch has left `from` fast enough to be a jump, and hasn't yet shown whether it is one.
  | in_doubt(Doubt)
  // A fast move turned out to be a bend, and isn't over.
  | gliding

type Doubt {
  from: Pitch,
  latest: Pitch,
  // How long the readings have followed on from each other without a break.
  unbroken: Frames = 0,
}

pub type Motion {
  // The pitch that was being followed in each recent frame, newest first.
  trail: [Pitch; trail_size],
  // How well the readings that were followed have fitted lately. It's slow to rise.
  mismatch: F32 = 0.0,
  state: State = :steady,
}

pub fn Motion.new(pitch: Pitch) -> Motion {
  claim result.is_steady() and result.pitch() == pitch

  Motion { trail: [pitch; trail_size] }
}

pub spec fn Motion.is_steady(self) -> Bool { @state is :steady }

// Whether a reading is under 70 cents from every pitch that was followed during its own span, and
// during the last 16 ms.
pub spec fn Motion.is_smooth(self, reading: Reading) -> Bool {
  every age, earlier in @trail {
    if age < reading.span or age * frame_ms < 16 { (reading.pitch - earlier).abs() < 70 }
  }
}

// Where the pitch was before a fast move that hasn't yet shown whether it's a jump.
pub spec fn Motion.origin(self) -> Pitch? {
  if @state is :in_doubt(doubt) { doubt.from } else { none }
}

// How long that move has looked like a bend.
pub spec fn Motion.unbroken(self) -> Int {
  if @state is :in_doubt(doubt) { doubt.unbroken } else { 0 }
}

// Whether a fast move has come to rest a fret or more away. A rest is at least 10 ms, and over
// half of the reading's span, but 30 ms after a leap of about an octave.
pub spec fn Motion.has_landed(self, reading: Reading, rested: Frames) -> Bool {
  from = @origin() else return false
  distance = (reading.pitch - from).abs()
  rest_ms = if distance >= 1050 { 30 } else { frame_ms * (reading.span.clamp(8, 32) / 2 + 1) }
  distance >= 70 + reading.blur and frame_ms * rested >= rest_ms
}

// Whether the pitch has been within 5 cents of `pitch` for as long as is on record, which is 128
// ms.
pub spec fn Motion.rests_at(self, pitch: Int) -> Bool {
  @is_steady() and every earlier in @trail { (earlier - pitch).abs() <= 5 }
}

// The latest pitch that was taken as the note's own.
pub fn Motion.pitch(self) -> Pitch { @trail[0] }

// `rested` is how long the readings have stayed where this one is.
pub fn Motion.step(edit self, reading: Reading?, rested: Frames) -> Verdict {
  claim if reading is some(next) and (old self).is_steady() and (old self).is_smooth(next) {
    result is :bending and @is_steady() and @pitch() == next.pitch
  }

  claim (result is :jumped) == (reading is some(next) and (old self).has_landed(next, rested))

  // A sudden step of a fret isn't followed as a bend, but held in doubt.
  claim if reading is some(next) and (old self).rests_at((old self).pitch()) {
    if (next.pitch - (old self).pitch()).abs() >= 85 + next.blur {
      result is :undecided and @origin() is some(from) and (from - @pitch()).abs() <= 5
    }
  }

  heard = reading else {
    if edit @state is :in_doubt(doubt) { doubt.unbroken = 0 }
    @extend(@pitch())
    return :undecided
  }

  verdict = @judge(heard, rested)
  if verdict is :bending { @mismatch = min(heard.mismatch, @mismatch + mismatch_growth) }
  @extend(if verdict is :bending { heard.pitch } else { @pitch() })
  verdict
}

fn Motion.judge(edit self, reading: Reading, rested: Frames) -> Verdict {
  pitch = reading.pitch
  smear = reading.span.clamp(min_smear, max_smear)
  match @state {
    :steady => {
      reach = fret_cents + reading.blur + @momentum(pitch, smear)
      if @stays_within(reach, pitch, smear) { return :bending }
      @state = :in_doubt(Doubt { from: @trail[smear - 1], latest: pitch })
      :undecided
    }
    :gliding => {
      if not is_closer_than(max_glide_step, pitch, @pitch()) {
        @state = :in_doubt(Doubt { from: @pitch(), latest: pitch })
        return :undecided
      }

      if @stays_within(calm_cents, pitch, smear) { @state = :steady }
      :bending
    }
    :in_doubt(doubt) => @resolve(doubt, reading, smear, rested)
  }
}

fn Motion.resolve(
  edit self,
  doubt: Doubt,
  reading: Reading,
  smear: Smear,
  rested: Frames,
) -> Verdict {
  pitch = reading.pitch
  distance = (pitch - doubt.from).abs()

  // A low note's reading moves once a cycle, so a shorter pause than that isn't a rest.
  needed = if distance >= leap_cents { leap_frames } else { max(rest_frames, smear / 2 + 1) }
  if rested >= needed {
    if distance >= fret_cents + reading.blur { return :jumped }
    self = Motion.new(pitch)
    return :bending
  }

  // By now a jump would have crossed the rest of the stretch, and rested.
  is_crossfade =
    distance < max_crossfade_cents and reading.mismatch > @mismatch + crossfade_mismatch
  follows_on = not is_crossfade and is_closer_than(max_glide_step, pitch, doubt.latest)
  unbroken = if follows_on { older(doubt.unbroken) } else { 0 }
  if unbroken >= smear / 2 + needed {
    @state = :gliding
    return :bending
  }

  @state = :in_doubt(Doubt { ..doubt, latest: pitch, unbroken })
  :undecided
}

// How much of a move toward `pitch` is only a bend carrying on. A bend eases in, so that's twice as
// far as it moved in the stretch before this one.
fn Motion.momentum(self, pitch: Pitch, smear: Smear) -> Size {
  from = @trail[smear - 1]
  drift = from - @trail[2 * smear - 1]
  moved = max(if pitch > from { drift } else { -drift }, 0)
  if moved > wobble_cents { 2 * moved } else { moved }
}

fn Motion.stays_within(self, cents: Int, pitch: Pitch, smear: Smear) -> Bool {
  @trail[..smear].all(earlier => is_closer_than(cents, pitch, earlier))
}

fn Motion.extend(edit self, pitch: Pitch) {
  for age in reverse 1..trail_size { @trail[age] = @trail[age - 1] }
  @trail[0] = pitch
}
