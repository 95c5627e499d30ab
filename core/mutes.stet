// Keeps a mute from bending the note.
//
// A wave that dies within a few cycles repeats best at the wrong lag, and as even a slow one sinks,
// hum or a quiet string pulls its readings about. So once a note starts to fade faster than it did,
// it stays where it stood, unless the string moves by more than a reading can be out. That's only a
// matter of its bend. The next note is still decided on the readings as they are.

import ./meter { Levels }
import ./motion { fret_cents }
import ./readings { Blur, Reading, nearby_cents }
import ./settings { frame_ms }
import ./units { Frames, Pitch, is_within, older }

// A mute takes a steady note's gain under this much of the least that it was lately. A note that's
// moving needs a sheer fall, since a beat's dip mustn't hold up its bend.
const steeper_ratio = 0.9
const sheer_ratio = 0.7
const unbent_cents = 25

// Where it stood is its mean pitch over this long. After a sheer fall it goes back there only if it
// had rested.
const resting_cents = 10
const resting_frames = 24 / frame_ms

// A palm-muted note's gain is no less than this.
const min_usual_gain = 0.75

// Beats can hide a gentle mute's gain. But in this long it shows in a `Levels`, whose ratio is over
// the first of these while a note rings, and under the second while it falls.
const gentle_frames = 40 / frame_ms
const level_held_ratio = 0.75
const level_falling_ratio = 0.65

const moment_count = 2 * gentle_frames

// After a fall this deep, what's left of the string still blends with what's beside it for a while.
const deep_ratio = 0.35
const lingering_frames = 150 / frame_ms

// After one this deep, a reading that's a fret away is of what's beside it, or of the next note.
const dead_ratio = 0.15

// A reading is out by up to this many cents, times the root of what one string leaves unexplained.
const cents_per_misfit = 600.0

// An error or a move that's no more than this doesn't matter.
const slight_cents = 10.0

// The sounding note in one frame.
pub data Moment {
  pitch: Pitch,
  // How much of its level is left from one cycle to the next.
  gain: F64,
  levels: Levels,
  // How long it has had no reading of its own.
  unheard: Frames,
  // How many cents noise makes its pitch wobble by.
  blur: Blur,
}

// Where the note stood and how loud it was, and the gain under which it's still falling.
type Hold {
  pitch: Pitch,
  level: F64,
  gain: F64,
  since_fall: Frames = 0,
  // This frame's reading is spoiled, so the note is kept at `pitch`.
  is_keeping: Bool = false,
}

// The trail is newest first.
pub type Mutes { trail: [Moment; moment_count]? = none, hold: Hold? = none }

pub fn Mutes.new() -> Mutes { Mutes {} }

pub fn Mutes.is_holding(self) -> Bool { @hold is not none }

// The pitch that the note is kept at in the latest frame, unless its reading can be followed.
pub fn Mutes.kept_at(self) -> Pitch? {
  hold = try @hold
  if hold.is_keeping { hold.pitch } else { none }
}

// Takes in each frame of a note whose cycle is this long. The note isn't kept in that frame unless
// `keep_in_tune` is called next.
pub fn Mutes.follow(edit self, now: Moment, cycle: Frames, gate: F64) {
  if @trail is none { @trail = [now; moment_count] }
  edit trail = @trail else return
  for age in reverse 1..moment_count { trail[age] = trail[age - 1] }
  trail[0] = now
  if edit @hold is some(hold) { hold.is_keeping = false }
  @hold = if @hold is some(hold) { hold.aged(now, gate) } else { find_mute(trail, cycle) }
}

fn find_mute(trail: [Moment; moment_count], cycle: Frames) -> Hold? {
  now = trail[0]
  age = cycle.clamp(4, gentle_frames)

  // Another string is taking over: the note had already been lost, or the sound is far louder.
  if now.unheard > age or now.levels.has_leaped() { return none }

  usual = (try trail[age..].min_by(earlier => earlier.gain)).gain.clamp(min_usual_gain, 1.0)
  rest = trail[age..age + resting_frames]
  hold = Hold { pitch: mean_pitch(rest), level: now.levels.earlier, gain: usual * steeper_ratio }
  is_steady = stays_within(unbent_cents + now.blur, hold.pitch, trail)
  if is_steady and now.gain < hold.gain { return hold }
  if max(now.gain, trail[1].gain) < usual * sheer_ratio {
    had_rested = stays_within(resting_cents + now.blur, hold.pitch, rest)
    return if had_rested { hold } else { Hold { ..hold, pitch: now.pitch } }
  }

  before = trail[gentle_frames..gentle_frames + resting_frames]
  was_ringing = before[0].is_ringing() and before[resting_frames / 2].is_ringing()
  if is_steady and was_ringing and now.is_falling() {
    Hold { ..hold, pitch: mean_pitch(before) }
  } else {
    none
  }
}

fn mean_pitch(moments: [Moment]) -> Pitch {
  (moments.sum(moment => F64(moment.pitch)) / F64(moments.size)).round().to_int_clamped(0, 12_700)
}

fn stays_within(cents: Int, pitch: Pitch, moments: [Moment]) -> Bool {
  moments.all(moment => is_within(cents, moment.pitch, pitch))
}

fn Moment.is_ringing(self) -> Bool {
  min(@levels.now, @levels.earlier) > level_held_ratio * max(@levels.now, @levels.earlier)
}

fn Moment.is_falling(self) -> Bool { @levels.now < level_falling_ratio * @levels.earlier }

// The hold a frame later, unless it's over.
fn Hold.aged(self, now: Moment, gate: F64) -> Hold? {
  if now.gain < @gain or now.is_falling() { return Hold { ..self, since_fall: 0 } }

  level = now.levels.now
  lingers = level < deep_ratio * @level and (@since_fall < lingering_frames or level < gate)
  if lingers { Hold { ..self, since_fall: older(@since_fall) } } else { none }
}

// Keeps the note where it stood, unless the reading can be followed. `alone` is how that fits as
// one fading string, if it's over the gate.
pub fn Mutes.keep_in_tune(edit self, heard: Reading?, alone: Reading?) {
  edit hold = @hold else return

  // A quick mute may leave nothing to read by the time that it's noticed.
  hold.is_keeping = heard is none
  reading = heard else return
  moved = (reading.pitch - hold.pitch).abs()
  if moved > nearby_cents { return }

  error = alone.map(fit => error_of(reading, fit)) else F64.infinity()
  is_rough = reading.trust is :doubted or error > max(F64(moved), slight_cents)
  is_dead = @trail is some(trail) and trail[0].levels.now < dead_ratio * hold.level
  hold.is_keeping = is_rough or (is_dead and moved >= fret_cents)
  if not hold.is_keeping and F64(moved) > slight_cents { self = Mutes.new() }
}

// A reading that's past a quiet string may fit far better than one string alone does.
fn error_of(reading: Reading, fit: Reading) -> F64 {
  min(cents_for(reading), cents_for(fit) + 1.5 * F64((fit.pitch - reading.pitch).abs()))
}

fn cents_for(reading: Reading) -> F64 { cents_per_misfit * F64(max(reading.mismatch, 0.0)).sqrt() }
