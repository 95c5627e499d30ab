// Keeps hum and hiss that are under the gate from passing for the player.
//
// As a string fades, they become a large share of the sound. Its readings get rough and wobble, its
// level and treble rise and fall as the two beat, and the sum may repeat best at a lower note.
// A string that has nothing beside it gives no sign of noise, and then little of this applies.

import ./meter { Levels }
import ./readings { Blur, Reading, exact_mismatch }
import ./settings { Config, frame_ms }
import ./units { Frames, older }

// These levels are multiples of the gate. Noise is at least 6 dB under it.
const max_noise = 0.5

// Under this level, there's no noise that could matter.
const hushed_level = 0.15

// The sound is low when it's 3 dB over the loudest noise, so that the string is no louder than
// that. A beat is lower than this only briefly, so low sound that lasts is a string that's drowned,
// and then the noise alone.
pub const low_level = 0.68
const drowned_frames = 60 / frame_ms
const noise_alone_frames = 100 / frame_ms
const steady_noise_frames = 300 / frame_ms

// Beating with the noise moves a string's level by no more than this, with a little for ripple.
pub const beat_swing = 2.4 * max_noise

// So a note that has faded out can come back to this level, for as long as a slow beat takes.
const comeback_level = 1.7
const comeback_frames = 3000 / frame_ms

// A string that has something beside it usually fits worse than this.
const impure_mismatch: F32 = 0.002

// Noise is heard once rough readings outnumber the others by more than a jump's can.
const noisy_mismatch: F32 = 0.012
const heard_roughness = 50 / frame_ms
const max_roughness = 120 / frame_ms

// Three cycles even out most of the wobble, but a bend smears if they take longer than this.
const max_stretch = 40 / frame_ms

// A new note is still rising until its level has held for this long.
const rising_ratio = 1.25
const rising_frames = 12 / frame_ms

// A reading this good is near enough to its pitch, and is no weak fundamental's second harmonic.
const fair_mismatch: F32 = 0.04

pub fn is_hushed(levels: Levels, gate: F64) -> Bool { levels.now / gate < hushed_level }

// Whether the sound is no louder than a note that has faded out can come back.
pub fn is_faint(levels: Levels, gate: F64) -> Bool { levels.now < comeback_level * gate }

pub type Noise {
  config: Config,
  levels: Levels = Levels {},
  // The level before any pick that's under way.
  before: F64 = 0.0,
  low_for: Frames = 0,
  since_rise: Frames = 0,
  // The sound has stayed low, without being hushed, for longer than a swell does.
  is_steady: Bool = false,
  // How long ago a note that had noise beside it ended.
  faded_for: Frames? = none,
  // The mean mismatch of the sounding note's own period, which a brief upset hardly moves.
  usual: F32 = 0.0,
  roughness: Int where 0 <= it <= max_roughness = 0,
  // How long the note's wave and level have changed no more than the noise explains.
  calm_for: Frames = 0,
}

pub fn Noise.new(config: Config) -> Noise { Noise { config } }

// A note has started, on a reading with this mismatch. A faint one may be in the noise already.
pub fn Noise.start(edit self, mismatch: F32) {
  @calm_for = 0
  if exact_mismatch < mismatch < @max_mismatch() {
    (@usual, @roughness) = (max(@usual, mismatch), max(@roughness, heard_roughness))
  }
}

// Takes in each frame's levels.
pub fn Noise.measure(edit self, levels: Levels, is_sounding: Bool, is_picked: Bool) {
  if is_hushed(levels, @config.gate) { self = Noise.new(@config) }

  // A pick that follows the noise alone is no beat.
  is_fresh = is_picked and @low_for > noise_alone_frames
  @faded_for = if is_sounding {
    if @is_impure() { 0 } else { none }
  } else {
    @faded_for.map(older)
  }

  if is_fresh or (@faded_for else 0) > comeback_frames { @faded_for = none }

  @levels = levels
  if not is_picked { @before = levels.earlier }
  level = levels.now / @config.gate
  @low_for = if hushed_level <= level < low_level { older(@low_for) } else { 0 }
  @is_steady = @is_steady or @low_for > steady_noise_frames
  @since_rise = if levels.now > rising_ratio * levels.earlier { 0 } else { older(@since_rise) }
}

// Takes in how well the sounding note repeats. `has_revived` says that it has outgrown a beat.
pub fn Noise.follow(edit self, mismatch: F32, is_picked: Bool, has_revived: Bool) {
  // Well above the gate, what's beside the note can only be a quiet string.
  is_unbroken = mismatch < 0.01 + 4.0 * min(@usual, max(@max_mismatch(), 0.03)) or @is_swamped()
  (low, high) = (min(@levels.now, @levels.earlier), max(@levels.now, @levels.earlier))
  is_level = high < max(1.5 * low, low + beat_swing * @config.gate)
  @calm_for = if is_unbroken and is_level and not has_revived { older(@calm_for) } else { 0 }
  if is_picked { return }

  @usual += 0.04 * (min(mismatch, 2.0 * @usual + impure_mismatch) - @usual)
  @roughness = (@roughness + if mismatch > noisy_mismatch { 1 } else { -1 }).clamp(0, max_roughness)
}

// Whether the latest note has had something beside it.
pub fn Noise.is_impure(self) -> Bool { @usual > impure_mismatch }

// Whether that note sank into the noise long enough ago to be gone.
pub fn Noise.is_all_that_is_left(self) -> Bool { @is_impure() and @low_for > noise_alone_frames }

// Whether it ended lately, and the sound is still no louder than it could beat with the noise.
pub fn Noise.may_hide_last_note(self) -> Bool {
  @faded_for is not none and is_faint(@levels, @config.gate)
}

// Whether noise may hide the note's period, or all but cancel its fundamental.
fn Noise.is_swamped(self) -> Bool { @is_impure() and is_faint(@levels, @config.gate) }

// The most that noise can add to a mismatch at this level. It's twice its share, and it ripples.
fn Noise.max_mismatch(self) -> F32 { F32(2.8 * (max_noise * @config.gate / @levels.now).powi(2)) }

// Whether the note is rough, and faint enough for noise to be why.
pub fn Noise.is_heard(self) -> Bool {
  @roughness > heard_roughness and @max_mismatch() > 2.0 * noisy_mismatch
}

// Whether the string has faded into the noise, which may keep the level from ever being silent.
pub fn Noise.has_drowned(self) -> Bool { @is_heard() and @low_for > drowned_frames }

// How much sound to read a note on, given its cycle and how long it has sounded.
pub fn Noise.stretch(self, cycle: Frames, age: Frames) -> Frames {
  if @is_heard() { min(min(3 * cycle, max_stretch), age + cycle) } else { 0 }
}

// How many cents its readings still wobble by, over that stretch. That goes by the amplitude of the
// noise.
pub fn Noise.blur(self) -> Blur {
  if @is_swamped() { return 100 }
  (200.0 * max(min(@usual, @max_mismatch()) - 0.004, 0.0).sqrt()).to_int_clamped(0, 200)
}

// Whether what seemed to be a pick, this long ago, left the sounding note as it was. That needs no
// noise, since a string's own beats can raise its treble too.
pub fn Noise.explains_pick(self, age: Frames) -> Bool { @calm_for > age }

// Another string has been heard, so its pick was no noise.
pub fn Noise.confirm_pick(edit self) { @calm_for = 0 }

// Corrects or doubts the reading of a new note. `whole` is the mismatch of the whole sound's
// reading, and `lead` is a higher pitch that also fits.
pub fn Noise.vet(self, reading: Reading, whole: F32, lead: Reading?) -> Reading {
  is_rising = @since_rise < rising_frames
  is_noisy = @is_steady or @roughness > heard_roughness or (whole > 0.03 and not is_rising)

  // What's left of the last note counts as noise, so long as a weak fundamental would outweigh it.
  leftover = F32(3.0 * (min(@before, 2.0 * @config.gate) / @levels.now).powi(2))
  margin = max(@max_mismatch(), min(leftover, 0.055))
  higher = lead else reading
  is_ambiguous =
    is_noisy and whole > 0.0005 and lead is not none and higher.mismatch < whole + margin
  is_higher = is_ambiguous and higher.mismatch < margin + 0.01
  best = if is_higher { higher } else { reading }

  // A note that's still rising will soon be clear of the noise.
  is_rough = best.mismatch > fair_mismatch or (is_ambiguous and not is_higher)
  should_wait = is_noisy and is_rising and is_rough and margin > fair_mismatch
  if should_wait { best.doubted() } else { best }
}
