// Follows a note's level as it fades, and after the note has ended, so that its string doesn't
// start another by coming back from a dip. A string beats by itself, so this needs no noise.

import ./beats { Beats, Tail }
import ./meter { Levels }
import ./noise { Noise, beat_swing, is_faint, is_hushed, low_level }
import ./settings { Config }
import ./units { Pitch, is_within }

// Noise may pull a note's last readings, and those of its comeback, this far apart.
const comeback_cents = 150

pub type Fade {
  config: Config,
  levels: Levels = Levels {},
  beats: Beats = Beats.new(),
  // Where the latest note was when it last sounded, if it was faint enough for a dip to end it.
  faint_pitch: Pitch? = none,
  pub readonly tail: Tail? = none,
}

pub fn Fade.new(config: Config) -> Fade { Fade { config } }

// A note has started.
pub fn Fade.start(edit self) { (@beats, @tail) = (Beats.new(), none) }

// The note at `pitch` is ending for having stayed under the gate, though it may still be heard.
pub fn Fade.cut_short(edit self, pitch: Pitch) { @tail = @beats.tail(pitch) }

// The note at `pitch` is ending for being silent. If it has faded there cleanly, that may be a dip.
pub fn Fade.fall_silent(edit self, pitch: Pitch, noise: Noise) {
  if not noise.is_impure() and not @levels.has_dropped() { @tail = @beats.tail(pitch) }
}

// Takes in each frame's levels, once the noise has.
pub fn Fade.measure(edit self, levels: Levels, noise: Noise) {
  if is_hushed(levels, @config.gate) { self = Fade.new(@config) }

  @levels = levels
  @beats.measure(levels, low_level * @config.gate)
  @tail = @tail?.aged(levels, @config.gate, @beats)

  // A string that has sunk into the noise is gone, and mustn't keep a swell waiting.
  if noise.is_all_that_is_left() { @tail = none }
}

// Takes in a frame of the note that's sounding at `held`.
pub fn Fade.follow(edit self, held: Pitch) {
  @faint_pitch = if is_faint(@levels, @config.gate) { held } else { none }
}

// Whether a note that had faded has risen by more than a beat. Hiss can hide the treble of a pick.
pub fn Fade.has_revived(self, noise: Noise) -> Bool {
  noise.is_impure()
    and @beats.has_dipped()
    and @beats.trough < 2.0 * @config.gate
    and @levels.now > 1.4 * @beats.trough + beat_swing * @config.gate
    and not @beats.explain(@levels.now)
}

// Whether a sound may be just the last note, beating with the noise or with itself. `is_picked` is
// for a pick that has jolted that note's wave.
pub fn Fade.is_comeback(self, pitch: Pitch, is_picked: Bool, noise: Noise) -> Bool {
  // Noise can jolt a faint wave and raise its treble, but not make its level step too.
  is_in_noise = noise.may_hide_last_note()
  if @tail is some(tail) {
    if is_picked and (tail.has_stepped or not is_in_noise) { return false }
    if is_within(comeback_cents, pitch, tail.pitch) and tail.explains(@levels.now) { return true }
  }

  if is_in_noise { return true }

  faded = @faint_pitch else return false
  is_within(comeback_cents, pitch, faded) and @beats.explain(@levels.now)
}
