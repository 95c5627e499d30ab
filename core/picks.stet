// Detects fresh picks, by a sudden rise in the sound's treble that lasts.

import ./filters { Filter, high_pass, low_pass }
import ./meter { FrameCount, Loudness, max_frames }
import ./settings { Config, frame_ms }
import ./units { Frames, older }

// A rise that hasn't yet become a note.
pub data Attack {
  age: Frames,
  // The string is still brighter than it was, so this wasn't just a click.
  has_lasted: Bool,
}

// As ratios of energy, these are about 2 dB and 1 dB.
const rise_ratio = 1.7
const lasting_ratio = 1.3

// A second rise replaces an attack only if it dwarfs it, as a string's release does the scrape
// before it.
const replacing_ratio = 4.0

// A steady note's peaks differ by up to this much, as its bursts drift across the frames.
const peak_ripple_ratio = 1.5

// A little of the bass counts too, for a string that's plucked by a thumb and has no treble.
const bass_share = 0.0005

// How long a pick or a click takes to pass.
const burst_frames = 6 / frame_ms

// An attack that has found no pitch by now was a dead note.
const max_age = 100 / frame_ms

// A note may still be growing for this long after it starts.
const growing_frames = 16 / frame_ms

const history_size = burst_frames + max_frames + 2

pub type Picks {
  rumble_filter: Filter,
  hiss_filter: Filter,
  bass_filter: Filter,
  current: F64 = 0.0,
  // The energy in each finished frame, newest first.
  energies: [F64; history_size] = [0.0; history_size],
  pub readonly attack: Attack? = none,
  energy_before_attack: F64 = 0.0,
  deaf_for: Frames = 0,
}

pub fn Picks.new(config: Config) -> Picks {
  Picks {
    rumble_filter: high_pass(30.0, config.sample_rate),
    hiss_filter: low_pass(5000.0, config.sample_rate),
    bass_filter: high_pass(1500.0, config.sample_rate),
  }
}

pub fn Picks.add(edit self, sample: F64) {
  whole = @hiss_filter.next(@rumble_filter.next(sample))
  treble = @bass_filter.next(whole)
  @current += treble * treble + bass_share * whole * whole
}

// A string's treble comes in one burst per cycle, so a rise has to beat a whole cycle before it.
// That's `own_cycle` for the note that's sounding, and up to `longest_cycle` for a new one.
pub fn Picks.end_frame(
  edit self,
  own_cycle: FrameCount,
  longest_cycle: FrameCount,
  loudness: Loudness,
) {
  for age in reverse 1..history_size { @energies[age] = @energies[age - 1] }
  @energies[0] = replace(edit @current, 0.0)
  if @deaf_for > 0 {
    // The note may be a quiet string that the same stroke brushed first.
    is_dwarfed = @peak(0, 1) > replacing_ratio * @peak(burst_frames, longest_cycle)
    @deaf_for = if is_dwarfed { 0 } else { @deaf_for - 1 }
    if not is_dwarfed { return }
  }

  if @attack is some(attack) { @attack = @aged(attack, longest_cycle) }

  // A rise is still going on until its first whole frame is old enough to be compared with.
  if @attack is some(attack) and attack.age <= burst_frames + 2 { return }
  if loudness is :silent { return }  // Hiss has rises of its own.

  // A pick stops the string first, which leaves a dip that only a short look back can see.
  var before = @peak(burst_frames, longest_cycle)
  if @attack is none {
    before = min(before, peak_ripple_ratio * @peak(burst_frames, own_cycle))
  }

  ratio = if @attack is none { rise_ratio } else { replacing_ratio }
  if @peak(0, 1) > ratio * before {
    @attack = Attack { age: 1, has_lasted: false }
    @energy_before_attack = before
  }
}

// Takes a pick that was found by other means, unless its rise has been seen already.
pub fn Picks.report(edit self, age: Frames) {
  if @attack is none { @attack = Attack { age, has_lasted: true } }
}

// Another string has been heard, so any rise was its pick, and needn't be waited out.
pub fn Picks.confirm(edit self, age: Frames) {
  @attack = Attack { age: @attack?.age else age, has_lasted: true }
}

// Any rise or break was only two strings beating, or a warble, or noise.
pub fn Picks.dismiss(edit self) { @attack = none }

// A note has started, so it accounts for any attack.
pub fn Picks.spend(edit self) {
  @attack = none
  @deaf_for = growing_frames
}

fn Picks.aged(self, attack: Attack, cycle: FrameCount) -> Attack? {
  age = older(attack.age)
  if age > max_age { return none }
  if attack.has_lasted or age <= burst_frames + cycle + 1 { return Attack { ..attack, age } }
  if @peak(0, cycle) > lasting_ratio * @energy_before_attack {
    Attack { age, has_lasted: true }
  } else {
    none
  }
}

// The most energy about any one of some frames. Half of each neighbor's counts too, so that it
// matters less where a burst falls against the frames' edges.
fn Picks.peak(self, newest: Int, count: FrameCount) -> F64 {
  require 0 <= newest <= burst_frames

  var peak = 0.0
  for age in newest..newest + count {
    peak = max(peak, @energies[age + 1] + 0.5 * (@energies[age] + @energies[age + 2]))
  }

  peak
}
