// Decides which strings are in each frame's sound, and which of them is the note's.
//
// There are three accounts of a sound that isn't one string. It may be the note and a quiet string,
// which `quiet` cancels. It may be a change of string, which `overlaps` follows. Or it may be both,
// and then `trios` has the quiet string left out, so that the rest is a change like any other.
// A quiet string that was there all along isn't a change of string, until the note is muted.

import ./clues { Clues, Heard }
import ./overlaps { Overlaps }
import ./pairs { Pairs }
import ./periods { Candidate }
import ./quiet { plain_lead }
import ./readings { Reading, nearby_cents, same_string_cents }
import ./settings { Config, frame_ms }
import ./sound { Sound }
import ./surroundings { Surroundings }
import ./trios { Trio }
import ./units { Pitch, is_harmonic, is_within }

// A lone string soon fits better than this. A new note that doesn't, and may be of another octave,
// waits this long for a quiet string to explain why.
const unexplained_mismatch: F32 = 0.006
const search_limit = 50 / frame_ms

// A reading this good is no weak fundamental's second harmonic.
const fading_mismatch: F32 = 0.035

// A string that's being muted repeats worse than this, however high it is.
const unmuted_mismatch: F32 = 0.002

pub type Ensemble {
  config: Config,
  overlaps: Overlaps,
  surroundings: Surroundings = Surroundings.new(),
  trio: Trio = Trio.new(),
  started_at: Pitch = 0,
}

pub fn Ensemble.new(config: Config) -> Ensemble {
  Ensemble { config, overlaps: Overlaps.new(config) }
}

// Whether the previous note's string is known to be ringing on.
pub fn Ensemble.is_overlapping(self) -> Bool { @overlaps.is_ringing() }

// Whether the quiet string is being left out, though it may be the one that was picked.
pub fn Ensemble.may_hide_pick(self) -> Bool { @trio.is_heard() and @trio.is_quiet_picked }

// A note has started.
pub fn Ensemble.start(edit self, pitch: Pitch, is_far_louder: Bool) {
  @surroundings.start(pitch, @overlaps.current, is_far_louder, @trio.is_heard())
  @trio.start(pitch)
  @overlaps.start(pitch)
  @started_at = pitch
}

// No string is ringing.
pub fn Ensemble.clear(edit self) {
  @overlaps.clear()
  @surroundings.clear()
}

// Takes in a frame of the whole sound. Returns the quiet string's pitch if there may be two more.
pub fn Ensemble.quiet_to_leave_out(
  edit self,
  held: Pitch?,
  is_picked: Bool,
  has_dropped: Bool,
  edit pairs: Pairs,
  sound: Sound,
  candidates: [Candidate],
) -> Pitch? {
  is_changing = @overlaps.is_changing()

  // A mute leaves the quiet string to be heard.
  is_left = (has_dropped and not is_picked and not is_changing)
    or (@overlaps.arriving_at() is some(arrival) and @surroundings.quiet.was_heard_at(arrival))
  if not is_left
      and (held else @overlaps.current) is some(note)
      and @surroundings.quiet.ringing_apart_from(@started_at) is some(quiet) {
    @trio.step(note, quiet, is_picked, is_changing, edit pairs, sound, candidates)
    if @trio.is_heard() { quiet } else { none }
  } else {
    @trio = Trio.new(held else 0)
    none
  }
}

// `sound` and the clues are without any string that `quiet_to_leave_out` gave for this frame.
pub fn Ensemble.step(edit self, clues: Clues, edit pairs: Pairs, sound: Sound) -> Heard {
  @overlaps.grow_older()
  @surroundings.measure(clues, @overlaps.current)
  if @trio.is_heard() { return @follow_trio(clues, edit pairs, sound) }
  if @quiet_after_mute(clues) is some(quiet) { return :new_string(quiet.settled(), quiet.span) }
  if @follow_past_quiet(clues, edit pairs, sound) is some(own) { return :one(own) }

  heard = @overlaps.step(clues, edit @surroundings, edit pairs, sound)
  :one(reading) = heard else return heard
  if reading?.trust == :doubted { return heard }
  if not clues.carries_on {
    return :one(@read_new(clues, edit pairs, sound) else reading)
  }

  :one(@follow_alone(reading else return heard, clues, edit pairs, sound))
}

// Follows a change of string in a sound that the quiet string has been left out of.
fn Ensemble.follow_trio(edit self, clues: Clues, edit pairs: Pairs, sound: Sound) -> Heard {
  // What's learned of the surroundings there isn't true of the whole sound, so it's dropped.
  var surroundings = @surroundings.without_quiet(@trio.background)
  heard = @overlaps.step(clues, edit surroundings, edit pairs, sound)

  // If it's the quiet string that was picked, the note only seems to have been picked again.
  if @may_hide_pick() and heard is :one(some(own)) and clues.is_held_near(own.pitch, 50) {
    :one(own.doubted())
  } else {
    heard
  }
}

// The quiet string's reading, if a mute has left just that.
fn Ensemble.quiet_after_mute(self, clues: Clues) -> Reading? {
  fresh = try clues.fresh
  quiet = try @surroundings.quiet.last_heard_at()

  // A gentle mute may never make the level drop, so the string has to be well over the gate.
  is_left_gently = clues.is_muted
    and fresh.is_exact()
    and @surroundings.quiet.was_heard_at(fresh.pitch)
    and (clues.held is some(held) and not is_harmonic(held, fresh.pitch, 70))
    and clues.level > 2.0 * @config.gate
  is_left_quickly = clues.has_dropped
    and fresh.mismatch <= unmuted_mismatch
    and is_within(same_string_cents, fresh.pitch, quiet)
  if is_left_gently or is_left_quickly { fresh } else { none }
}

// The louder string's reading, if it and the quiet one account for all of the sound.
fn Ensemble.follow_past_quiet(
  edit self,
  clues: Clues,
  edit pairs: Pairs,
  sound: Sound,
) -> Reading? {
  if clues.has_dropped { return none }

  edit quiet = @surroundings.quiet
  own = try quiet.read_past(clues.leads, clues.reading, edit pairs, sound)
  is_new = not clues.is_held_near(own.pitch, nearby_cents)
  if is_new and pairs.is_multiple(sound, own.pitch, try quiet.last_heard_at()) { return none }

  @overlaps.end_change()
  if clues.carries_on {
    if clues.is_held_near(own.pitch, 50) { @overlaps.move_to(own.pitch) }
    quiet.watch(own, edit pairs, sound)
  }

  own
}

// Follows the sounding note while no other string is known to explain anything.
fn Ensemble.follow_alone(
  edit self,
  own: Reading,
  clues: Clues,
  edit pairs: Pairs,
  sound: Sound,
) -> Reading {
  // As the note is muted, its reading slides toward a multiple of the quiet string's period.
  if clues.has_dropped {
    return if @surroundings.quiet.last_heard_at() is none { own } else { own.doubted() }
  }

  if @overlaps.arriving_at() is none and not @surroundings.has_newcomer(own) {
    @surroundings.quiet.watch(own, edit pairs, sound)
  }

  own
}

// A better reading of a note that has yet to start, if there's a quiet string beside it.
fn Ensemble.read_new(edit self, clues: Clues, edit pairs: Pairs, sound: Sound) -> Reading? {
  // If the sounding note rings on as the louder string, the quiet one is what was picked.
  rings_on = clues.held is not none
    and not clues.has_stopped
    and @overlaps.current is some(current)
    and (clues.leads[0] else clues.reading) is some(top)
    and is_within(50, top.pitch, current)
  if rings_on { return none }

  edit quiet = @surroundings.quiet
  lead = quiet.find_lead(clues.leads, clues.reading, clues.age, edit pairs, sound)
    else plain_lead(clues.leads, clues.reading, clues.held, clues.attack)
  if lead is not none or @overlaps.arriving_at() is not none { return lead }

  whole = try clues.reading
  quiet.find_beside(whole, clues.age, edit pairs, sound)
    else @check_octave(whole, clues, edit pairs, sound)
}

// Corrects or doubts a new note's reading, if a quiet string may be hiding its real octave.
fn Ensemble.check_octave(
  edit self,
  whole: Reading,
  clues: Clues,
  edit pairs: Pairs,
  sound: Sound,
) -> Reading? {
  if whole.mismatch < unexplained_mismatch or (clues.below is none and clues.leads[0] is none) {
    return none
  }

  // What's left of the last string makes a pair with the octave below one of its own harmonics.
  if whole.mismatch < fading_mismatch
      and @overlaps.current is some(last)
      and is_harmonic(whole.pitch, last, 35) {
    return none
  }

  // A quiet string can hide a weak fundamental, and may take a few more cycles to find.
  if clues.below is some(low)
      and @surroundings.quiet.find_below(whole, low, clues.age, edit pairs, sound) is some(own) {
    return own
  }

  is_alone = [clues.reading, clues.below].any(
    one => one is some(it) and (pairs.misfit(sound, it) else 1.0) < unexplained_mismatch
  )
  if not is_alone and clues.held is none and clues.attack is some(age) and age < search_limit {
    whole.doubted()
  } else {
    none
  }
}
