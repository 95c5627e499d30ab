// Follows a change of string, while the old string rings on under the new one.
//
// A reading of the whole sound is then of neither string. So the new note is read from the pair of
// them, and where no pair fits, as for a few cycles after the pick or the mute, nothing is read.

import ./background { Background }
import ./clues { Clues, Heard }
import ./lookalikes { has_only_faded, may_be_bend, may_be_one_string }
import ./pairs { Pair, Pairs, Part, min_interval }
import ./quiet { QuietString }
import ./readings {
  Reading, agreeing_cents, close_blend_cents, far_cents, one_string_mismatch, same_string_cents,
}
import ./settings { Config, frame_ms }
import ./sound { Sound }
import ./steadiness { Steadiness }
import ./surroundings { Surroundings }
import ./units { Frames, Pitch, is_harmonic, is_within, nearest_note, older }

// The string of the note before this one.
type Previous { pitch: Pitch, state: State, unheard: Frames = 0 }

// It's `unknown` if it hasn't been told apart from the current string, or no longer can be.
type State = unknown | ringing | muted

// A string that has joined the one at `beside`, and doesn't have a note yet.
type Arrival { pitch: Pitch, beside: Pitch, span: Frames, heard_for: Frames, unheard: Frames = 0 }

// No pair fits while a mute begins, for as long as a pair's span on the lowest strings.
const max_unheard = 44 / frame_ms

// A string that's been missed for no longer than this is still being followed.
const max_gap = 6 / frame_ms

// How long a new string has to be heard. A mute's first cycles can be blamed on the wrong string,
// so it takes longer to go back to the previous one.
const arrival_frames = 6 / frame_ms
const return_frames = 16 / frame_ms

// Strings this close may blend into one pitch between them, if only roughly.
const rough_blend_cents = 450

// Just after a pick, a neighbor's reading that's this much worse than the background is a blend.
const blend_mismatch: F32 = 0.044

pub type Overlaps {
  config: Config,
  // The latest note's string as it last was while it was steady, before another could pull on it.
  pub readonly current: Pitch? = none,
  previous: Previous? = none,
  arrival: Arrival? = none,
  // How long the note's readings have been exact, and at one pitch.
  steadiness: Steadiness = Steadiness.new(same_string_cents),
}

pub fn Overlaps.new(config: Config) -> Overlaps { Overlaps { config } }

// Whether the previous note's string is known to be ringing on.
pub fn Overlaps.is_ringing(self) -> Bool { @previous?.state == :ringing }

// Whether two strings are being followed.
pub fn Overlaps.is_changing(self) -> Bool {
  @arrival is not none or (@previous is some(previous) and previous.state is not :unknown)
}

// The pitch of a string that has joined the current one, and doesn't have a note yet.
pub fn Overlaps.arriving_at(self) -> Pitch? { @arrival?.pitch }

// A note has started.
pub fn Overlaps.start(edit self, pitch: Pitch) {
  if @arrival.take() is some(arrival) and is_within(50, arrival.pitch, pitch) {
    @previous = Previous { pitch: arrival.beside, state: :ringing }
  } else if @current is some(before)
      and (@previous is none or not is_within(min_interval, before, pitch)) {
    @previous = Previous { pitch: before, state: :unknown }
  }

  @current = pitch
  @steadiness.interrupt()
}

// No string is ringing.
pub fn Overlaps.clear(edit self) { (@current, @previous, @arrival) = (none, none, none) }

// One string and a quiet one account for all of the sound, so no change is under way.
pub fn Overlaps.end_change(edit self) { (@previous, @arrival) = (none, none) }

// The current string has been read past a quiet one, at `pitch`.
pub fn Overlaps.move_to(edit self, pitch: Pitch) { @current = pitch }

// A frame has passed, whether or not `step` is called for it.
pub fn Overlaps.grow_older(edit self) {
  if edit @previous is some(previous) { previous.unheard = older(previous.unheard) }
  if edit @arrival is some(arrival) { arrival.unheard = older(arrival.unheard) }
}

// Looks for a second string in a frame, and tells the surroundings what it learns of them.
pub fn Overlaps.step(
  edit self,
  clues: Clues,
  edit surroundings: Surroundings,
  edit pairs: Pairs,
  sound: Sound,
) -> Heard {
  current = @current else return :one(clues.reading)
  pair = @follow_previous(current, clues, edit pairs, sound)
    else @find_other(current, clues, edit surroundings, edit pairs, sound)
  if pair is some(found) and not found.other.is_muted {
    if found.is_sure and @choose_note(found, current, clues, edit surroundings) is some(heard) {
      return heard
    }

    if contradicts(found, clues) { return :unclear }
  }

  if clues.reading is some(reading)
      and may_be_blend(reading, current, clues, surroundings.background, edit pairs, sound) {
    return :one(reading.doubted())
  }

  @forget(clues)
  if @bridge(current, clues) is some(heard) { return heard }
  @keep_current(clues)
  :one(clues.reading)
}

// The previous string and the current one, if both are still there.
fn Overlaps.follow_previous(
  self,
  current: Pitch,
  clues: Clues,
  edit pairs: Pairs,
  sound: Sound,
) -> Pair? {
  previous = try @previous
  pair = try pairs.near(sound, previous.pitch, current)

  // A fit can wander off to hum or to a third string, which has to earn the note as any other does.
  if not @is_current(pair.other, current) { return none }

  // A string that was muted and lost, and now rings, has been picked again.
  is_picked = previous.state is :muted and previous.unheard > max_gap and not pair.known.is_muted

  // Or a fit for it may have wandered to a neighbor that has.
  is_replaced = clues.attack is not none and not is_within(50, pair.known.pitch, previous.pitch)
  if not pair.is_sure
      or pair.other.is_muted
      or is_picked
      or is_replaced
      or may_be_bend(pair, clues) {
    return none
  }

  pair
}

// The current string and another that has a claim to be the note.
fn Overlaps.find_other(
  self,
  current: Pitch,
  clues: Clues,
  edit surroundings: Surroundings,
  edit pairs: Pairs,
  sound: Sound,
) -> Pair? {
  if has_only_faded(clues) { return none }

  found = try find_pair(current, clues, edit pairs, sound)
  if found.other.level < @config.gate
      or may_be_one_string(found, clues)
      or @is_under_previous(found)
      or surroundings.keeps_note(found, current, @is_previous(found), clues) {
    return none
  }

  if @is_previous(found)
      or was_picked(found, clues, surroundings.background)
      or is_left(found, current, surroundings.quiet) {
    found
  } else {
    none
  }
}

// The current string and any other.
fn find_pair(current: Pitch, clues: Clues, edit pairs: Pairs, sound: Sound) -> Pair? {
  // Most frames are plainly of one string, and a search costs more than all else in them.
  var pair: Pair? = none
  if clues.attack is none
      and clues.fresh is some(fresh)
      and fresh.is_exact()
      and fresh.pitch > current - far_cents {
    if is_within(same_string_cents, fresh.pitch, current) { return none }
  } else {
    pair = pairs.search(sound, current)
  }

  // A search supposes that the current string is steady, so it may miss one that's being muted.
  if pair?.is_sure != true
      and clues.fresh is some(fresh)
      and pairs.near(sound, current, fresh.pitch) is some(nearby)
      and (nearby.is_sure or pair is none) {
    pair = nearby
  }

  pair
}

// Whether the other string is the previous note's.
fn Overlaps.is_previous(self, pair: Pair) -> Bool {
  previous = @previous else return false
  distance = (pair.other.pitch - previous.pitch).abs()
  distance < min(min_interval, (pair.known.pitch - previous.pitch).abs())
}

// Whether it's just a multiple of that string's period, which can fit better as a mute begins.
fn Overlaps.is_under_previous(self, pair: Pair) -> Bool {
  previous = @previous else return false
  previous.state is :ringing
    and previous.pitch > pair.other.pitch + far_cents
    and is_harmonic(previous.pitch, pair.other.pitch, 30)
}

// Whether the other string has just been picked, and isn't something that was there all along.
fn was_picked(pair: Pair, clues: Clues, background: Background) -> Bool {
  is_prominent = clues.attack is not none or pair.other.share > 0.1 * pair.known.share
  is_prominent and pair.other.share > 16.0 * background.mismatch
}

// Whether the other string is taking over because the current one is muted. A bend can look like a
// mute, so the current one has to be where it was, unless that was a blend of the two, or the other
// is known to be there.
fn is_left(pair: Pair, current: Pitch, quiet: QuietString) -> Bool {
  is_in_place = is_within(agreeing_cents, pair.known.pitch, current)
    or is_within(rough_blend_cents, pair.known.pitch, pair.other.pitch)
    or quiet.was_heard_at(pair.other.pitch)
  pair.known.is_muted and is_in_place and pair.other.share > 0.25 * pair.known.share
}

// Decides which of a sure pair is the note. Returns none if it's too soon to say.
fn Overlaps.choose_note(
  edit self,
  pair: Pair,
  current: Pitch,
  clues: Clues,
  edit surroundings: Surroundings,
) -> Heard? {
  @steadiness.interrupt()
  is_previous = @is_previous(pair)
  is_same_pair = is_previous and not pair.known.is_muted and @previous?.state != :muted
  (before, next) = if is_same_pair { (pair.other, pair.known) } else { (pair.known, pair.other) }

  // As the old string dies away, the usual reading takes over without a step.
  reading = if before.is_muted
      and clues.fresh is some(fresh)
      and is_within(agreeing_cents, fresh.pitch, next.pitch) {
    fresh
  } else {
    // A reading's span is two cycles, to a pair's three.
    Reading { pitch: next.pitch, span: pair.span * 2 / 3, mismatch: pair.mismatch }
  }

  if @is_current(next, current) {
    // A note that's picked again on its own string leaves a trace that can pass for a neighbor.
    if @previous is none { return none }

    is_dying = before.is_muted and before.share < next.share
    @previous = Previous { pitch: before.pitch, state: if is_dying { :muted } else { :ringing } }
    (@current, @arrival) = (next.pitch, none)
    surroundings.background.limit(pair.mismatch)
    if surroundings.adopt(before, next) { @previous = none }
    return :overlap(reading)
  }

  heard_for = if @arrival is some(arrival)
      and is_within(same_string_cents, arrival.pitch, next.pitch) {
    older(arrival.heard_for)
  } else {
    1
  }

  @arrival = Arrival { pitch: next.pitch, beside: before.pitch, span: pair.span, heard_for }
  if is_previous and heard_for < return_frames { return :unclear }

  // A string that's muted as the next is picked may be gone after one frame of the pair.
  is_plain = before.is_muted
    and is_within(15, before.pitch, current)
    and clues.fresh is some(fresh)
    and is_within(10, fresh.pitch, next.pitch)
  if heard_for < arrival_frames and not is_plain { return none }
  :new_string(reading.settled(), pair.span)
}

// Whether a part is the current string, which may be bending or may have started as a blend.
fn Overlaps.is_current(self, part: Part, current: Pitch) -> Bool {
  if nearest_note(part.pitch) == nearest_note(current) { return true }

  previous = @previous else return false
  previous.state is not :unknown
    and (part.pitch - current).abs() < min(min_interval, (part.pitch - previous.pitch).abs())
}

// Whether a pair that can't yet be followed is still a better account of the sound than the
// reading.
fn contradicts(pair: Pair, clues: Clues) -> Bool {
  reading = clues.reading else return false
  may_be_multiple = reading.is_exact() and pair.other.pitch <= reading.pitch - far_cents
  (pair.is_sure or not clues.has_stopped)
    and not may_be_multiple
    and not is_within(agreeing_cents, reading.pitch, pair.other.pitch)
    and pair.mismatch < reading.mismatch / 2.0
}

// Whether a reading may be of the old string and the new one together, too soon after the pick for
// a pair to show it. One that fits next to perfectly isn't, so a clean change doesn't have to wait.
fn may_be_blend(
  reading: Reading,
  current: Pitch,
  clues: Clues,
  background: Background,
  edit pairs: Pairs,
  sound: Sound,
) -> Bool {
  age = clues.attack else return false
  if clues.has_stopped or age > max_unheard or reading.mismatch < one_string_mismatch {
    return false
  }

  interval = (reading.pitch - current).abs()
  is_between_frets = agreeing_cents < interval % 100 < 100 - agreeing_cents
  is_odd = is_between_frets or reading.mismatch > background.mismatch + blend_mismatch
  if interval < close_blend_cents and is_odd and age < 2 * reading.span { return true }

  beside = pairs.read_beside(sound, current, age) else return false

  // If the old string was muted after all, canceling it only puts it back.
  not is_within(min_interval, beside.pitch, current)
    and beside.mismatch < 2.0 * reading.mismatch
    and not is_within(agreeing_cents, beside.pitch, reading.pitch)
}

fn Overlaps.forget(edit self, clues: Clues) {
  if @arrival is some(arrival) and arrival.unheard > max_unheard { @arrival = none }

  // A muted string mustn't be blamed for a real pick.
  previous = @previous else return
  limit = if previous.state is :muted and clues.attack is not none { max_gap } else { max_unheard }
  if previous.unheard > limit { @previous = none }
}

// For a while after two strings were heard, only a reading that's plainly of one of them is
// believed. Returns none if there's nothing to add to the usual reading.
fn Overlaps.bridge(edit self, current: Pitch, clues: Clues) -> Heard? {
  if @arrival is some(arrival)
      and clues.fresh is some(fresh)
      and is_within(agreeing_cents, fresh.pitch, arrival.pitch)
      and (@previous is none or fresh.is_exact()) {
    // A string that's stopped at once may leave the next alone before it's been heard long enough.
    if arrival.heard_for > 1 and arrival.unheard > 0 and fresh.is_exact() {
      return :new_string(fresh.settled(), arrival.span)
    }

    return :one(clues.reading)
  }

  if edit @previous is some(previous) and previous.state is not :unknown {
    fresh = clues.fresh else return :unclear
    if not fresh.is_exact() { return :unclear }
    if is_within(same_string_cents, fresh.pitch, previous.pitch) { return none }
    if not is_within(agreeing_cents, fresh.pitch, current) { return :unclear }

    @current = fresh.pitch

    // It may have been stopped at once, or the two may have drifted into step.
    was_ringing = previous.state is :ringing
    if was_ringing { previous.state = :unknown }
    return if was_ringing or previous.unheard <= max_gap { :overlap(fresh) } else { none }
  }

  if @arrival is some(arrival) and arrival.heard_for > 1 { :unclear } else { none }
}

// Keeps up with the bends of a string that rings alone.
fn Overlaps.keep_current(edit self, clues: Clues) {
  if clues.attack is none
      and clues.reading is some(reading)
      and reading.is_exact()
      and clues.is_held_near(reading.pitch, 50) {
    @steadiness.follow(reading.pitch)
    if @steadiness.frames >= reading.span { @current = reading.pitch }
  } else {
    @steadiness.interrupt()
  }
}
