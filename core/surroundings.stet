// Knows what rings beside the strings that are being played: a quiet string, and a background. So
// it can say whether a second string has any claim to the note.

import ./background { Background }
import ./clues { Clues }
import ./pairs { Pair, Part }
import ./quiet { QuietString, is_plainly_muted, is_quiet, ripple }
import ./readings { Reading, close_blend_cents, one_string_mismatch }
import ./settings { frame_ms }
import ./units { Frames, Pitch, is_harmonic, is_within, older }

// A quiet string that's heard this soon after the note starts was brushed by the same stroke.
const stroke_frames = 16 / frame_ms

// A note that has moved this far may have uncovered a quiet string that was one of its harmonics.
const moved_cents = 10

// Two strings beat, so a note is alone only if its readings are pure for this long. A string with
// this much of a share would have spoiled them.
const note_alone_frames = 20 / frame_ms
const plain_share: F32 = 0.015

pub type Surroundings {
  pub quiet: QuietString = QuietString.new(),
  pub background: Background = Background.new(),
  // The note dwarfed all that was ringing before its pick.
  dwarfs_earlier: Bool = false,
  // Where the note last was when nothing rang beside it, and how long nothing has.
  alone_at: Pitch? = none,
  alone_for: Frames = 0,
}

pub fn Surroundings.new() -> Surroundings { Surroundings {} }

// A note has started at `pitch`, after one whose string was at `before`. `is_trio` says that the
// quiet string is being left out of the sound.
pub fn Surroundings.start(
  edit self,
  pitch: Pitch,
  before: Pitch?,
  is_far_louder: Bool,
  is_trio: Bool,
) {
  // Beside one of its harmonics, an old string that's about as loud can pass for a quiet one.
  is_overlap = not is_far_louder and before is some(last) and @quiet.was_heard_at(last)
  if is_overlap or @quiet.was_heard_at(pitch) { @quiet = QuietString.new() }
  if is_far_louder or not @was_alone(pitch, moved_cents) { @alone_at = none }
  @dwarfs_earlier = is_far_louder and not is_trio
}

// No string is ringing.
pub fn Surroundings.clear(edit self) {
  (@quiet, @background) = (QuietString.new(), Background.new())
}

// Takes in each frame. `current` is the latest note's string.
pub fn Surroundings.measure(edit self, clues: Clues, current: Pitch?) {
  is_alone = clues.carries_on and clues.reading is some(own) and own.mismatch < one_string_mismatch
  @alone_for = if is_alone { older(@alone_for) } else { 0 }
  if @alone_for >= note_alone_frames { @alone_at = clues.reading?.pitch }

  @background.grow()
  if clues.reading is some(reading)
      and is_within(close_blend_cents, reading.pitch, current else reading.pitch) {
    @background.limit(reading.mismatch)
  }
}

// The surroundings in a sound that the quiet string has been left out of. That has no quiet string,
// and no more of a background than was measured without it.
pub fn Surroundings.without_quiet(self, measured: Background) -> Surroundings {
  var rest = Surroundings { ..self, quiet: QuietString.new() }
  rest.background.limit(measured.mismatch)
  rest
}

// Whether something has joined the note since it rang alone, which no quiet string does.
pub fn Surroundings.has_newcomer(self, own: Reading) -> Bool {
  own.mismatch > 2.0 * one_string_mismatch and @was_alone(own.pitch, 50)
}

fn Surroundings.was_alone(self, pitch: Pitch, cents: Int) -> Bool {
  @alone_at is some(before) and is_within(cents, pitch, before)
}

// Takes the previous note's string for a quiet one, if the note dwarfed it. Returns whether it did.
pub fn Surroundings.adopt(edit self, previous: Part, own: Part) -> Bool {
  is_dwarfed = @dwarfs_earlier and is_quiet(previous, own) and not previous.is_muted
  if is_dwarfed { @quiet = QuietString.presumed_at(previous.pitch) }
  is_dwarfed
}

// Why a pair has another string in it, and whether the note stays with its own string for that.
table Explanation         | keeps_note: Bool {
  note_is_muted           | false
  known_quiet_string      | true
  picked_after_the_note   | false
  previous_notes_string   | false
  soft_beside_fading_note | true
  brushed_by_the_stroke   | true
  uncovered_by_a_bend     | true
  traded_places           | true
  unexplained             | false
}

// Whether a pair is just the note's own string, and a quiet one that wasn't picked after it. A
// brushed one is remembered. `is_previous` says that it's where the previous note's string was.
pub fn Surroundings.keeps_note(
  edit self,
  pair: Pair,
  current: Pitch,
  is_previous: Bool,
  clues: Clues,
) -> Bool {
  explanation = @explain(pair, current, is_previous, clues)
  if explanation is :brushed_by_the_stroke and pair.is_sure and not pair.other.is_muted {
    @quiet = QuietString.presumed_at(pair.other.pitch)
  }

  explanation.keeps_note
}

// The first that fits wins.
fn Surroundings.explain(
  self,
  pair: Pair,
  current: Pitch,
  is_previous: Bool,
  clues: Clues,
) -> Explanation {
  is_unpicked = clues.attack is none
  if clues.has_dropped or is_plainly_muted(pair.known) { return :note_is_muted }
  if @is_known_quiet(pair, is_unpicked) { return :known_quiet_string }
  if @came_later(pair, clues) { return :picked_after_the_note }
  if is_previous and not @dwarfs_earlier { return :previous_notes_string }
  if is_unpicked and is_soft(pair) and pair.known.is_muted { return :soft_beside_fading_note }

  if is_quiet(pair.other, pair.known) {
    if is_same_stroke(pair, clues) or is_picked_again(pair, clues) { return :brushed_by_the_stroke }
    if is_unpicked and has_moved(pair, current) { return :uncovered_by_a_bend }
  } else if is_unpicked and have_traded_places(pair, current, clues) {
    return :traded_places
  }

  :unexplained
}

// Whether the other string is quiet, give or take the ripple in its share.
fn is_soft(pair: Pair) -> Bool { is_quiet(pair.other, pair.known, ripple) }

// Whether it's the quiet string, and hasn't since been picked or become most of the sound.
fn Surroundings.is_known_quiet(self, pair: Pair, is_unpicked: Bool) -> Bool {
  @quiet.was_heard_at(pair.other.pitch)
    and (is_soft(pair) or (is_unpicked and pair.other.share < 0.8))
}

// Whether it's soft, but would have been heard had it been there while the note rang alone.
fn Surroundings.came_later(self, pair: Pair, clues: Clues) -> Bool {
  is_soft(pair)
    and not is_same_stroke(pair, clues)
    and pair.other.share > plain_share
    and @was_alone(pair.known.pitch, moved_cents)
}

fn is_same_stroke(pair: Pair, clues: Clues) -> Bool { clues.held_for < pair.span + stroke_frames }

// Whether the note's own string has been stopped and picked, by a stroke that may brush another.
fn is_picked_again(pair: Pair, clues: Clues) -> Bool {
  clues.attack is not none and clues.has_stopped and not pair.known.is_muted
}

fn has_moved(pair: Pair, current: Pitch) -> Bool {
  not is_within(moved_cents, pair.known.pitch, current)
}

// A bend can leave the quiet string nearer than the note's own to where the note was. If the note
// started as the quiet string, its own is a harmonic of the pitch that's followed. But a string
// that's muted just where the note was is the note's, whatever the readings slid to.
fn have_traded_places(pair: Pair, current: Pitch, clues: Clues) -> Bool {
  (known, other) = (pair.known, pair.other)
  held = clues.held else return false
  is_followed = if known.is_muted {
    is_within(15, other.pitch, held) and not is_within(5, known.pitch, current)
  } else {
    is_harmonic(other.pitch, held, 50)
  }

  is_followed and is_quiet(known, other, ripple)
}
