// What the library tells its caller.

import ./units { Note }

pub type Kind = start | bend | end

// Why an event happened. When one note replaces another, the end and the start share a cause.
pub type Cause =
  | pick          // The string was picked.
  | swell         // A pitch came up through the gate with no attack.
  | jump          // The pitch stepped to another fret with no pick, as in a hammer-on or a slide.
  | push          // The pitch moved smoothly. Every bend has this cause.
  | out_of_range  // A bend went past the bend range.
  | silence       // The sound fell well below the gate, or stayed under it.
  | lost_pitch    // There is still sound, but no pitch to follow.
  | flush         // The caller flushed.

pub data Event {
  kind: Kind,
  cause: Cause,
  // Counts the notes from 1. A note's start, bends and end share it.
  note_id: Size,
  // The MIDI note number, which doesn't change as the note bends. The low E string is 40.
  note: Note,
  // How far the pitch is from `note`, in hundredths of a semitone.
  bend_cents: Int,
  // How hard the note began, from 1 at the gate to 127 at full scale.
  strength: Int,
  // How many samples had been pushed when this was decided.
  decided_at: Int,
  // How long the decision took: the samples from its cause, as estimated, to `decided_at`.
  delay: Int,
}

// The whole grammar of the event stream. Notes come one after another, each as a start, any number
// of bends and one end, and no number is used twice.
pub spec fn may_follow(previous: Event?, next: Event) -> Bool {
  match previous {
    none => next.kind is :start and next.note_id == 1
    some(last) => last.decided_at <= next.decided_at
      and if last.kind is :end {
        next.kind is :start and next.note_id == last.note_id + 1
      } else {
        next.kind is not :start and next.note_id == last.note_id and next.note == last.note
      }
  }
}

// Whether `events` carry a stream on from the event `before` to the event `after`.
pub spec fn continues(before: Event?, events: [Event], after: Event?) -> Bool {
  if events.size == 0 { return after == before }

  may_follow(before, events[0])
    and after == events[events.size - 1]
    and every i in 1..events.size { may_follow(events[i - 1], events[i]) }
}

// The pitch that an event tells the caller to play, in cents.
pub spec fn Event.pitch(self) -> Int { 100 * @note + @bend_cents }

// Whether an event's note is one that can start, and its strength can be a velocity.
pub spec fn Event.is_playable(self) -> Bool { 30 <= @note <= 96 and 1 <= @strength <= 127 }

// Whether an event's numbers are within what the caller has been promised.
pub spec fn Event.is_within(self, bend_range: Int) -> Bool {
  @is_playable()
    and @bend_cents.abs() <= (if @kind is :start { 50 } else { bend_range + 70 })
    and 0 <= @delay <= @decided_at
}

// Whether a stream whose latest event is `last` has a note that hasn't ended.
pub spec fn is_open(last: Event?) -> Bool { last is some(event) and event.kind is not :end }
