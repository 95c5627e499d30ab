// The one voice that the guitar plays. Every event is made here, so whatever the analysis decides,
// the caller sees whole notes, one at a time.

import ./events { Cause, Event, continues, is_open, may_follow }
import ./units { Note, Pitch, Samples, Strength, nearest_note, next_count }

pub type Action = start(Pitch, Strength) | bend(Pitch) | end

pub data Decision { action: Action, cause: Cause, delay: Samples }

// Whether a decision takes the sounding note from `before` to `after`, and keeps a bend in range.
pub spec fn Decision.leads(self, before: Note?, after: Note?, bend_range: Int) -> Bool {
  match @action {
    :start(pitch, _) => after == nearest_note(pitch)
    :bend(pitch) =>
      after == before and before is some(note) and (pitch - 100 * note).abs() <= bend_range + 70
    :end => after is none
  }
}

// A start that replaces a note makes two events, and nothing makes more.
pub const max_events_per_decision = 2

// The events for one decision: the end of a note, and then a start or a bend.
pub data Played { ending: Event? = none, next: Event? = none }

pub spec fn Played.events(self) -> [Event] { listed(@ending) + listed(@next) }

// Whether they can come after `last`, and each is of the kind that its place calls for.
pub spec fn Played.follows(self, last: Event?) -> Bool {
  (if @ending is some(event) { event.kind is :end and may_follow(last, event) })
    and if @next is some(event) {
      event.kind is not :end and may_follow(@ending else last, event) and event.is_playable()
    }
}

// Writes them in `out` from `at` on, and returns where they end.
pub inline fn Played.write(self, edit out: [Event], at: Size) -> Size {
  require at + Int(@ending is not none) + Int(@next is not none) <= out.size
  claim result == at + @events().size and out[..result] == (old out)[..at] + @events()

  var end = at
  if @ending is some(event) {
    out[end] = event
    end += 1
  }

  if @next is some(event) {
    out[end] = event
    end += 1
  }

  end
}

spec fn listed(event: Event?) -> [Event] {
  if event is some(it) { [it] } else { [] }
}

// The latest event says all that there is to know about the note that's sounding.
pub type Voice { pub readonly last: Event? = none }

pub fn Voice.new() -> Voice {
  claim result.last is none

  Voice {}
}

pub spec fn Voice.note(self) -> Note? {
  if is_open(@last) { @last?.note } else { none }
}

pub fn Voice.play(edit self, decision: Decision, now: Samples) -> Played {
  require if @last is some(last) { last.decided_at <= now }
  claim continues(old @last, result.events(), @last)
  claim every event in result.events() { event.decided_at == now }

  // Only a start starts a note, and a bend never ends one.
  claim result.events().any(event => event.kind is :start) == (decision.action is :start(_, _))
  claim if decision.action is :bend(_) {
    every event in result.events() { event.kind is :bend }
  }

  // A delay is an estimate, but no cause can be older than the first sample.
  why = Decision { ..decision, delay: min(decision.delay, now) }
  match decision.action {
    :start(pitch, strength) => {
      ending = @end(why.cause, now, why.delay)
      Played { ending, next: @start(pitch, strength, why, now) }
    }
    :bend(pitch) => Played { next: @bend(pitch, why, now) }
    :end => Played { ending: @end(why.cause, now, why.delay) }
  }
}

// Ends the note that's sounding, if there is one.
pub fn Voice.end(edit self, cause: Cause, now: Samples, delay: Samples) -> Event? {
  require if @last is some(last) { last.decided_at <= now }
  claim (result is not none) == is_open(old @last)
  claim not is_open(@last)
  claim if result is some(event) { may_follow(old @last, event) and @last == event }
  claim if result is none { @last == old @last }

  last = try @sounding()
  @last = Event { ..last, kind: :end, cause, decided_at: now, delay }
  @last
}

fn Voice.start(edit self, pitch: Pitch, strength: Strength, why: Decision, now: Samples) -> Event {
  note_id = next_count(@last?.note_id else 0)
  note = nearest_note(pitch)
  event = Event {
    kind: :start,
    cause: why.cause,
    note_id,
    note,
    bend_cents: pitch - 100 * note,
    strength,
    decided_at: now,
    delay: why.delay,
  }

  @last = event
  event
}

// Returns none if the caller already has this pitch.
fn Voice.bend(edit self, pitch: Pitch, why: Decision, now: Samples) -> Event? {
  last = try @sounding()
  bend_cents = pitch - 100 * last.note
  if bend_cents == last.bend_cents { return none }

  @last = Event {
    ..last,
    kind: :bend,
    cause: why.cause,
    bend_cents,
    decided_at: now,
    delay: why.delay,
  }

  @last
}

// The latest event of the note that's sounding.
pub fn Voice.sounding(self) -> Event? {
  last = try @last
  if last.kind is :end { none } else { last }
}
