fn Voice.events_for(
  edit self,
  action: Action,
  now: Samples = 0,
  delay: Samples = 0,
) -> List<Event> {
  played = @play(Decision { action, cause: :pick, delay }, now)
  [played.ending, played.next].filter_map(event => event)
}

test "a start names the nearest note, and how far off it the string is" {
  var voice = Voice.new()
  expect voice.events_for(:start(3988, 90), now: 700) == [
    Event {
      kind: :start,
      cause: :pick,
      note_id: 1,
      note: 40,
      bend_cents: -12,
      strength: 90,
      decided_at: 700,
      delay: 0,
    },
  ]
}

test "a new note ends the one before it first" {
  var voice = Voice.new()
  _ = voice.events_for(:start(4000, 90))
  events = voice.events_for(:start(4500, 60))
  expect events.map(event => (event.kind, event.note_id, event.note))
    == [(:end, 1, 40), (:start, 2, 45)]
}

test "a bend is measured from the note, and is only sent when it changes" {
  var voice = Voice.new()
  _ = voice.events_for(:start(4010, 90))
  expect voice.events_for(:bend(4200)).map(event => (event.note, event.bend_cents)) == [(40, 200)]
  expect voice.events_for(:bend(4200)).is_empty()
}

test "any decisions at all make as many ends as starts" (actions: List<Action>) {
  var voice = Voice.new(), sounding = 0
  for now, action in actions {
    for event in voice.events_for(action, now) {
      expect sounding == if event.kind is :start { 0 } else { 1 }
      sounding = if event.kind is :end { 0 } else { 1 }
    }
  }

  expect (voice.end(:flush, actions.size, 0) is not none) == (sounding == 1)
  expect voice.end(:flush, actions.size, 0) is none
}

test "a delay never reaches back before the first sample" {
  var voice = Voice.new()
  _ = voice.events_for(:start(4000, 90), now: 50, delay: 60)
  expect voice.last?.delay == 50
  expect voice.events_for(:bend(4010), now: 100, delay: 60).map(event => event.delay) == [60]
}
