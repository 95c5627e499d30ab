import ./core/events { Cause }
import ./core/strings { fading, hiss, mixed, muted, picked, samples_in, silence, tone }

const usual = default_settings(strings.rate)

const blank = Event {
  kind: :start,
  cause: :pick,
  note_id: 0,
  note: 0,
  bend_cents: 0,
  strength: 0,
  decided_at: 0,
  delay: 0,
}

fn Follower.hear(edit self, sound: [F32]) -> List<Event> {
  var events = List.filled(max_events(sound.size), blank)
  count = @push(sound, edit events)
  events.truncate(count)
  events
}

// All of the events for a sound, with the flush.
fn events_in(sound: [F32], settings: Settings = usual) -> List<Event> {
  var follower = Follower.new(settings)
  var events = follower.hear(sound)
  if follower.flush() is some(ending) { events.push(ending) }
  events
}

fn starts_in(sound: [F32], settings: Settings = usual) -> List<Event> {
  events_in(sound, settings).filter(event => event.kind is :start)
}

fn notes_in(sound: [F32], settings: Settings = usual) -> List<Int> {
  starts_in(sound, settings).map(event => event.note)
}

fn endings_in(sound: [F32]) -> List<Cause> {
  events_in(sound).filter(event => event.kind is :end).map(event => event.cause)
}

fn scaled(sound: [F32], gain: F32) -> List<F32> { sound.map(sample => sample * gain) }

test "a note starts within 40 ms, and says how long that took" {
  note = each(38, 40, 52, 64, 76, 88)
  starts = starts_in(silence(21) + picked(F64(note), 100))
  expect starts.map(event => event.note) == [note]

  true_delay = starts[0].decided_at - samples_in(21)
  expect true_delay <= samples_in(40)
  expect (starts[0].delay - true_delay).abs() <= samples_in(4)
}

test "a note ends by silence, by losing its pitch, or at the flush" {
  expect endings_in(picked(45.0, 100) + silence(30)) == [:silence]
  expect endings_in(picked(45.0, 100) + hiss(150, 0.02, 1)) == [:lost_pitch]
  expect endings_in(picked(45.0, 100)) == [:flush]
}

test "a second flush ends nothing, and the follower carries on afterward" {
  var follower = Follower.new(usual)
  _ = follower.hear(picked(45.0, 100))
  expect follower.flush()?.decided_at == samples_in(100)
  expect follower.flush() is none
  expect follower.hear(silence(50)).is_empty()
  expect follower.hear(picked(50.0, 100)).first() is some(start)
    and start.note_id == 2
    and start.note == 50
}

test "a harder note is stronger" {
  soft = starts_in(scaled(picked(57.0, 60), 0.1))[0].strength
  expect 52 <= starts_in(picked(57.0, 60))[0].strength - soft <= 56
}

test "a note just under the gate doesn't start, and one just over it does" {
  settings = Settings { ..usual, gate_db: -40.0 }
  note = each(45.0, 81.0)
  sine = tone(100, _ => note, (_, harmonic) => if harmonic == 1 { 0.01414 } else { 0.0 })
  expect notes_in(scaled(sine, 0.99), settings).is_empty()
  expect notes_in(scaled(sine, 1.2), settings).size == 1
}

test "a note that wavers about the gate starts once" {
  wavering = tone(
    500,
    _ => 57.0,
    (time, harmonic) => {
      if harmonic == 1 { 0.0045 * (1.0 + 0.3 * (time / 16.0).sin()) } else { 0.0 }
    },
  )

  expect notes_in(wavering) == [57]
}

test "loud hiss and DC start nothing" {
  expect events_in(hiss(500, 0.2, 7)).is_empty()
  expect events_in(List.filled(samples_in(200), F32(0.5))).is_empty()
}

test "the events don't depend on the blocks" (sizes: List<u8>) {
  sound = picked(45.0, 50) + silence(20) + picked(64.0, 30)
  var whole = Follower.new(usual), pieces = Follower.new(usual), events = List<Event>(), at = 0
  for size in sizes {
    end = min(at + size, sound.size)
    events.append(pieces.hear(sound[at..end]))
    at = end
  }

  expect events + pieces.hear(sound[at..]) == whole.hear(sound)
}

test "a block that's refused changes nothing" {
  var follower = Follower.new(usual), sound = picked(45.0, 60), one = [blank]
  expect follower.push(sound[..45], edit one) fails :no_room(4)

  sound[900] = each(F32.nan(), F32.infinity(), -1001.0)
  expect follower.hear(sound) fails :bad_sample(900)
  expect follower.hear(picked(50.0, 60)).first() == starts_in(picked(50.0, 60)).first()
}

test "a note whose odd harmonics die away doesn't go up an octave" {
  note = each(40, 57, 69)
  sound = tone(
    600,
    _ => F64(note),
    (time, harmonic) => {
      0.2 / F64(harmonic) * if harmonic % 2 == 1 { (-time / 80.0).exp() } else { 1.0 }
    },
  )

  expect notes_in(sound) == [note] and endings_in(sound) == [:flush]
}

test "a string that rings in sympathy an octave below doesn't take over" {
  lower = tone(
    400,
    _ => 45.0,
    (time, harmonic) => if harmonic == 1 { min(time, 200.0) / 5000.0 } else { 0.0 },
  )
  upper = picked(57.0, 400)
  sound = List.filled_by(upper.size, at => upper[at] + lower[at])
  expect notes_in(sound) == [57] and endings_in(sound) == [:flush]
}

test "a weak fundamental is found under a strong second harmonic" {
  note = each(38, 45, 60)
  amplitudes = [0.03, 0.2, 0.03, 0.08, 0.0, 0.02]
  expect notes_in(tone(100, _ => F64(note), (_, harmonic) => amplitudes[harmonic - 1])) == [note]
}

// Holds a note for 80 ms, moves it evenly by some semitones in `ms`, and holds it again.
fn moved(note: Int, semitones: Int, ms: Int) -> List<F32> {
  tone(
    ms + 180,
    time => F64(note) + F64(semitones) * ((time - 80.0) / F64(ms)).clamp(0.0, 1.0),
    fading,
  )
}

test "a bend of the whole range is one note, whose bends rise to it" {
  note = each(40, 55, 76)
  events = events_in(moved(note, 2, each(80, 300)))
  expect events.all(event => event.note == note and event.note_id == 1)
  expect (events[events.size - 1].bend_cents - 200).abs() <= 3
  expect every at in 1..events.size { events[at].bend_cents >= events[at - 1].bend_cents - 3 }
}

test "a step to another fret is a new note, even within the bend range" {
  note = each(43, 55, 76)
  step = each(-2, -1, 1, 2, 5, 12)
  expect notes_in(moved(note, step, 1)) == [note, note + step]
}

test "a bend past the range becomes the nearest note" {
  expect notes_in(moved(57, 3, 300)) == [57, 60]
  expect endings_in(moved(57, 3, 300)) == [:out_of_range, :flush]
  expect notes_in(moved(57, 3, 300), Settings { ..usual, bend_range_cents: 300 }) == [57]
  expect notes_in(moved(57, 3, 300), Settings { ..usual, bend_range_cents: 0 }) == [57, 58, 59, 60]
}

test "the lowest string can dive through the whole range" {
  events = events_in(moved(38, -12, 800), Settings { ..usual, bend_range_cents: 1200 })
  expect events.all(event => event.note_id == 1)
  expect events.last() is some(ending)
    and ending.cause is :flush
    and (ending.bend_cents + 1200).abs() <= 3
}

test "a jump below the gate ends the old note and starts nothing" {
  sound = tone(
    300,
    time => if time < 150.0 { 57.0 } else { 60.0 },
    (time, harmonic) => {
      if harmonic > 1 { 0.0 } else if time < 80.0 { 0.01 } else { 0.0035 }
    },
  )

  expect notes_in(sound) == [57] and endings_in(sound) == [:jump]
}

test "picking the same note again starts it again" {
  note = each(40, 57, 81)
  sound = picked(F64(note), 250) + picked(F64(note), 80)
  expect notes_in(sound) == [note, note] and endings_in(sound) == [:pick, :flush]
}

test "a click doesn't restart a note" {
  note = each(40, 57, 81)
  var sound = picked(F64(note), 300)
  for at, sample in hiss(2, 0.3, 3) { sound[samples_in(150) + at] += sample }
  expect notes_in(sound) == [note] and endings_in(sound) == [:flush]
}

test "a volume swell is one note, with no pick" {
  sound = tone(500, _ => 57.0, (time, harmonic) => 0.0001 * (time / 70.0).exp() / F64(harmonic))
  expect starts_in(sound).map(event => (event.note, event.cause)) == [(57, :swell)]
}

test "a softer pick of the same note starts it again, but a softer note alone doesn't" {
  first = picked(45.0, 104)
  expect notes_in(first + scaled(picked(45.0, 80), 0.5)) == [45, 45]

  damped = tone(
    200,
    _ => 45.0,
    (time, harmonic) => fading(time, harmonic) * if time < 104.0 { 1.0 } else { 0.5 },
  )
  expect notes_in(damped) == [45]
}

test "a string that's muted a little late adds no note" {
  (from, to) = each((64, 59), (59, 64), (74, 70), (55, 53), (41, 42))
  overlap = each(10.0, 30.0, 100.0)
  sound = mixed(muted(F64(from), 300, 100.0 + overlap), picked(F64(to), 200))
  expect notes_in(sound) == [from, to] and endings_in(sound) == [:pick, :flush]
}

test "a new string starts while the old one rings, and says how long that took" {
  starts = starts_in(mixed(picked(64.0, 200), picked(59.0, 100)))
  expect starts.map(event => event.note) == [64, 59]

  true_delay = starts[1].decided_at - samples_in(100)
  expect true_delay <= samples_in(30)
  expect (starts[1].delay - true_delay).abs() <= samples_in(6)
}

test "a new string can be bent while the old one rings" {
  events = events_in(mixed(picked(64.0, 400), moved(55, 2, 120)))
  expect events.last() is some(ending)
    and ending.note_id == 2
    and ending.note == 55
    and (ending.bend_cents - 200).abs() <= 3
}

test "the old string's note comes back if the new string is the one that's muted" {
  expect notes_in(mixed(picked(64.0, 300), muted(59.0, 200, 120.0))) == [64, 59, 64]
}

test "a second string that's under the gate starts nothing" {
  sound = mixed(scaled(muted(64.0, 250, 200.0), 0.1), scaled(picked(59.0, 150), 0.015))
  expect notes_in(sound) == [64]
}

test "a note that's picked again after a scratch sounds again" {
  sound = picked(57.0, 150) + hiss(200, 0.05, 1) + scaled(picked(57.0, 150), 0.4)
  expect notes_in(sound) == [57, 57] and endings_in(sound) == [:lost_pitch, :flush]
}

test "a note that a chord started gives way to its harmonic, once that string rings alone" {
  (left, second, third) = each((55, 56.0, 43.0), (64, 40.0, 63.0), (69, 64.0, 68.0))
  others = mixed(muted(second, 350, 150.0), muted(third, 345, 145.0))
  expect notes_in(mixed(picked(F64(left), 550), others)).last() == left
}

test "a click doesn't let a string that's under the gate start a note" {
  var sound = scaled(picked(each(64.0, 75.0, 82.0), 200), 0.005)
  for at, sample in hiss(1, 0.1, 3) { sound[samples_in(101) + at] += sample }
  expect notes_in(sound, Settings { ..usual, lowest_note: each(38, 30) }).is_empty()
}

const blank_message = Message { bytes: [0; 3], time: 0 }

fn MidiFollower.hear(edit self, sound: [F32]) -> (List<Event>, List<Message>) {
  var events = List.filled(max_events(sound.size), blank)
  var messages = List.filled(max_messages(sound.size), blank_message)
  counts = @push(sound, edit events, edit messages)
  (copy events[..counts.events], copy messages[..counts.messages])
}

test "asking for MIDI changes no event, and each message has its event's time" {
  sound = moved(57, 3, 100) + silence(30) + picked(45.0, 60)
  var follower = MidiFollower.new(usual, default_midi_settings())
  (events, messages) = follower.hear(sound)
  ending = follower.flush().ending else panic("the last note is sounding")
  expect events + [ending] == events_in(sound)
  expect Set.of(messages.map(message => message.time))
    == Set.of(events.map(event => event.decided_at))
}

test "a block that's refused gives no MIDI, and changes nothing" {
  var follower = MidiFollower.new(usual, default_midi_settings()), sound = picked(45.0, 60)
  var fresh = copy follower, events = [blank; 4], messages = [blank_message; 99]
  expect follower.push(sound[..45], edit events[..3], edit messages) fails :block(:no_room(4))
  expect follower.push(
    sound[..45],
    edit events,
    edit messages[..max_messages(45) - 1],
  ) fails :no_room_for_messages(_)

  sound[1300] = F32.nan()
  expect follower.hear(sound) fails :block(:bad_sample(1300))
  expect follower.hear(picked(50.0, 60)) == fresh.hear(picked(50.0, 60))
}

test "transposing in the middle of a note changes no event, and its messages have the clock's time" {
  sound = picked(57.0, 100)
  var follower = MidiFollower.new(usual, default_midi_settings())
  (earlier, _) = follower.hear(sound[..1301])
  given = follower.set_transposition(-12)
  expect given.messages[..given.message_count] == [
    Message { bytes: [0x80, 57, 64], time: 1301 },
    Message { bytes: [0x90, 45, u8(earlier[0].strength)], time: 1301 },
  ]

  (later, _) = follower.hear(sound[1301..])
  ending = follower.flush().ending else panic("the note is sounding")
  expect earlier + later + [ending] == events_in(sound)
}

test "a transposition that's out of range is refused, and changes nothing" {
  var follower = MidiFollower.new(usual, default_midi_settings())
  _ = follower.set_transposition(5)
  _ = follower.hear(picked(57.0, 60))

  var untouched = copy follower
  semitones = each(25, -25, Int.min_value(), Int.max_value())
  expect follower.set_transposition(semitones) fails :transposition
  expect follower.flush() == untouched.flush()
}
