// The rules that span several samples or several calls, and the terms that they're stated in.
// Nothing here is built into the library.

part of follower

type Stepped { follower: Follower, played: Played }

// A claim can't call a method that edits, so this calls the real one on a copy. To a proof, the
// result is none only if the clock has overflowed.
fn Follower.stepped(self, sample: F32) -> Stepped? {
  var follower = copy self
  played = follower.step(sample)
  Stepped { follower, played }
}

// The follower once it has stepped through some samples, one at a time.
spec fn Follower.after(self, samples: [F32]) -> Follower {
  last = samples.last() else return self
  before = @after(samples[..samples.size - 1])
  before.stepped(last)?.follower else before
}

// The events that it makes on the way.
spec fn Follower.events_for(self, samples: [F32]) -> [Event] {
  last = samples.last() else return []
  earlier = samples[..samples.size - 1]
  @events_for(earlier) + (@after(earlier).stepped(last)?.played else Played {}).events()
}

// What the analysis makes of the frame that the last of some samples ends, if it ends one, and the
// tracker that's told so.
spec fn Follower.last_frame(self, samples: [F32]) -> (Tracker, Frame)? {
  last = samples.last() else return none
  before = @after(samples[..samples.size - 1])
  stepped = before.stepped(last) else return none
  frame = stepped.follower.listener.frame else return none
  (before.listener.tracker, frame)
}

// Whether a note is sounding, with no fast move under way.
spec fn Follower.is_steady(self) -> Bool {
  @voice.note() is some(note) and @listener.tracker.holds_steadily(note)
}

// Whether it's steady to begin with, and each frame of the samples is smooth.
spec fn Follower.hears_a_smooth_bend(self, samples: [F32]) -> Bool {
  if samples.size == 0 { return @is_steady() }
  @hears_a_smooth_bend(samples[..samples.size - 1])
    and if @last_frame(samples) is some((tracker, frame)) { tracker.finds_smooth(frame) }
}

// Whether the events are all bends, and leave the note steady, at the pitch that's given by a
// frame that has just ended.
spec fn Follower.only_bends(self, samples: [F32], events: [Event], after: Follower) -> Bool {
  after.is_steady()
    and (every event in events { event.kind is :bend })
    and if @last_frame(samples) is some((_, frame)) {
      after.voice.last is some(latest) and frame.gives(latest.pitch())
    }
}

// Whether each frame that has a pick or a jump due starts a note there and then, for that cause.
spec fn Follower.starts_when_due(self, samples: [F32], events: [Event]) -> Bool {
  opaque

  every size in 1..=samples.size {
    if @due_at_end(samples[..size]) is some(cause) {
      any event in events {
        event.kind is :start and event.cause == cause and event.decided_at == @now + size
      }
    }
  }
}

spec fn Follower.due_at_end(self, samples: [F32]) -> Cause? {
  opaque

  (tracker, frame) = @last_frame(samples) else return none
  tracker.finds_due(frame)
}

// Whether each start has the pitch of the frame that decided it, and a cause that the frame shows.
spec fn Follower.starts_for_reasons(self, samples: [F32], events: [Event]) -> Bool {
  opaque

  every event in events {
    if event.kind is :start {
      @now < event.decided_at <= @now + samples.size
        and @has_reason_at_end(samples[..event.decided_at - @now], event)
    }
  }
}

spec fn Follower.has_reason_at_end(self, samples: [F32], start: Event) -> Bool {
  opaque

  @last_frame(samples) is some((tracker, frame))
    and tracker.finds_reason(frame, start.pitch(), start.cause)
}

// **Blocks.** However a sound is cut, pushing its blocks gives the events that pushing it whole
// does, and leaves the same follower. The last block has what's left after those of `sizes`.
pub fn blocks_make_no_difference(
  follower: Follower,
  sound: [F32],
  sizes: [Size],
  blank: Event,
) -> ProofOnly<Bool> {
  claim if sound.all(sample => sample.abs() <= max_sample) { succeeds and result }

  var whole = copy follower, in_blocks = copy follower, events = List<Event>(), at: Size = 0
  for size in sizes {
    invariant identical(in_blocks, follower.after(sound[..at]))
    invariant events == follower.events_for(sound[..at])

    end = at + min(size, sound.size - at)
    proof carries_on(follower, sound[..end], at)
    events.append(pushed(edit in_blocks, sound[at..end], blank))
    at = end
  }

  proof carries_on(follower, sound, at)
  events.append(pushed(edit in_blocks, sound[at..], blank))
  expected = pushed(edit whole, sound, blank)
  proof_only(events == expected and identical(in_blocks, whole))
}

fn pushed(edit follower: Follower, samples: [F32], blank: Event) -> List<Event> {
  claim succeeds == samples.all(sample => sample.abs() <= max_sample)
  claim if succeeds {
    identical(follower, (old follower).after(samples))
      and result == (old follower).events_for(samples)
  }

  var events = List.filled(max_events(samples.size), blank)
  count = follower.push(samples, edit events)
  copy events[..count]
}

proof fn carries_on(follower: Follower, sound: [F32], cut: Int) {
  require 0 <= cut <= sound.size
  decreases sound.size

  spec middle = follower.after(sound[..cut])
  claim identical(follower.after(sound), middle.after(sound[cut..]))
  claim follower.events_for(sound)
    == follower.events_for(sound[..cut]) + middle.events_for(sound[cut..])

  if cut < sound.size { carries_on(follower, sound[..sound.size - 1], cut) }
}

proof fn bends_smoothly(follower: Follower, samples: [F32]) {
  decreases samples.size
  claim if follower.hears_a_smooth_bend(samples) {
    follower.only_bends(samples, follower.events_for(samples), follower.after(samples))
  }

  if samples.size > 0 { bends_smoothly(follower, samples[..samples.size - 1]) }
}

// The clock has kept up only if every step has returned.
proof fn starts_rightly(follower: Follower, samples: [F32]) {
  require follower.after(samples).now == follower.now + samples.size
  decreases samples.size
  claim follower.starts_when_due(samples, follower.events_for(samples))
  claim follower.starts_for_reasons(samples, follower.events_for(samples))

  if samples.size > 0 {
    earlier = samples[..samples.size - 1]
    never_runs_ahead(follower, earlier)
    starts_rightly(follower, earlier)
    prove every size in 0..samples.size { identical(earlier[..size], samples[..size]) }
  }
}

proof fn never_runs_ahead(follower: Follower, samples: [F32]) {
  claim follower.after(samples).now <= follower.now + samples.size
}

type MidiStepped { follower: MidiFollower, batch: Batch? }

fn MidiFollower.stepped(self, sample: F32) -> MidiStepped? {
  var follower = copy self
  given = follower.step(sample)
  MidiStepped { follower, batch: given.map(((_, batch)) => batch) }
}

spec fn MidiFollower.after(self, samples: [F32]) -> MidiFollower {
  last = samples.last() else return self
  before = @after(samples[..samples.size - 1])
  before.stepped(last)?.follower else before
}

spec fn MidiFollower.messages_for(self, samples: [F32]) -> [Message] {
  last = samples.last() else return []
  earlier = samples[..samples.size - 1]
  batch = @after(earlier).stepped(last)?.batch else return @messages_for(earlier)
  @messages_for(earlier) + batch.messages()
}

// **Blocks, with MIDI.** A push gives `messages_for` its block and leaves the follower `after` it,
// so a cut anywhere in a sound changes neither.
pub proof fn midi_carries_on(follower: MidiFollower, sound: [F32], cut: Int) {
  require 0 <= cut <= sound.size
  decreases sound.size

  spec middle = follower.after(sound[..cut])
  claim identical(follower.after(sound), middle.after(sound[cut..]))
  claim follower.messages_for(sound)
    == follower.messages_for(sound[..cut]) + middle.messages_for(sound[cut..])

  if cut < sound.size { midi_carries_on(follower, sound[..sound.size - 1], cut) }
}
