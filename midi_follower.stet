// A follower that plays a MIDI synthesizer too.

part of follower

// Gives the events that a Follower does, and MIDI messages for them.
pub type MidiFollower { follower: Follower, sender: Sender }
  claim @sender.last == @follower.voice.last

// Why a block was refused: for a Follower's reasons, or with the number of messages that there has
// to be room for.
pub type BadMidiBlock = block(BadBlock) | no_room_for_messages(Size)

// How many events and messages a block gave.
pub data Counts { events: Size, messages: Size }

// What a flush gave: the end of any note, and the first `message_count` of `messages`.
pub data Flushed { ending: Event?, messages: [Message; max_batch_size], message_count: Size }

// What setting a transposition gave: the first `message_count` of `messages`.
pub data Transposed { messages: [Message; max_batch_size], message_count: Size }

// Channel 1, with a bend range that follows from the follower's.
export fn default_midi_settings() -> MidiSettings { MidiSettings {} }

export fn MidiFollower.new(settings: Settings, midi: MidiSettings) -> MidiFollower
    fails BadSetting {
  claim succeeds == (settings.are_valid() and midi.are_valid(settings.bend_range_cents))
  claim if succeeds {
    identical(result.follower, Follower.new(settings))
      and result.sender.midi.is_from(midi, settings.bend_range_cents)
      and result.sender.transposition == 0
      and result.sender.synth == Synth { channel: midi.channel }
  }

  follower = Follower.new(settings)
  sender = Sender.new(follower.config, midi.checked(follower.config.bend_range))
  MidiFollower { follower, sender }
}

// The most messages that a block of this many samples can cause, whatever the settings.
export fn max_messages(sample_count: Size) -> Size {
  max_batch_size * sample_count.ceil_div(min_frame_size)
}

// Does what a Follower's `push` does, and writes the MIDI messages at the front of `messages`,
// which needs room for `max_messages`.
export fn MidiFollower.push(
  edit self,
  samples: [F32],
  edit events: [Event],
  edit messages: [Message],
) -> Counts fails BadMidiBlock {
  // It's safe on an audio thread.
  claim never panics except [count_is_full]
  claim never allocates
  claim never frees
  claim terminates

  // Every good block is accepted, and a bad one changes nothing.
  claim fails
    == (events.size < max_events(samples.size)
      or messages.size < max_messages(samples.size)
      or samples.any(sample => not sample.abs() <= max_sample))
  claim if fails { identical(self, old self) }

  // **The events are the same** as a Follower's.
  claim if succeeds {
    identical(@follower, (old @follower).after(samples))
      and events[..result.events] == (old @follower).events_for(samples)
  }

  // **The synthesizer plays the events' note,** transposed, and no other key is down.
  claim if succeeds {
    @sender.synth == (old @sender.synth).after(messages[..result.messages])
  }

  claim @sender.synth.plays(@follower.voice.last, @sender.transposition)

  // **Blocks.** It does just what stepping through the samples one at a time does.
  claim if succeeds {
    identical(self, (old self).after(samples))
      and messages[..result.messages] == (old self).messages_for(samples)
  }

  claim @sender.midi == old @sender.midi and @sender.transposition == old @sender.transposition

  check_block(samples, events.size) catch problem { fail :block(problem) }
  if messages.size < max_messages(samples.size) {
    fail :no_room_for_messages(max_messages(samples.size))
  }

  var event_count: Size = 0, message_count: Size = 0
  for at, sample in samples {
    invariant identical(@follower, (old @follower).after(samples[..at]))
    invariant events[..event_count] == (old @follower).events_for(samples[..at])
    invariant @sender.midi == old @sender.midi
    invariant @sender.transposition == old @sender.transposition
    invariant identical(self, (old self).after(samples[..at]))
    invariant messages[..message_count] == (old self).messages_for(samples[..at])
    invariant @sender.synth == (old @sender.synth).after(messages[..message_count])

    spec frames = (at + min(@follower.until_frame_ends, min_frame_size) - 1) / min_frame_size

    invariant event_count <= max_events_per_decision * frames
    invariant message_count <= max_batch_size * frames

    (played, batch) = @step(sample) else continue
    proof hears_in_turn(old @sender.synth, messages[..message_count], batch.messages())
    event_count = played.write(edit events, event_count)
    message_count = batch.write(edit messages, message_count)
  }

  Counts { events: event_count, messages: message_count }
}

// All that it does with a sample. Only one that ends a frame gives anything.
inline fn MidiFollower.step(edit self, sample: F32) -> (Played, Batch)? {
  ends_frame = @follower.until_frame_ends == 1
  played = @follower.step(sample)
  if not ends_frame { return none }
  (played, @sender.play(played, @follower.listener.volume(), @follower.now))
}

// From now on, the synthesizer's key is this many semitones above the events' note, from -24 to 24.
// If that changes the key of a note that's sounding, it gives the messages that move it.
export fn MidiFollower.set_transposition(edit self, semitones: Int) -> Transposed fails BadSetting {
  // It's safe on an audio thread, even when it fails.
  claim never panics
  claim never allocates
  claim never frees
  claim terminates

  // Every value in range replaces the old one, and any other changes nothing.
  claim succeeds == (-24 <= semitones <= 24)
  claim if succeeds { @sender.transposition == semitones } else { identical(self, old self) }

  // **Transposing changes no event.**
  claim identical(@follower, old @follower)

  // **It takes effect at once,** and no key sticks.
  claim if succeeds {
    @sender.synth == (old @sender.synth).after(result.messages[..result.message_count])
      and @sender.synth.plays(@follower.voice.last, semitones)
  }

  // It sends a note-off and a note-on if a key has to move, and otherwise nothing.
  spec has_to_move = is_open(old @follower.voice.last) and semitones != old @sender.transposition
  claim if succeeds {
    result.message_count == if has_to_move { 2 } else { 0 }
  }

  claim @sender.midi == old @sender.midi

  transposition = Transposition.of(semitones) else fail :transposition
  batch = @sender.transpose(transposition, @follower.voice.sounding(), @follower.now)
  Transposed { messages: batch.slots, message_count: batch.size }
}

// Does what a Follower's `flush` does, and leaves the synthesizer silent, with no key down.
export fn MidiFollower.flush(edit self) -> Flushed {
  claim never panics
  claim never allocates
  claim never frees
  claim terminates

  // **No key sticks.**
  claim @sender.synth == (old @sender.synth).after(result.messages[..result.message_count])
  claim @sender.synth.plays(none, @sender.transposition)

  claim @sender.midi == old @sender.midi and @sender.transposition == old @sender.transposition

  ending = @follower.flush()
  batch = @sender.flush(ending, @follower.now)
  Flushed { ending, messages: batch.slots, message_count: batch.size }
}
