// A follower that plays a MIDI synthesizer too.

part of follower

// Gives the events that a Follower does, and MIDI messages for them.
pub type MidiFollower { follower: Follower, sender: Sender }

// Why a block was refused: for a Follower's reasons, or with the number of messages that there has
// to be room for.
pub type BadMidiBlock = block(BadBlock) | no_room_for_messages(Size)

// How many events and messages a block gave.
pub data Counts { events: Size, messages: Size }

// What a flush gave: the end of any note, and the first `message_count` of `messages`.
pub data Flushed { ending: Event?, messages: [Message; max_batch_size], message_count: Size }

// Channel 1, with a bend range that follows from the follower's.
export fn default_midi_settings() -> MidiSettings { MidiSettings {} }

export fn MidiFollower.new(settings: Settings, midi: MidiSettings) -> MidiFollower
    fails BadSetting {
  follower = Follower.new(settings)
  sender = Sender.new(follower.config, midi.checked(follower.config.bend_range))
  MidiFollower { follower, sender }
}

// The most messages that a block of this many samples can cause, whatever the settings.
export fn max_messages(sample_count: Size) -> Size {
  max_batch_size * sample_count.ceil_div(min_frame_size)
}

// Does what a Follower's `push` does, and writes the MIDI messages at the front of `messages`,
// which needs room for `max_messages`.
export fn MidiFollower.push(
  edit self,
  samples: [F32],
  edit events: [Event],
  edit messages: [Message],
) -> Counts fails BadMidiBlock {
  check_block(samples, events.size) catch problem { fail :block(problem) }
  if messages.size < max_messages(samples.size) {
    fail :no_room_for_messages(max_messages(samples.size))
  }

  var event_count: Size = 0, message_count: Size = 0
  for sample in samples {
    ends_frame = @follower.until_frame_ends == 1
    played = @follower.step(sample)
    event_count = played.write(edit events, event_count)
    if ends_frame {
      batch = @sender.play(played, @follower.listener.volume(), @follower.now)
      message_count = batch.write(edit messages, message_count)
    }
  }

  Counts { events: event_count, messages: message_count }
}

// Does what a Follower's `flush` does, and leaves the synthesizer silent, with no key down.
export fn MidiFollower.flush(edit self) -> Flushed {
  ending = @follower.flush()
  batch = @sender.flush(ending, @follower.now)
  Flushed { ending, messages: batch.slots, message_count: batch.size }
}
