// What a synthesizer makes of MIDI messages, by the MIDI 1.0 standard. It's only for proofs, and
// shares nothing with the code that makes the messages.

import ./events { Event, is_open }
import ./midi { Message }

pub spec data Synth {
  channel: Int,
  // The keys that are down. The second went down after the first.
  first_key: Int? = none,
  second_key: Int? = none,
  // The pitch wheel, and how many cents it bends each way, once it has been told.
  wheel: Int? = none,
  reach: Int? = none,
  // The two halves of the number of the parameter that data entry changes.
  parameter_high: Int? = none,
  parameter_low: Int? = none,
  // At some time it got a message that's malformed or for another channel, a note-on for a key that
  // was down or for a third key, or a note-off for a key that was up.
  was_misplayed: Bool = false,
}

pub spec fn Synth.after(self, messages: [Message]) -> Synth {
  last = messages.last() else return self
  @after(messages[..messages.size - 1]).told(last)
}

pub spec fn Synth.told(self, message: Message) -> Synth {
  (status, first, second) = (Int(message.bytes[0]), Int(message.bytes[1]), Int(message.bytes[2]))
  if first > 127 or second > 127 { return @misplayed() }
  match status - (@channel - 1) {
    0x80 => @released(first)
    0x90 => if second == 0 { @released(first) } else { @pressed(first) }
    0xB0 => @controlled(first, second)
    0xE0 => Synth { ..self, wheel: first + 128 * second }
    else => @misplayed()
  }
}

spec fn Synth.misplayed(self) -> Synth { Synth { ..self, was_misplayed: true } }

spec fn Synth.pressed(self, key: Int) -> Synth {
  if @first_key is none { return Synth { ..self, first_key: key } }
  if @first_key == key or @second_key is not none { return @misplayed() }
  Synth { ..self, second_key: key }
}

spec fn Synth.released(self, key: Int) -> Synth {
  if @first_key == key {
    return Synth { ..self, first_key: @second_key, second_key: none }
  }

  if @second_key == key { Synth { ..self, second_key: none } } else { @misplayed() }
}

spec fn Synth.controlled(self, controller: Int, value: Int) -> Synth {
  is_reach = @parameter_high == 0 and @parameter_low == 0
  match controller {
    101 => Synth { ..self, parameter_high: value }
    100 => Synth { ..self, parameter_low: value }
    6 if is_reach => Synth { ..self, reach: 100 * value }
    38 if is_reach => Synth { ..self, reach: (@reach else 0) + value }
    else => self
  }
}

// Whether it has been played properly, and holds down just the note that's sounding once `last` has
// happened, at that event's pitch, both moved by `transposition` semitones.
pub spec fn Synth.plays(self, last: Event?, transposition: Int) -> Bool {
  not @was_misplayed
    and @second_key is none
    and if last is some(event) and is_open(last) {
      @first_key == event.note + transposition and @bends_by(event.bend_cents)
    } else {
      @first_key is none
    }
}

// Whether it bends to within a cent of this many, or of as far as it reaches.
spec fn Synth.bends_by(self, cents: Int) -> Bool {
  wheel = @wheel else return false
  reach = @reach else return false
  ((wheel - 8192) * reach - 8192 * max(-reach, min(cents, reach))).abs() <= 8192
}

pub proof fn hears_in_turn(synth: Synth, first: [Message], second: [Message]) {
  decreases second.size
  claim synth.after(first + second) == synth.after(first).after(second)

  if second.size > 0 { hears_in_turn(synth, first, second[..second.size - 1]) }
}
