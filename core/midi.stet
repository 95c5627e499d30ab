// Turns the events into MIDI 1.0 messages.

import ./events { Event, is_open }
import ./expression { Expression, Volume }
import ./settings { Config, MidiConfig, SynthBendRange, Transposition }
import ./synth { Synth }
import ./units { Samples }
import ./voice { Played }

pub data Message {
  // A status byte and two data bytes, ready to send.
  bytes: [u8; 3],
  // How many samples had been pushed, as in an event's `decided_at`.
  time: Int,
}

// The status bytes for channel 1.
table Command | status: u8 {
  note_off    | 0x80
  note_on     | 0x90
  control     | 0xB0
  pitch_bend  | 0xE0
}

type DataByte = Int where 0 <= it <= 127

const data_entry = 6
const expression_controller = 11
const fine_data_entry = 38
const fine_parameter = 100
const coarse_parameter = 101
const all_sound_off = 120

// The parameter that sets the bend range, and the one that keeps later data from changing it.
const bend_range_parameter = 0
const no_parameter = 127

const even_velocity = 100
const release_velocity = 64
const bend_center = 8192

// The first start has the most: six for the setup, and then its own.
pub const max_batch_size = 9

// The messages for one frame, one flush or one change of transposition.
pub type Batch {
  midi: MidiConfig,
  transposition: Transposition,
  time: Samples,
  pub readonly slots: [Message; max_batch_size] =
    [Message { bytes: [0; 3], time: 0 }; max_batch_size],
  pub readonly size: Int where 0 <= it <= max_batch_size = 0,
  // For proofs, the synthesizer before these messages and after them.
  pub readonly before: ProofOnly<Synth>,
  pub readonly synth: ProofOnly<Synth>,
}
  claim @synth == @before.after(@messages())

pub spec fn Batch.messages(self) -> [Message] { @slots[..@size] }

// Writes them in `out` from `at` on, and returns where they end.
pub fn Batch.write(self, edit out: [Message], at: Size) -> Size {
  require at + @size <= out.size
  claim result == at + @size and out[..result] == (old out)[..at] + @messages()

  for offset in 0..@size { out[at + offset] = @slots[offset] }

  at + @size
}

fn Batch.add(edit self, command: Command, first: DataByte, second: DataByte) {
  require @size < max_batch_size

  status = command.status + u8(@midi.channel - 1)
  message = Message { bytes: [status, u8(first), u8(second)], time: @time }
  @slots[@size] = message
  @synth = proof_only(@synth.told(message))
  @size += 1
}

fn Batch.set_up(edit self) {
  require @size + 6 <= max_batch_size

  @add(:control, coarse_parameter, bend_range_parameter)
  @add(:control, fine_parameter, bend_range_parameter)
  @add(:control, data_entry, @midi.synth_bend_range)
  @add(:control, fine_data_entry, 0)
  @add(:control, coarse_parameter, no_parameter)
  @add(:control, fine_parameter, no_parameter)
}

fn Batch.bend(edit self, cents: Int) {
  require @size < max_batch_size

  value = bend_value(cents, @midi.synth_bend_range)
  @add(:pitch_bend, value % 128, value / 128)
}

fn Batch.press(edit self, start: Event) {
  require @size + 3 <= max_batch_size
  proved require start.is_playable()

  @bend(start.bend_cents)
  if @midi.loudness { @add(:control, expression_controller, start.strength) }
  @strike(start)
}

fn Batch.strike(edit self, event: Event) {
  require @size < max_batch_size
  proved require event.is_playable()

  @add(:note_on, @key_for(event), if @midi.loudness { even_velocity } else { event.strength })
}

fn Batch.release(edit self, ending: Event?) {
  require ending is none or @size < max_batch_size
  proved require if ending is some(event) { 30 <= event.note <= 96 }

  if ending is some(event) { @add(:note_off, @key_for(event), release_velocity) }
}

// Notes start only from 30 to 96, so no transposition takes one off the keyboard.
fn Batch.key_for(self, event: Event) -> DataByte {
  proved require 30 <= event.note <= 96

  event.note + @transposition
}

fn bend_value(cents: Int, semitones: SynthBendRange) -> Int {
  claim 0 <= result <= 16_383
  claim (
    (result - 8192) * 100 * semitones - 8192 * cents.clamp(-100 * semitones, 100 * semitones)
  ).abs() <= 8192

  reach = 100 * semitones
  steps = (cents.clamp(-reach, reach) * bend_center + reach / 2).floor_div(reach)
  min(bend_center + steps, 2 * bend_center - 1)
}

// Remembers what the synthesizer has been told.
pub type Sender {
  config: Config,
  pub readonly midi: MidiConfig,
  pub readonly transposition: Transposition = 0,
  is_set_up: Bool = false,
  // There's one only while a note sounds, with loudness on.
  expression: Expression? = none,
  // For proofs, the latest event, and a synthesizer that has had all of the messages so far.
  pub readonly last: ProofOnly<Event?> = proof_only(none),
  pub readonly synth: ProofOnly<Synth>,
}
  claim @synth.channel == @midi.channel and @synth.plays(@last, @transposition)
  claim if @last is some(event) and is_open(@last) { event.is_playable() }
  claim if @is_set_up { @synth.reach == 100 * @midi.synth_bend_range } else { not is_open(@last) }
  claim (@expression is not none) == (@midi.loudness and is_open(@last))

pub fn Sender.new(config: Config, midi: MidiConfig) -> Sender {
  Sender { config, midi, synth: proof_only(Synth { channel: midi.channel }) }
}

fn Sender.new_batch(self, time: Samples) -> Batch {
  Batch { midi: @midi, transposition: @transposition, time, before: @synth, synth: @synth }
}

// The messages for a frame that has ended at `now`.
pub fn Sender.play(edit self, played: Played, volume: Volume, now: Samples) -> Batch {
  proved require played.follows(@last)
  claim @last == (played.next else played.ending else old @last) and @midi == old @midi
  claim @transposition == old @transposition
  claim @synth == (old @synth).after(result.messages())

  var batch = @new_batch(now)
  if played.next is some(start) and start.kind is :start {
    is_legato = @midi.legato and is_slur(played.ending, start)
    if not is_legato { batch.release(played.ending) }
    if not replace(edit @is_set_up, true) { batch.set_up() }
    batch.press(start)
    if is_legato { batch.release(played.ending) }
    if @midi.loudness { @expression = Expression.new(@config, start.strength, now) }
  } else if played.ending is not none {
    batch.release(played.ending)
    @expression = none
  } else {
    if played.next is some(bend) { batch.bend(bend.bend_cents) }
    if edit @expression is some(expression) and expression.step(volume, now) is some(value) {
      batch.add(:control, expression_controller, value)
    }
  }

  (@last, @synth) = (proof_only(played.next else played.ending else @last), batch.synth)
  batch
}

// Whether one note gives way to another with no new attack. A key can't be down twice, so that has
// to be another key.
fn is_slur(ending: Event?, start: Event) -> Bool {
  start.cause is :jump | :out_of_range and ending is some(last) and last.note != start.note
}

// Moves the note that's sounding, if any, to its new key. Its bend and its loudness carry on.
pub fn Sender.transpose(
  edit self,
  transposition: Transposition,
  sounding: Event?,
  now: Samples,
) -> Batch {
  proved require sounding == if is_open(@last) { @last } else { none }
  claim identical(self, Sender { ..old self, transposition, synth: @synth })
  claim @synth == (old @synth).after(result.messages())
  claim result.size == if is_open(@last) and transposition != old @transposition { 2 } else { 0 }

  var batch = @new_batch(now)
  if sounding is some(event) and transposition != @transposition {
    batch.release(event)
    batch.transposition = transposition
    batch.strike(event)
  }

  (@transposition, @synth) = (transposition, batch.synth)
  batch
}

// Releases the note that a flush has ended, if any, and leaves the synthesizer silent and at rest.
pub fn Sender.flush(edit self, ending: Event?, now: Samples) -> Batch {
  proved require Played { ending }.follows(@last) and not is_open(ending else @last)
  claim @last == (ending else old @last) and @midi == old @midi
  claim @transposition == old @transposition
  claim @synth == (old @synth).after(result.messages())

  var batch = @new_batch(now)
  batch.release(ending)
  @expression = none
  if replace(edit @is_set_up, false) {
    batch.add(:control, all_sound_off, 0)
    batch.bend(0)
    if @midi.loudness { batch.add(:control, expression_controller, 127) }
  }

  (@last, @synth) = (proof_only(ending else @last), batch.synth)
  batch
}
