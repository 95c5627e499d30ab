// Turns the events into MIDI 1.0 messages.

import ./events { Event }
import ./settings { MidiConfig, SynthBendRange }
import ./units { Samples }
import ./voice { Played }

pub data Message {
  // A status byte and two data bytes, ready to send.
  bytes: [u8; 3],
  // How many samples had been pushed, as in an event's `decided_at`.
  time: Int,
}

// The status bytes for channel 1.
table Command | status: u8 {
  note_off    | 0x80
  note_on     | 0x90
  control     | 0xB0
  pitch_bend  | 0xE0
}

type DataByte = Int where 0 <= it <= 127

const data_entry = 6
const fine_data_entry = 38
const fine_parameter = 100
const coarse_parameter = 101
const all_sound_off = 120

// The parameter that sets the bend range, and the one that keeps later data from changing it.
const bend_range_parameter = 0
const no_parameter = 127

const release_velocity = 64
const bend_center = 8192

// The first start has the most: six for the setup, and then its own.
pub const max_batch_size = 8

// The messages for one frame or one flush.
pub type Batch {
  config: MidiConfig,
  time: Samples,
  pub readonly slots: [Message; max_batch_size] =
    [Message { bytes: [0; 3], time: 0 }; max_batch_size],
  pub readonly size: Int where 0 <= it <= max_batch_size = 0,
}

// Writes them in `out` from `at` on, and returns where they end.
pub fn Batch.write(self, edit out: [Message], at: Size) -> Size {
  require at + @size <= out.size

  for offset in 0..@size { out[at + offset] = @slots[offset] }
  at + @size
}

fn Batch.add(edit self, command: Command, first: DataByte, second: DataByte) {
  require @size < max_batch_size

  status = command.status + u8(@config.channel - 1)
  @slots[@size] = Message { bytes: [status, u8(first), u8(second)], time: @time }
  @size += 1
}

fn Batch.set_up(edit self) {
  @add(:control, coarse_parameter, bend_range_parameter)
  @add(:control, fine_parameter, bend_range_parameter)
  @add(:control, data_entry, @config.synth_bend_range)
  @add(:control, fine_data_entry, 0)
  @add(:control, coarse_parameter, no_parameter)
  @add(:control, fine_parameter, no_parameter)
}

fn Batch.bend(edit self, cents: Int) {
  value = bend_value(cents, @config.synth_bend_range)
  @add(:pitch_bend, value % 128, value / 128)
}

fn Batch.release(edit self, ending: Event?) {
  if ending is some(event) { @add(:note_off, event.note, release_velocity) }
}

fn bend_value(cents: Int, semitones: SynthBendRange) -> Int {
  reach = 100 * semitones
  steps = (cents.clamp(-reach, reach) * bend_center + reach / 2).floor_div(reach)
  min(bend_center + steps, 2 * bend_center - 1)
}

// Remembers what the synthesizer has been told.
pub type Sender { pub readonly config: MidiConfig, is_set_up: Bool = false }

pub fn Sender.new(config: MidiConfig) -> Sender { Sender { config } }

// The messages for a frame that has ended at `now`.
pub fn Sender.play(edit self, played: Played, now: Samples) -> Batch {
  var batch = Batch { config: @config, time: now }
  is_legato = @config.legato and is_slur(played)
  if not is_legato { batch.release(played.ending) }
  event = played.next else return batch

  if event.kind is :start and not replace(edit @is_set_up, true) { batch.set_up() }
  batch.bend(event.bend_cents)
  if event.kind is :start { batch.add(:note_on, event.note, event.strength) }
  if is_legato { batch.release(played.ending) }
  batch
}

// Whether one note gives way to another with no new attack. A key can't be down twice, so that has
// to be another key.
fn is_slur(played: Played) -> Bool {
  ending = played.ending else return false
  start = played.next else return false
  start.cause is :jump | :out_of_range and start.note != ending.note
}

// Releases the note that a flush has ended, if any, and leaves the synthesizer silent and at rest.
pub fn Sender.flush(edit self, ending: Event?, now: Samples) -> Batch {
  var batch = Batch { config: @config, time: now }
  batch.release(ending)
  if replace(edit @is_set_up, false) {
    batch.add(:control, all_sound_off, 0)
    batch.bend(0)
  }

  batch
}
