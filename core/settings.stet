// What the caller chooses, and the time scales that follow from it.

import ./tracker { range_slack }
import ./units { Pitch }

pub data Settings {
  // In hertz, from 22,050 to 384,000.
  sample_rate: Int,
  // The RMS level below which no note starts, in decibels from full scale, from -120 to 0.
  gate_db: F64,
  // How far a note may bend up or down and stay one note, from 0 to 1200.
  bend_range_cents: Int,
  // The MIDI number of the lowest string, from 30 to 64. A higher one makes for quicker decisions.
  lowest_note: Int,
  // The frequency of the A above middle C, from 400 to 480.
  tuning_hz: F64,
}

pub type BadSetting =
  | sample_rate
  | gate_db
  | bend_range_cents
  | lowest_note
  | tuning_hz
  | channel
  | synth_bend_range
  | transposition

pub type SampleRate = Int where 22_050 <= it <= 384_000
pub type BendRange = Int where 0 <= it <= 1200
pub type LowestNote = Int where 30 <= it <= 64

// The sound is analyzed once in each frame of about this long.
pub const frame_ms = 2

pub const min_frame_size = 44
pub const max_frame_size = 768
pub type FrameSize = Int where min_frame_size <= it <= max_frame_size

// Settings that have been checked.
pub data Config {
  sample_rate: SampleRate,
  // The gate as an amplitude, where full scale is 1.
  gate: F64,
  bend_range: BendRange,
  lowest_note: LowestNote,
  tuning_hz: F64,
}

pub fn defaults(sample_rate: Int) -> Settings {
  Settings { sample_rate, gate_db: -50.0, bend_range_cents: 200, lowest_note: 38, tuning_hz: 440.0 }
}

// Whether a config is what some settings ask for.
pub spec fn Config.is_from(self, settings: Settings) -> Bool {
  @sample_rate == settings.sample_rate
    and identical(@gate, F64(10).pow(settings.gate_db / 20.0))
    and @bend_range == settings.bend_range_cents
    and @lowest_note == settings.lowest_note
    and @tuning_hz == settings.tuning_hz
}

// The ranges that the caller is promised.
pub spec fn Settings.are_valid(self) -> Bool {
  22_050 <= @sample_rate <= 384_000
    and -120.0 <= @gate_db <= 0.0
    and 0 <= @bend_range_cents <= 1200
    and 30 <= @lowest_note <= 64
    and 400.0 <= @tuning_hz <= 480.0
}

pub fn Settings.checked(self) -> Config fails BadSetting {
  sample_rate = SampleRate.of(@sample_rate) else fail :sample_rate
  if not -120.0 <= @gate_db <= 0.0 { fail :gate_db }
  bend_range = BendRange.of(@bend_range_cents) else fail :bend_range_cents
  lowest_note = LowestNote.of(@lowest_note) else fail :lowest_note
  if not 400.0 <= @tuning_hz <= 480.0 { fail :tuning_hz }

  gate = F64(10).pow(@gate_db / 20.0)
  Config { sample_rate, gate, bend_range, lowest_note, tuning_hz: @tuning_hz }
}

pub fn Config.frame_size(self) -> FrameSize { @sample_rate * frame_ms / 1000 }

// The lowest pitch that may start a note, which allows for a string that's flat.
pub fn Config.lowest_pitch(self) -> Pitch { 100 * @lowest_note - 50 }

// How many of the caller's samples one cycle of a pitch takes.
pub fn Config.period_of(self, pitch: Int) -> F64 {
  F64(@sample_rate) / @tuning_hz * ((6900.0 - F64(pitch)) / 1200.0).exp2()
}

// Returns none for a period that no MIDI note has.
pub fn Config.pitch_of(self, period: F64) -> Pitch? {
  octaves = (F64(@sample_rate) / @tuning_hz / period).log2()
  Pitch.of(try (6900.0 + 1200.0 * octaves).round().to_int())
}

// How to play a synthesizer.
pub data MidiSettings {
  // From 1 to 16.
  channel: Int = 1,
  // How many semitones the synthesizer bends each way, from 1 to 24, and no less than
  // `bend_range_cents`. With none, it's the least that covers that range plus 70 cents.
  synth_bend_range: Int? = none,
  // After a jump or a bend past the range, the old key comes up only once the new one is down.
  legato: Bool = false,
  // Controller 11 follows the sound's level, and every note-on has the same velocity.
  loudness: Bool = false,
}

pub type Channel = Int where 1 <= it <= 16
pub type SynthBendRange = Int where 1 <= it <= 24

// How many semitones the synthesizer's key is above the events' note.
pub type Transposition = Int where -24 <= it <= 24

// MIDI settings that have been checked.
pub data MidiConfig {
  channel: Channel,
  synth_bend_range: SynthBendRange,
  legato: Bool,
  loudness: Bool,
}

// The ranges that the caller is promised.
pub spec fn MidiSettings.are_valid(self, bend_range: Int) -> Bool {
  1 <= @channel <= 16
    and if @synth_bend_range is some(given) { 1 <= given <= 24 and 100 * given >= bend_range }
}

// Whether a MIDI config is what some settings ask for.
pub spec fn MidiConfig.is_from(self, settings: MidiSettings, bend_range: Int) -> Bool {
  @channel == settings.channel
    and @legato == settings.legato
    and @loudness == settings.loudness
    and match settings.synth_bend_range {
      some(given) => @synth_bend_range == given
      none => 100 * (@synth_bend_range - 1) < bend_range + 70 <= 100 * @synth_bend_range
    }
}

pub fn MidiSettings.checked(self, bend_range: BendRange) -> MidiConfig fails BadSetting {
  channel = Channel.of(@channel) else fail :channel
  semitones = @synth_bend_range else (bend_range + range_slack).ceil_div(100)
  synth_bend_range = SynthBendRange.of(semitones) else fail :synth_bend_range
  if 100 * synth_bend_range < bend_range { fail :synth_bend_range }

  MidiConfig { channel, synth_bend_range, legato: @legato, loudness: @loudness }
}
