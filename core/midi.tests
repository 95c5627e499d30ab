import ./events { Cause }
import ./settings { defaults }
import ./voice { Action, Decision, Voice }

const usual = MidiConfig { channel: 1, synth_bend_range: 3, legato: false, loudness: false }
const config = defaults(48_000).checked() catch _ { panic("the defaults are valid") }
const silent = Volume { level: 0.0, span: 8, unheard: 0 }
const setup = "B0 65 00, B0 64 00, B0 06 03, B0 26 00, B0 65 7F, B0 64 7F"

// A voice, and a sender that's told of its events.
type Rig { sender: Sender, voice: Voice = Voice.new() }

fn Rig.new(midi: MidiConfig) -> Rig { Rig { sender: Sender.new(config, midi) } }

fn Rig.play(edit self, action: Action, cause: Cause = :pick) -> Text {
  @sender.play(@voice.play(Decision { action, cause, delay: 0 }, 0), silent, 0).in_hex()
}

fn Rig.flush(edit self) -> Text { @sender.flush(@voice.end(:flush, 0, 0), 0).in_hex() }

fn Rig.transpose(edit self, semitones: Transposition) -> Text {
  @sender.transpose(semitones, @voice.sounding(), 0).in_hex()
}

fn Batch.in_hex(self) -> Text {
  @slots[..@size]
    .map(message => message.bytes.map(byte => Int(byte).hex(2).upper_ascii()).join(" "))
    .join(", ")
}

test "a note is a setup, a bend and a note-on, and then its bends and a note-off" {
  var rig = Rig.new(usual)
  expect rig.play(:start(5700, 94)) == "{setup}, E0 00 40, 90 39 5E"
  expect rig.play(:bend(5900)) == "E0 55 6A"
  expect rig.play(:end) == "80 39 40"
  expect rig.play(:start(3990, 1)) == "E0 6F 3D, 90 28 01"
  expect rig.play(:start(4500, 127)) == "80 28 40, E0 00 40, 90 2D 7F"
}

test "a flush tidies up only after a setup, and the next note sets up again" {
  var rig = Rig.new(usual)
  expect rig.flush() == ""
  _ = rig.play(:start(5700, 94))
  expect rig.flush() == "80 39 40, B0 78 00, E0 00 40"
  expect rig.flush() == ""
  expect rig.play(:start(5700, 94)) == "{setup}, E0 00 40, 90 39 5E"
  _ = rig.play(:end)
  expect rig.flush() == "B0 78 00, E0 00 40"
}

test "every message is on the channel" {
  var rig = Rig.new(MidiConfig { ..usual, channel: 16 })
  expect rig.play(:start(5700, 94)) == "{setup.replace("B0", "BF")}, EF 00 40, 9F 39 5E"
  expect rig.flush() == "8F 39 40, BF 78 00, EF 00 40"
}

test "with legato, only a jump or an overlong bend to another key holds the old one down" {
  var rig = Rig.new(MidiConfig { ..usual, legato: true })
  cause = each(Cause.jump, Cause.out_of_range)
  _ = rig.play(:start(5700, 94))
  expect rig.play(:start(5900, 94), cause) == "E0 00 40, 90 3B 5E, 80 39 40"
  expect rig.play(:start(5900, 94), cause) == "80 3B 40, E0 00 40, 90 3B 5E"
  expect rig.play(:start(6400, 94), :pick) == "80 3B 40, E0 00 40, 90 40 5E"
  expect rig.play(:end, cause) == "80 40 40"
}

test "with loudness, the strength goes to controller 11, which a flush opens again" {
  var rig = Rig.new(MidiConfig { ..usual, legato: true, loudness: true })
  expect rig.play(:start(5700, 94)) == "{setup}, E0 00 40, B0 0B 5E, 90 39 64"
  expect rig.play(:start(5900, 94), :jump) == "E0 00 40, B0 0B 5E, 90 3B 64, 80 39 40"
  expect rig.flush() == "80 3B 40, B0 78 00, E0 00 40, B0 0B 7F"
  expect rig.flush() == ""
}

test "a transposition moves just the keys, replaces the last one, and outlasts a flush" {
  var rig = Rig.new(usual)
  expect rig.transpose(3) == "" and rig.transpose(-12) == ""
  expect rig.play(:start(5700, 94)) == "{setup}, E0 00 40, 90 2D 5E"
  expect rig.play(:bend(5900)) == "E0 55 6A"
  expect rig.flush() == "80 2D 40, B0 78 00, E0 00 40"
  expect rig.play(:start(5700, 94)) == "{setup}, E0 00 40, 90 2D 5E"
  expect rig.play(:end) == "80 2D 40"
  expect rig.transpose(12) == ""
  expect rig.play(:start(5700, 94)) == "E0 00 40, 90 45 5E"
}

test "a new transposition moves a sounding note at once, and the same one leaves it alone" {
  var rig = Rig.new(usual)
  _ = rig.play(:start(5700, 94))
  _ = rig.play(:bend(5900))
  expect rig.transpose(0) == ""
  expect rig.transpose(-12) == "80 39 40, 90 2D 5E"
  expect rig.transpose(-12) == ""
  expect rig.transpose(7) == "80 2D 40, 90 40 5E"
  expect rig.play(:end) == "80 40 40"
}

test "a transposition isn't a slur, and sends no loudness" {
  var rig = Rig.new(MidiConfig { ..usual, legato: true, loudness: true })
  _ = rig.play(:start(5700, 94))
  expect rig.transpose(-2) == "80 39 40, 90 37 64"

  // This jump is to the key that the note began on.
  expect rig.play(:start(5900, 94), :jump) == "E0 00 40, B0 0B 5E, 90 39 64, 80 37 40"
}

test bend_value {
  0, 3    => 8192
  200, 3  => 13_653
  -200, 3 => 2731
  200, 12 => 9557
  1, 1    => 8274
  -1, 1   => 8110
  200, 2  => 16_383
  270, 2  => 16_383
  -200, 2 => 0
  -270, 2 => 0
}
