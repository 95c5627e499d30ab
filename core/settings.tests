const usual = defaults(44_000)

test "each setting is refused by name when it's out of range" {
  expect Settings { ..usual, sample_rate: each(0, 22_049, 384_001) }.checked() fails :sample_rate
  expect Settings { ..usual, gate_db: each(-121.0, 0.5, F64.nan()) }.checked() fails :gate_db
  expect Settings { ..usual, bend_range_cents: each(-1, 1201) }.checked() fails :bend_range_cents
  expect Settings { ..usual, lowest_note: each(29, 65) }.checked() fails :lowest_note
  expect Settings { ..usual, tuning_hz: each(399.0, 481.0, F64.nan()) }.checked() fails :tuning_hz
}

test "the gate is in decibels of amplitude" {
  expect Settings { ..usual, gate_db: -40.0 }.checked().gate.is_near(0.01, 1e-12)
  expect Settings { ..usual, gate_db: -120.0 }.checked().gate.is_near(1e-6, 1e-16)
  expect Settings { ..usual, gate_db: 0.0 }.checked().gate == 1.0
}

test "the open A string is 110 Hz, unless the tuning says otherwise" {
  expect usual.checked().period_of(4500) == 400.0
  expect usual.checked().pitch_of(400.0) == 4500
  expect Settings { ..usual, tuning_hz: 415.3 }.checked().pitch_of(400.0) == 4600
  expect usual.checked().pitch_of(each(0.0, -1.0, 1e9)) is none
}

test "a MIDI setting that's out of range is refused by name" {
  expect MidiSettings { channel: each(0, 17) }.checked(200) fails :channel
  expect MidiSettings { synth_bend_range: each(0, 25) }.checked(0) fails :synth_bend_range
  expect MidiSettings { synth_bend_range: 2 }.checked(201) fails :synth_bend_range
  expect MidiSettings { synth_bend_range: 2 }.checked(200).synth_bend_range == 2
  expect MidiSettings { channel: 16, synth_bend_range: 24 }.checked(1200).channel == 16
}

test "by default the synthesizer's bend range covers mine plus 70 cents" {
  expect MidiSettings {}.checked(0).synth_bend_range == 1
  expect MidiSettings {}.checked(230).synth_bend_range == 3
  expect MidiSettings {}.checked(231).synth_bend_range == 4
  expect MidiSettings {}.checked(1200).synth_bend_range == 13
}
