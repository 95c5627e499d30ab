import ./settings { Settings, defaults }
import ./strings

const config = defaults(strings.rate).checked() catch _ { panic("the defaults are valid") }

fn level_of(sound: [F32]) -> F64 {
  var meter = Meter.new(config)
  for at, sample in sound {
    meter.add(sample)
    if (at + 1) % config.frame_size() == 0 { meter.end_frame() }
  }

  meter.level(frames_per_cycle(config, config.lowest_pitch()))
}

test "the level is the RMS of the latest sound, whatever its DC offset" {
  offset = each(F32(0), 0.5)
  sine = strings.tone(50, _ => 69.0, (_, harmonic) => if harmonic == 1 { 0.1 } else { 0.0 })
  expect level_of(sine.map(sample => sample + offset)).is_near(0.0707, 0.001)
  expect level_of((sine + strings.silence(20)).map(sample => sample + offset)) < 1e-6
}

test loudness_of {
  0.01, 0.01, true   => :above_gate
  0.01, 0.01, false  => :below_gate
  0.0099, 0.01, true => :below_gate
  0.005, 0.01, true  => :below_gate
  0.0049, 0.01, true => :silent
}

test strength_of {
  0.00707, 0.00707 => 1
  0.0707, 0.00707  => 64
  0.707, 0.00707   => 127
  5.0, 1.0         => 127
}

test "a strength stands for a level that has that strength" {
  (strength, gate) = (each(1..=127), each(1e-6, 0.00316, 0.5))
  expect strength_of(level_for(strength, gate), gate) == strength
}

test "the gate listens for a whole cycle of the lowest note, and less than a frame more" {
  lowest_note = each(30, 38, 40, 64)
  settings = Settings {
    ..defaults(each(22_050, 22_499, 48_000, 384_000)),
    lowest_note,
    tuning_hz: each(400.0, 480.0),
  }

  checked = settings.checked()
  hz = settings.tuning_hz * F64(2).pow((F64(lowest_note) - 69.5) / 12.0)
  frames = F64(settings.sample_rate) / hz / F64(checked.frame_size())
  expect frames <= F64(frames_per_cycle(checked, checked.lowest_pitch())) < frames + 1.0
}
