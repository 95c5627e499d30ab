import ./settings { defaults }
import ./strings

const config = defaults(strings.rate).checked() catch _ { panic("the defaults are valid") }

fn level_of(sound: [F32]) -> F64 {
  var meter = Meter.new(config)
  for at, sample in sound {
    meter.add(F64(sample))
    if (at + 1) % config.frame_size() == 0 { meter.end_frame() }
  }

  meter.level(frames_per_cycle(config, config.lowest_pitch()))
}

test "the level is the RMS of the latest sound, whatever its DC offset" {
  offset = each(F32(0), 0.5)
  sine = strings.tone(50, _ => 69.0, (_, harmonic) => if harmonic == 1 { 0.1 } else { 0.0 })
  expect level_of(sine.map(sample => sample + offset)).is_near(0.0707, 0.001)
  expect level_of((sine + strings.silence(20)).map(sample => sample + offset)) < 1e-6
}

test loudness_of {
  0.01, 0.01, true   => :above_gate
  0.01, 0.01, false  => :below_gate
  0.0099, 0.01, true => :below_gate
  0.005, 0.01, true  => :below_gate
  0.0049, 0.01, true => :silent
}

test strength_of {
  0.00707, 0.00707 => 1
  0.0707, 0.00707  => 64
  0.707, 0.00707   => 127
  5.0, 1.0         => 127
}
