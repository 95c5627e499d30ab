import ./strings { mixed, muted, picked, tone }

fn wave_of(note: F64) -> Wave {
  Wave { period: F64(strings.rate) / 440.0 * ((69.0 - note) / 12.0).exp2() }
}

test "canceling a steady string leaves next to nothing, even between samples" {
  note = each(40.0, 57.3, 76.0)
  sound = tone(60, _ => note, (_, harmonic) => 0.2 / F64(harmonic * harmonic))
  var rest = [F32(0); 500]
  expect cancel(sound, wave_of(note), edit rest)
  expect rest.all(sample => sample.abs() < 0.001)
}

test "a string isn't canceled by sound from before the start" {
  var rest = [F32(0); 500]
  expect cancel(List.filled(602, F32(1)), Wave { period: 100.5 }, edit rest)
  expect not cancel(List.filled(601, F32(1)), Wave { period: 100.5 }, edit rest)
  expect not cancel(List.filled(602, F32(1)), Wave { period: F64.nan() }, edit rest)
}

test "a wave's period is corrected, however loud the string beside it is" {
  loud = tone(80, _ => 50.0, (_, harmonic) => 2.0 / F64(harmonic))
  sound = mixed(loud, picked(57.0, 80))
  var fitter = Fitter.new()
  expect fitter.refit(sound, wave_of(each(56.8, 57.2)), wave_of(50.0), 200) is some(fit)
    and fit.wave.period.is_near(wave_of(57.0).period, 0.1)
    and fit.mismatch < 0.005
}

test "a muted string's gain is found" {
  sound = mixed(picked(64.0, 80), muted(57.0, 80, 55.0))
  var fitter = Fitter.new()
  expect fitter.refit(sound, wave_of(57.0), wave_of(64.0), 200) is some(fit)
    and 0.6 < fit.wave.gain < 0.66
}

test "a string's level is never overstated" {
  sine = tone(80, _ => 57.0, (_, harmonic) => if harmonic == 1 { 0.1414 } else { 0.0 })
  beside = F64(each(46..=56))
  sound = mixed(tone(80, _ => beside, (_, harmonic) => 0.2 / F64(harmonic)), sine)
  var fitter = Fitter.new()
  expect fitter.refit(sound, wave_of(57.0), wave_of(beside), 200) is some(fit)
    and 0.015 < fit.level < 0.101
}
