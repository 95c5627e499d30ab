fn gain_at(filter: Filter, hz: F64) -> F64 {
  var running = copy filter, peak = 0.0
  for i in 0..4800 {
    output = running.next((tau * hz * F64(i) / 48_000.0).sin())
    if i >= 2400 { peak = max(peak, output.abs()) }
  }

  peak
}

test "a filter is 3 dB down at its cutoff, and 40 dB down a decade past it" {
  expect gain_at(low_pass(500.0, 48_000), 50.0).is_near(1.0, 0.01)
  expect gain_at(low_pass(500.0, 48_000), 500.0).is_near(0.707, 0.01)
  expect gain_at(low_pass(500.0, 48_000), 5000.0).is_near(0.01, 0.002)
  expect gain_at(high_pass(500.0, 48_000), 50.0).is_near(0.01, 0.002)
  expect gain_at(high_pass(500.0, 48_000), 500.0).is_near(0.707, 0.01)
  expect gain_at(high_pass(500.0, 48_000), 5000.0).is_near(1.0, 0.01)
}
