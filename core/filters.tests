fn gain_at(filter: Filter, hz: F64) -> F64 {
  var running = copy filter, peak = 0.0
  for i in 0..4800 {
    output = running.next((tau * hz * F64(i) / 48_000.0).sin())
    if i >= 2400 { peak = max(peak, output.abs()) }
  }

  peak
}

test "a filter is 3 dB down at its cutoff, and 40 dB down a decade past it" {
  expect gain_at(low_pass(500.0, 48_000), 50.0).is_near(1.0, 0.01)
  expect gain_at(low_pass(500.0, 48_000), 500.0).is_near(0.707, 0.01)
  expect gain_at(low_pass(500.0, 48_000), 5000.0).is_near(0.01, 0.002)
  expect gain_at(high_pass(500.0, 48_000), 50.0).is_near(0.01, 0.002)
  expect gain_at(high_pass(500.0, 48_000), 500.0).is_near(0.707, 0.01)
  expect gain_at(high_pass(500.0, 48_000), 5000.0).is_near(1.0, 0.01)
}

fn steep_gain_at(hz: Int, sample_rate: Int) -> F64 {
  var filter = SteepFilter.new(4000.0, sample_rate), energy = 0.0
  count = sample_rate / 50
  for i in 0..2 * count {
    output = filter.next((tau * F64(hz * i) / F64(sample_rate)).sin())
    if i >= count { energy += output * output }
  }

  (2.0 * energy / F64(count)).sqrt()
}

test "a steep filter keeps what's well under its edge, and takes 45 dB off what's above it" {
  sample_rate = each(22_050, 48_000, 384_000)
  for hz in 50..=2800 by 250 { expect 0.89 < steep_gain_at(hz, sample_rate) < 1.001 }
  for hz in 4000..11_000 by 100 { expect steep_gain_at(hz, sample_rate) < 0.0056 }
}
