// Second-order filters, which are Butterworth ones unless they're sections of a steeper filter.

import arrays
import math { tau }

pub type Filter { b0: F64, b1: F64, b2: F64, a1: F64, a2: F64, z1: F64 = 0.0, z2: F64 = 0.0 }

pub fn low_pass(cutoff_hz: F64, sample_rate: Int) -> Filter {
  k = (tau / 2.0 * cutoff_hz / F64(sample_rate)).tan()
  with_zeros(k, k * k, 2.0 * k * k)
}

pub fn high_pass(cutoff_hz: F64, sample_rate: Int) -> Filter {
  with_zeros((tau / 2.0 * cutoff_hz / F64(sample_rate)).tan(), 1.0, -2.0)
}

// The poles come from the warped cutoff `k`, and from how sharply they resonate there.
fn with_zeros(k: F64, outer: F64, middle: F64, inverse_q: F64 = F64(2).sqrt()) -> Filter {
  damping = inverse_q * k
  a0 = 1.0 + damping + k * k
  Filter {
    b0: outer / a0,
    b1: middle / a0,
    b2: outer / a0,
    a1: 2.0 * (k * k - 1.0) / a0,
    a2: (1.0 - damping + k * k) / a0,
  }
}

// In digital silence a filter's state would decay into subnormal numbers, which are very slow on
// many processors. This inaudible offset keeps it clear of them.
const subnormal_guard = 1e-15

pub fn Filter.next(edit self, input: F64) -> F64 {
  output = @b0 * input + @z1
  @z1 = @b1 * input - @a1 * output + @z2
  @z2 = @b2 * input - @a2 * output + subnormal_guard
  output
}

// An inverse Chebyshev low-pass filter. It takes at least 45 dB off all that's above its edge, and
// under 1 dB off all that's below 0.7 times that.
pub type SteepFilter { sections: [Filter; section_count] }

const section_count = 4
const rejection = 180.0

pub fn SteepFilter.new(edge_hz: F64, sample_rate: Int) -> SteepFilter {
  edge = (tau / 2.0 * edge_hz / F64(sample_rate)).tan()
  SteepFilter { sections: arrays.map([0.5, 1.5, 2.5, 3.5], place => section_at(place, edge)) }
}

fn section_at(place: F64, edge: F64) -> Filter {
  order = F64(2 * section_count)
  (angle, spread) = (tau / 2.0 * place / order, rejection.asinh() / order)
  real = spread.sinh() * angle.sin()
  radius = real.hypot(spread.cosh() * angle.cos())
  (k, notch) = (edge / radius, (angle.cos() / radius).powi(2))
  with_zeros(k, k * k + notch, 2.0 * (k * k - notch), 2.0 * real / radius)
}

pub fn SteepFilter.next(edit self, input: F64) -> F64 {
  var output = input
  for edit section in @sections { output = section.next(output) }
  output
}
