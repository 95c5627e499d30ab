// Second-order Butterworth filters.

import math { tau }

pub type Filter { b0: F64, b1: F64, b2: F64, a1: F64, a2: F64, z1: F64 = 0.0, z2: F64 = 0.0 }

pub fn low_pass(cutoff_hz: F64, sample_rate: Int) -> Filter {
  k = (tau / 2.0 * cutoff_hz / F64(sample_rate)).tan()
  with_zeros(k, k * k, 2.0 * k * k)
}

pub fn high_pass(cutoff_hz: F64, sample_rate: Int) -> Filter {
  with_zeros((tau / 2.0 * cutoff_hz / F64(sample_rate)).tan(), 1.0, -2.0)
}

// Both kinds have the same poles, which come from the warped cutoff `k`.
fn with_zeros(k: F64, outer: F64, middle: F64) -> Filter {
  damping = F64(2).sqrt() * k
  a0 = 1.0 + damping + k * k
  Filter {
    b0: outer / a0,
    b1: middle / a0,
    b2: outer / a0,
    a1: 2.0 * (k * k - 1.0) / a0,
    a2: (1.0 - damping + k * k) / a0,
  }
}

// In digital silence a filter's state would decay into subnormal numbers, which are very slow on
// many processors. This inaudible offset keeps it clear of them.
const subnormal_guard = 1e-15

pub fn Filter.next(edit self, input: F64) -> F64 {
  output = @b0 * input + @z1
  @z1 = @b1 * input - @a1 * output + @z2
  @z2 = @b2 * input - @a2 * output + subnormal_guard
  output
}
