// Draws that a seed repeats.
#pragma once

#include <random>

#include "units.hpp"

struct Dice {
  // A test may also go by this, to give each kind of case an equal share of its draws.
  unsigned seed = std::mt19937::default_seed;
  std::mt19937 random{seed};

  double between(double low, double high) { return low + (high - low) * random() / random.max(); }
  long from(long low, long high) { return low + random() % (high - low + 1); }
};

inline int draw_rate(Dice& dice) { return sample_rates[dice.from(0, 3)]; }
