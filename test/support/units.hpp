// The tests' units. Times are in milliseconds, and pitches are MIDI numbers.
#pragma once

#include <array>
#include <cmath>

// The sample rate of a test that doesn't give one, and those that the others try.
constexpr int rate = 48000;
inline constexpr std::array sample_rates{22050, 44100, 48000, 96000};

// The default lowest note, and the open strings of standard tuning.
constexpr long drop_d = 38;
inline constexpr std::array<long, 6> open_strings{40, 45, 50, 55, 59, 64};

inline double ms(long samples, int sample_rate = rate) { return 1000.0 * samples / sample_rate; }

inline double hz_of(double note) { return 440 * std::exp2((note - 69) / 12); }

// How long one cycle of a note takes.
inline double cycle_of(double note) { return 1000 / hz_of(note); }

// Whether two notes are in unison, or the higher is one of the lower's harmonics.
inline bool are_harmonic(long a, long b) {
  const double ratio = std::exp2(std::abs(a - b) / 12.0);
  return std::abs(1200 * std::log2(ratio / std::round(ratio))) < 20;
}

inline double gain_of(double decibels) { return std::pow(10, decibels / 20); }
inline double decibels_of(double gain) { return 20 * std::log10(gain); }

// The default gate, as an RMS level.
inline const double gate = gain_of(-50);
