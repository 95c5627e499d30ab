// Made-up strings for the tests that add several sounds together. Times are in milliseconds.
#pragma once

#include <algorithm>
#include <array>
#include <cmath>
#include <complex>
#include <functional>
#include <numbers>
#include <vector>

#include "bends.hpp"
#include "dice.hpp"
#include "units.hpp"

inline std::array<double, 6> harmonics(double level) {
  return {level, level / 2, level / 3, level / 4, level / 5, level / 6};
}

// A string that has six harmonics. It fades by a factor of e each second, and once it's muted, also
// each `mute_time`.
struct Pluck {
  double note, picked_at, muted_at = INFINITY, gain = 1;
  std::array<double, 6> amplitudes = harmonics(0.2);
  // At 1, the second harmonic fades twice as fast as the first, the third three times, and so on.
  double dulling = 0;
  // How long a volume control takes to let it in.
  double swell = 0;
  // How many cents it's bent by, at a time since its pick.
  std::function<double(double)> bend = [](double) { return 0.0; };
  // A stiff string's upper harmonics are sharp. This is the usual coefficient, B.
  double stiffness = 0;
  // It also swings in a second plane, this much as far, and that many hertz off, so each harmonic beats.
  double beat_depth = 0, beat_hz = 0;
  // The harmonics all dip at once, which is the worst case. Otherwise the higher ones beat faster.
  bool beats_in_step = false;
  // How far through a beat it is when it's picked, where 0 is a crest.
  double beat_phase = 0;
  double mute_time = 10;
  // Its odd harmonics also fade by a factor of e in this long.
  double odd_fade_time = INFINITY;

  // What stiffness and beats multiply a harmonic by, some seconds and cycles after the pick.
  std::complex<double> color_of(int harmonic, double age, double cycles) const {
    if (stiffness == 0 && beat_depth == 0) return 1;
    const double sharp = harmonic * (std::sqrt((1 + stiffness * harmonic * harmonic) / (1 + stiffness)) - 1);
    const double beats = (beat_phase + beat_hz * age) * (beats_in_step ? 1 : harmonic);
    return (1.0 + std::polar(beat_depth, 2 * std::numbers::pi * beats)) / (1 + beat_depth) *
           std::polar(1.0, 2 * std::numbers::pi * sharp * cycles);
  }

  // Its RMS level, but for any mute, swell or fading of its odd harmonics.
  double level_at(double time) const {
    const double age = (time - picked_at) / 1000;
    double energy = 0;
    for (int i = 0; i < 6; i++) {
      energy += std::norm(amplitudes[i] * std::exp(-age * (1 + dulling * i)) * color_of(i + 1, age, 0)) / 2;
    }
    return gain * std::sqrt(energy);
  }
};

inline std::vector<float> sound_of(const std::vector<Pluck>& plucks, double length, int sample_rate = rate) {
  std::vector<float> sound(std::lround(length * sample_rate / 1000));
  for (const Pluck& pluck : plucks) {
    const double hz = hz_of(pluck.note);
    double gained = 0;  // The cycles that bending has added.
    for (size_t i = std::lround(pluck.picked_at * sample_rate / 1000); i < sound.size(); i++) {
      const double now = ms(i, sample_rate), age = (now - pluck.picked_at) / 1000;
      const double dulled = std::exp(-age * pluck.dulling);
      const auto turn = std::polar(dulled, 2 * std::numbers::pi * (hz * age + gained));
      const double volume = pluck.gain * (pluck.swell > 0 ? ramp(now, pluck.picked_at, pluck.swell) : 1);
      std::complex<double> wave = volume / dulled * std::exp(-age - std::max(now - pluck.muted_at, 0.0) / pluck.mute_time);
      const double odd = std::isinf(pluck.odd_fade_time) ? 1 : std::exp(-1000 * age / pluck.odd_fade_time);
      for (int k = 0; k < 6; k++) {
        const double amplitude = pluck.amplitudes[k] * (k % 2 ? 1 : odd);
        sound[i] += amplitude * ((wave *= turn) * pluck.color_of(k + 1, age, hz * age + gained)).imag();
      }
      gained += hz * (std::exp2(pluck.bend(1000 * age) / 1200) - 1) / sample_rate;
    }
  }
  return sound;
}

// When a string rings alone, which is once the muted one is 30 dB under it.
inline double time_when_left(const Pluck& left, const Pluck& muted) {
  auto is_alone = [&](double time) {
    return muted.level_at(time) * std::exp((muted.muted_at - time) / muted.mute_time) < left.level_at(time) / 31.62;
  };
  double time = std::max(left.picked_at, muted.muted_at);
  while (!is_alone(time)) time++;
  return time;
}

inline Pluck pluck_of(double note, double level) { return {note, 0, INFINITY, 1, harmonics(level)}; }

inline Pluck soft(double note, double picked_at) { return {note, picked_at, INFINITY, 1, harmonics(0.02)}; }

// A string whose level at its pick is this many decibels over the gate.
inline Pluck string_at(double decibels, double note, double picked_at) {
  Pluck pluck{note, picked_at};
  pluck.gain = gate * gain_of(decibels) / pluck.level_at(picked_at);
  return pluck;
}

// Half are on the low strings, which are the nearest to hum.
inline Pluck draw_string(Dice& dice, double picked_at) {
  Pluck pluck = soft(dice.from(40, dice.from(0, 1) ? 55 : 88) + dice.between(-0.1, 0.1), picked_at);
  pluck.gain = dice.between(1, 2);
  pluck.dulling = dice.from(0, 1);
  return pluck;
}

// When a string has faded to this many decibels above the gate.
inline double time_at(double decibels, const Pluck& pluck) {
  double time = pluck.picked_at;
  while (pluck.level_at(time) > gate * gain_of(decibels)) time += 5;
  return time;
}
