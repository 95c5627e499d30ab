// Hum and hiss, for strings to fade into.
#pragma once

#include <algorithm>
#include <cmath>
#include <numbers>
#include <numeric>
#include <vector>

#include "dice.hpp"
#include "events.hpp"
#include "plucks.hpp"
#include "units.hpp"

using Noise = std::vector<double>;

// Sines at some multiples of the mains' frequency, with amplitudes of 1 divided by the multiple.
inline Noise hum_of(int hz, std::initializer_list<int> multiples, size_t size, int sample_rate = rate) {
  Noise hum(size);
  const size_t repeats_after = sample_rate / std::gcd(sample_rate, hz);
  for (size_t i = 0; i < std::min(repeats_after, size); i++) {
    for (int multiple : multiples) {
      hum[i] += std::sin(2 * std::numbers::pi * hz * multiple * i / sample_rate) / multiple;
    }
  }
  for (size_t i = repeats_after; i < size; i++) hum[i] = hum[i - repeats_after];
  return hum;
}

inline int draw_mains(Dice& dice) { return dice.from(0, 1) ? 60 : 50; }

// Every test adds its hum by this. The noise has to be as long as the sound.
inline std::vector<float> with_noise(std::vector<float> sound, const Noise& noise, double gain) {
  for (size_t i = 0; i < sound.size(); i++) sound[i] += gain * noise[i];
  return sound;
}

// The gain that puts a noise this many decibels under the gate.
inline double gain_under_gate(double decibels, const Noise& noise) {
  double energy = 0;
  for (double sample : noise) energy += sample * sample;
  return gate * gain_of(-decibels) / std::sqrt(energy / noise.size());
}

// Follows the strings over hum, buzz or hiss, which is usually just 6 dB under the gate.
inline Events follow_in_noise(Dice& dice, const std::vector<Pluck>& plucks, double length) {
  const std::vector<float> sound = sound_of(plucks, length);
  const int hz = draw_mains(dice);
  Noise noise(sound.size());
  switch (dice.from(0, 4)) {
    case 0: noise = hum_of(hz, {1, 2, 3}, sound.size()); break;
    case 1: noise = hum_of(hz, {1}, sound.size()); break;
    case 2: noise = hum_of(hz, {2}, sound.size()); break;
    case 3: noise = hum_of(hz, {1, 2, 3, 4, 5, 6, 7, 8}, sound.size()); break;
    default:
      for (double& sample : noise) sample = dice.between(-1, 1);
  }

  const double under = dice.from(0, 2) ? 6 : dice.between(6, 15);
  return follow(with_noise(sound, noise, gain_under_gate(under, noise)));
}
