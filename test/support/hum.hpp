// Hum and hiss, for strings to fade into.
#pragma once

#include <cmath>
#include <numbers>
#include <vector>

#include "dice.hpp"
#include "events.hpp"
#include "plucks.hpp"
#include "units.hpp"

// Sines at some multiples of the mains' frequency, with amplitudes of 1 divided by the multiple.
inline std::vector<double> hum_of(double hz, std::initializer_list<int> multiples, size_t size) {
  std::vector<double> hum(size);
  const size_t cycle = rate / hz;
  for (size_t i = 0; i < cycle; i++) {
    for (int multiple : multiples) hum[i] += std::sin(2 * std::numbers::pi * hz * multiple * i / rate) / multiple;
  }
  for (size_t i = cycle; i < size; i++) hum[i] = hum[i - cycle];
  return hum;
}

inline Events follow_over(std::vector<float> sound, const std::vector<double>& noise, double gain) {
  for (size_t i = 0; i < sound.size(); i++) sound[i] += gain * noise[i];
  return follow(sound);
}

// Follows the strings over hum, buzz or hiss, which is usually just 6 dB under the gate.
inline Events follow_in_noise(Dice& dice, const std::vector<Pluck>& plucks, double length) {
  const std::vector<float> sound = sound_of(plucks, length);
  const double hz = dice.from(0, 1) ? 60 : 50;
  std::vector<double> noise(sound.size());
  switch (dice.from(0, 4)) {
    case 0: noise = hum_of(hz, {1, 2, 3}, sound.size()); break;
    case 1: noise = hum_of(hz, {1}, sound.size()); break;
    case 2: noise = hum_of(hz, {2}, sound.size()); break;
    case 3: noise = hum_of(hz, {1, 2, 3, 4, 5, 6, 7, 8}, sound.size()); break;
    default:
      for (double& sample : noise) sample = dice.between(-1, 1);
  }

  double energy = 0;
  for (double sample : noise) energy += sample * sample;
  const double under = dice.from(0, 2) ? 6 : dice.between(6, 15);
  return follow_over(sound, noise, gate * gain_of(-under) / std::sqrt(energy / noise.size()));
}
