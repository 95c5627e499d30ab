// Soft strings, and the hum and hiss that they fade into.
#pragma once

#include "plucks.hpp"

// Sines at some multiples of the mains' frequency, with amplitudes of 1 divided by the multiple.
inline std::vector<double> hum_of(double hz, std::initializer_list<int> multiples, size_t size) {
  std::vector<double> hum(size);
  const size_t cycle = rate / hz;
  for (size_t i = 0; i < cycle; i++) {
    for (int multiple : multiples) hum[i] += std::sin(2 * std::numbers::pi * hz * multiple * i / rate) / multiple;
  }
  for (size_t i = cycle; i < size; i++) hum[i] = hum[i - cycle];
  return hum;
}

inline Events follow_over(std::vector<float> sound, const std::vector<double>& noise, double gain) {
  for (size_t i = 0; i < sound.size(); i++) sound[i] += gain * noise[i];
  return follow(sound);
}

inline Pluck soft(double note, double picked_at) { return {note, picked_at, INFINITY, 1, harmonics(0.02)}; }

// A string whose level at its pick is this many decibels over the gate.
inline Pluck string_at(double decibels, double note, double picked_at) {
  Pluck pluck{note, picked_at};
  pluck.gain = gate * gain_of(decibels) / pluck.level_at(picked_at);
  return pluck;
}

// Whether the first note ends after `time`, and before the flush.
inline bool ends_after(double time, const Events& events) {
  const auto end = std::ranges::find(events, follower_Kind_end, &Event::kind);
  return end != events.end() && ms(end->decided_at) > time && end->cause != follower_Cause_flush;
}

inline bool last_starts_between(double from, double to, const Events& events) {
  const Events starts = starts_of(events);
  return !starts.empty() && from < ms(starts.back().decided_at) && ms(starts.back().decided_at) <= to;
}

// Follows the strings over hum, buzz or hiss, which is usually just 6 dB under the gate.
inline Events follow_in_noise(Dice& dice, const std::vector<Pluck>& plucks, double length) {
  const std::vector<float> sound = sound_of(plucks, length);
  const double hz = dice.from(0, 1) ? 60 : 50;
  std::vector<double> noise(sound.size());
  switch (dice.from(0, 4)) {
    case 0: noise = hum_of(hz, {1, 2, 3}, sound.size()); break;
    case 1: noise = hum_of(hz, {1}, sound.size()); break;
    case 2: noise = hum_of(hz, {2}, sound.size()); break;
    case 3: noise = hum_of(hz, {1, 2, 3, 4, 5, 6, 7, 8}, sound.size()); break;
    default:
      for (double& sample : noise) sample = dice.between(-1, 1);
  }

  double energy = 0;
  for (double sample : noise) energy += sample * sample;
  const double under = dice.from(0, 2) ? 6 : dice.between(6, 15);
  return follow_over(sound, noise, gate * gain_of(-under) / std::sqrt(energy / noise.size()));
}

// Half are on the low strings, which are the nearest to hum.
inline Pluck draw_string(Dice& dice, double picked_at) {
  Pluck pluck = soft(dice.from(40, dice.from(0, 1) ? 55 : 88) + dice.between(-0.1, 0.1), picked_at);
  pluck.gain = dice.between(1, 2);
  pluck.dulling = dice.from(0, 1);
  return pluck;
}

// When a string has faded to this many decibels above the gate.
inline double time_at(double decibels, const Pluck& pluck) {
  double time = pluck.picked_at;
  while (pluck.level_at(time) > gate * gain_of(decibels)) time += 5;
  return time;
}
