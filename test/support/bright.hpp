// A bright, stiff string, whose many harmonics are sharper the higher they are. Times are in milliseconds.
#pragma once

#include <algorithm>
#include <array>
#include <cmath>
#include <complex>
#include <functional>
#include <numbers>
#include <vector>

#include "dice.hpp"
#include "units.hpp"

// It's 20 sines. It fades by a factor of e each `fade_time`, and once it's muted, also each `mute_time`.
struct Bright {
  double note, picked_at = 0, muted_at = INFINITY, level = 0.2;
  // How many cents it's bent or fretted by, at a time since its pick.
  std::function<double(double)> bend = [](double) { return 0.0; };
  double fade_time = 1000, mute_time = 10, stiffness = 0.0001;
  // As fractions of the string, from the bridge.
  double pick_position = 0.2, pickup_position = 0.1;

  void add_to(std::vector<float>& sound) const {
    constexpr int count = 20;
    constexpr double pi = std::numbers::pi;
    std::array<double, count> speeds;  // In radians per sample.
    std::array<std::complex<double>, count> waves, turns;
    for (int k = 1; k <= count; k++) {
      speeds[k - 1] = 2 * pi * hz_of(note) / rate * k *
                      std::sqrt((1 + stiffness * k * k) / (1 + stiffness));
      waves[k - 1] = level * std::sin(k * pi * pick_position) * std::sin(k * pi * pickup_position) / k;
    }

    double cents = NAN;
    const double silent_at = muted_at + 16 * mute_time;
    for (size_t i = std::lround(picked_at * rate / 1000); i < sound.size() && ms(i) < silent_at; i++) {
      const double age = ms(i) - picked_at;
      if (bend(age) != cents) {
        cents = bend(age);
        for (int k = 0; k < count; k++) turns[k] = std::polar(1.0, speeds[k] * std::exp2(cents / 1200));
      }

      double sample = 0;
      for (int k = 0; k < count; k++) {
        sample += waves[k].imag();
        waves[k] *= turns[k];
      }
      sound[i] += sample * std::exp(-age / fade_time - std::max(ms(i) - muted_at, 0.0) / mute_time);
    }
  }
};

inline std::vector<float> bright_sound_of(const std::vector<Bright>& strings, double length) {
  std::vector<float> sound(std::lround(length * rate / 1000));
  for (const Bright& string : strings) string.add_to(sound);
  return sound;
}

// Half are the usual string. The rest are up to five times as stiff, and are picked and heard anywhere.
inline Bright draw_bright(Dice& dice, long lowest, long highest) {
  Bright string{double(dice.from(lowest, highest))};
  if (dice.from(0, 1)) return string;

  string.stiffness = dice.between(0.00002, 0.0005);
  string.pick_position = dice.between(0.08, 0.3);
  string.pickup_position = dice.between(0.05, 0.25);
  return string;
}
