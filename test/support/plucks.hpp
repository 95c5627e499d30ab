// Made-up strings for the tests that add several sounds together. Times are in milliseconds.
#pragma once

#include <algorithm>
#include <array>
#include <complex>
#include <functional>
#include <numbers>
#include <random>
#include <string>
#include <thread>

#include "checks.hpp"

// Goes evenly from 0 to 1.
inline double ramp(double time, double from, double length) { return std::clamp((time - from) / length, 0.0, 1.0); }

inline std::array<double, 6> harmonics(double level) {
  return {level, level / 2, level / 3, level / 4, level / 5, level / 6};
}

// A string that has six harmonics. It fades by a factor of e each second, and once it's muted, also
// each `mute_time`.
struct Pluck {
  double note, picked_at, muted_at = INFINITY, gain = 1;
  std::array<double, 6> amplitudes = harmonics(0.2);
  // At 1, the second harmonic fades twice as fast as the first, the third three times, and so on.
  double dulling = 0;
  // How long a volume control takes to let it in.
  double swell = 0;
  // How many cents it's bent by, at a time since its pick.
  std::function<double(double)> bend = [](double) { return 0.0; };
  // A stiff string's upper harmonics are sharp. This is the usual coefficient, B.
  double stiffness = 0;
  // It also swings in a second plane, this much as far, and that many hertz off, so each harmonic beats.
  double beat_depth = 0, beat_hz = 0;
  // The harmonics all dip at once, which is the worst case. Otherwise the higher ones beat faster.
  bool beats_in_step = false;
  // How far through a beat it is when it's picked, where 0 is a crest.
  double beat_phase = 0;
  double mute_time = 10;
  // Its odd harmonics also fade by a factor of e in this long.
  double odd_fade_time = INFINITY;

  // What stiffness and beats multiply a harmonic by, some seconds and cycles after the pick.
  std::complex<double> color_of(int harmonic, double age, double cycles) const {
    if (stiffness == 0 && beat_depth == 0) return 1;
    const double sharp = harmonic * (std::sqrt((1 + stiffness * harmonic * harmonic) / (1 + stiffness)) - 1);
    const double beats = (beat_phase + beat_hz * age) * (beats_in_step ? 1 : harmonic);
    return (1.0 + std::polar(beat_depth, 2 * std::numbers::pi * beats)) / (1 + beat_depth) *
           std::polar(1.0, 2 * std::numbers::pi * sharp * cycles);
  }

  // Its RMS level, but for any mute, swell or fading of its odd harmonics.
  double level_at(double time) const {
    const double age = (time - picked_at) / 1000;
    double energy = 0;
    for (int i = 0; i < 6; i++) {
      energy += std::norm(amplitudes[i] * std::exp(-age * (1 + dulling * i)) * color_of(i + 1, age, 0)) / 2;
    }
    return gain * std::sqrt(energy);
  }
};

inline std::vector<float> sound_of(const std::vector<Pluck>& plucks, double length, int sample_rate = rate) {
  std::vector<float> sound(std::lround(length * sample_rate / 1000));
  for (const Pluck& pluck : plucks) {
    const double hz = hz_of(pluck.note);
    double gained = 0;  // The cycles that bending has added.
    for (size_t i = std::lround(pluck.picked_at * sample_rate / 1000); i < sound.size(); i++) {
      const double now = ms(i, sample_rate), age = (now - pluck.picked_at) / 1000;
      const double dulled = std::exp(-age * pluck.dulling);
      const auto turn = std::polar(dulled, 2 * std::numbers::pi * (hz * age + gained));
      const double volume = pluck.gain * (pluck.swell > 0 ? ramp(now, pluck.picked_at, pluck.swell) : 1);
      std::complex<double> wave = volume / dulled * std::exp(-age - std::max(now - pluck.muted_at, 0.0) / pluck.mute_time);
      const double odd = std::isinf(pluck.odd_fade_time) ? 1 : std::exp(-1000 * age / pluck.odd_fade_time);
      for (int k = 0; k < 6; k++) {
        const double amplitude = pluck.amplitudes[k] * (k % 2 ? 1 : odd);
        sound[i] += amplitude * ((wave *= turn) * pluck.color_of(k + 1, age, hz * age + gained)).imag();
      }
      gained += hz * (std::exp2(pluck.bend(1000 * age) / 1200) - 1) / sample_rate;
    }
  }
  return sound;
}

// When a string rings alone, which is once the muted one is 30 dB under it.
inline double time_when_left(const Pluck& left, const Pluck& muted) {
  auto is_alone = [&](double time) {
    return muted.level_at(time) * std::exp((muted.muted_at - time) / muted.mute_time) < left.level_at(time) / 31.62;
  };
  double time = std::max(left.picked_at, muted.muted_at);
  while (!is_alone(time)) time++;
  return time;
}

// Bends by `cents` in `length`, holds that, and lets it back as fast.
inline auto bend_of(double cents, double from, double length, double hold) {
  return [=](double time) { return cents * (ramp(time, from, length) - ramp(time, from + length + hold, length)); };
}

inline auto vibrato_of(double cents, double from, double hz) {
  return [=](double time) { return cents * std::sin(2 * std::numbers::pi * hz * std::max(time - from, 0.0) / 1000); };
}

struct Dice {
  std::mt19937 random;
  double between(double low, double high) { return low + (high - low) * random() / random.max(); }
  long from(long low, long high) { return low + random() % (high - low + 1); }
};

inline int draw_rate(Dice& dice) { return sample_rates[dice.from(0, 3)]; }

// Checks that no more than `allowed` of the seeds from 0 up to `draws` go wrong. It tries four at a time.
inline void check_rate(const char* title, size_t allowed, unsigned draws, std::function<bool(Dice&)> is_right) {
  std::vector<char> was_right(draws);
  std::atomic<unsigned> next = 0;
  auto work = [&] {
    for (unsigned seed = next++; seed < draws; seed = next++) {
      Dice dice{std::mt19937(seed)};
      was_right[seed] = is_right(dice);
    }
  };
  std::array<std::thread, 4> threads;
  for (std::thread& thread : threads) thread = std::thread(work);
  for (std::thread& thread : threads) thread.join();

  std::string seeds;
  for (unsigned seed = 0; seed < draws; seed++) {
    if (!was_right[seed]) seeds += " " + std::to_string(seed);
  }
  const size_t wrong = std::ranges::count(was_right, false);
  std::printf("%s: %zu of %u wrong\n", title, wrong, draws);
  CHECK(wrong <= allowed, "%s, at seeds%s", title, seeds.c_str());
}

// Whether `note` has started by `time`, and sounds until the flush.
inline bool sounds_from(double time, long note, const Events& events, int sample_rate = rate) {
  const Events starts = starts_of(events);
  return !starts.empty() && starts.back().note == note && ms(starts.back().decided_at, sample_rate) <= time &&
         events.back().cause == follower_Cause_flush;
}
