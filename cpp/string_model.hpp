// An electric guitar string, for the tests and the demo. It's a wave that circles a lossy delay
// line, so picks, hammer-ons and bends disturb it much as they do a real one.
#pragma once

#include <algorithm>
#include <cmath>
#include <numbers>
#include <random>
#include <vector>

namespace guitar {

// Pitches are MIDI numbers, and times are in milliseconds. Each action adds to `sound`.
class StringModel {
 public:
  std::vector<float> sound;
  double pick_position = 0.17;    // As a fraction of the string, from the bridge.
  double pickup_position = 0.11;  // The nearer the bridge, the weaker the fundamental.
  double hiss = 1e-4;

  explicit StringModel(int sample_rate, unsigned seed = 1) : rate_(sample_rate), random_(seed) {}

  void ring(double ms) {
    for (long left = samples_in(ms); left > 0; left--) step();
  }

  // The pick stops the string for `touch_ms` before it lets go. Returns the sample at which it does.
  long pick(double pitch, double force = 0.3, double touch_ms = 8) {
    damp(touch_ms, 4);
    pitch_ = pitch;
    force_ = force;
    since_pick_ = 0;
    return sound.size();
  }

  // A hammer-on or a pull-off. Returns the sample at which it begins.
  long fret(double pitch) {
    const long began = sound.size();

    // The length of string that a pull-off frees is at rest.
    if (pitch < pitch_) std::fill(wave_.begin(), wave_.end() - long(period()) - 2, 0.0);
    pitch_ = pitch;

    // The finger deadens the string a little, and gives it a small pluck of its own.
    force_ = 0.04;
    since_pick_ = 0;
    damp(2, 15);
    return began;
  }

  // Eases in and out, as a finger does.
  void bend(double pitch, double ms) {
    const double from = pitch_;
    for (long i = 1, count = samples_in(ms); i <= count; i++) {
      pitch_ = from + (pitch - from) * (1 - std::cos(std::numbers::pi * i / count)) / 2;
      step();
    }
  }

  void mute(double ms = 120) { damp(ms, 8); }

 private:
  static constexpr double sustain_ms = 900;

  long samples_in(double ms) const { return std::lround(ms * rate_ / 1000); }

  double period() const { return rate_ / (440 * std::exp2((pitch_ - 69) / 12)); }

  void damp(double ms, double decay_ms) {
    decay_ms_ = decay_ms;
    ring(ms);
    decay_ms_ = sustain_ms;
  }

  // The wave as it was `delay` samples ago, by cubic interpolation.
  double past(double delay) const {
    const long whole = long(delay);
    const double t = delay - whole;
    auto at = [&](long back) { return back <= long(wave_.size()) ? wave_[wave_.size() - back] : 0.0; };
    return -t * (t - 1) * (t - 2) / 6 * at(whole - 1) + (t + 1) * (t - 1) * (t - 2) / 2 * at(whole) -
           (t + 1) * t * (t - 2) / 2 * at(whole + 1) + (t + 1) * t * (t - 1) / 6 * at(whole + 2);
  }

  void step() {
    const double period = this->period();

    // Each trip loses some of the whole wave, and more of its treble.
    const double blur = std::min(rate_ / 12000, period / 8), treble_loss = std::min(0.2, 12 * period / rate_);
    double next = (1 - 2 * treble_loss) * past(period) + treble_loss * (past(period - blur) + past(period + blur));
    next *= std::exp(-1000 * period / rate_ / decay_ms_);

    // A released string's velocity is a pulse as wide as the pick is far from the bridge.
    if (since_pick_ < period) {
      const double in_pulse = std::clamp(pick_position * period - since_pick_, 0.0, 1.0);
      next += force_ * (in_pulse - pick_position + 0.03 * noise_(random_)) * std::min(period - since_pick_, 1.0);
    }
    since_pick_++;
    wave_.push_back(next);

    const double sensed = past(2) - past(2 + pickup_position * period);
    const double smoothing = 1 - std::exp(-2 * std::numbers::pi * 4000 / rate_);
    coil_ += smoothing * (sensed - coil_);
    cable_ += smoothing * (coil_ - cable_);
    sound.push_back(float(cable_ + hiss * noise_(random_)));
  }

  double rate_, pitch_ = 40, force_ = 0, since_pick_ = 0, decay_ms_ = sustain_ms, coil_ = 0, cable_ = 0;
  std::vector<double> wave_;
  std::mt19937 random_;
  std::normal_distribution<double> noise_;
};

}  // namespace guitar
