// The ways that a pitch moves. Each gives the cents at a time since the pick.
#pragma once

#include <algorithm>
#include <cmath>
#include <numbers>

// Goes evenly from 0 to 1.
inline double ramp(double time, double from, double length) { return std::clamp((time - from) / length, 0.0, 1.0); }

// Bends by `cents` in `length`, holds that, and lets it back as fast.
inline auto bend_of(double cents, double from, double length, double hold) {
  return [=](double time) { return cents * (ramp(time, from, length) - ramp(time, from + length + hold, length)); };
}

inline auto vibrato_of(double cents, double from, double hz) {
  return [=](double time) { return cents * std::sin(2 * std::numbers::pi * hz * std::max(time - from, 0.0) / 1000); };
}

// A hammer-on or a pull-off.
inline auto step_of(double cents, double at) {
  return [=](double time) { return time < at ? 0 : cents; };
}
