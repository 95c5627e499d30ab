// Lets a string fade into hum or hiss, and plays that into the built library.
#include <cstdlib>

#include "plucks.hpp"

static const double gate = std::pow(10, -50.0 / 20);

// Sines at some multiples of the mains' frequency, with amplitudes of 1 divided by the multiple.
static std::vector<double> hum_of(double hz, std::initializer_list<int> multiples, size_t size) {
  std::vector<double> hum(size);
  for (size_t i = 0; i < size; i++) {
    for (int multiple : multiples) hum[i] += std::sin(2 * std::numbers::pi * hz * multiple * i / rate) / multiple;
  }
  return hum;
}

static Events follow_over(std::vector<float> sound, const std::vector<double>& noise, double gain) {
  for (size_t i = 0; i < sound.size(); i++) sound[i] += gain * noise[i];
  return follow(sound);
}

static Pluck soft(double note, double picked_at) { return {note, picked_at, INFINITY, 1, harmonics(0.02)}; }

// Whether the first note ends after `time`, and before the flush.
static bool ends_after(double time, const Events& events) {
  const auto end = std::ranges::find(events, follower_Kind_end, &Event::kind);
  return end != events.end() && ms(end->decided_at) > time && end->cause != follower_Cause_flush;
}

static bool last_starts_between(double from, double to, const Events& events) {
  const Events starts = starts_of(events);
  return !starts.empty() && from < ms(starts.back().decided_at) && ms(starts.back().decided_at) <= to;
}

static void a_note_that_fades_over_hum_does_not_stutter() {
  const std::vector<double> hum = hum_of(60, {1, 2, 3}, 4 * rate);
  Events events = follow_over(sound_of({soft(41, 0)}, 4000), hum, 0.0019);
  CHECK(notes_of(events) == Notes{41} && ends_after(1460, events), "nothing after it");

  events = follow_over(sound_of({soft(50, 0), soft(50, 2000)}, 4000), hum, 0.0019);
  CHECK(notes_of(events) == (Notes{50, 50}) && last_starts_between(2000, 2080, events), "a second pick");

  Pluck swell = soft(64, 3000);
  swell.swell = 300;
  events = follow_over(sound_of({soft(41, 0), swell}, 4000), hum, 0.0019);
  CHECK(notes_of(events) == (Notes{41, 64}) && last_starts_between(3000, 3300, events), "a swell");
}

// Follows the strings over hum, buzz or hiss, which is usually just 6 dB under the gate.
static Events follow_in_noise(Dice& dice, const std::vector<Pluck>& plucks, double length) {
  const std::vector<float> sound = sound_of(plucks, length);
  const double hz = dice.from(0, 1) ? 60 : 50;
  std::vector<double> noise(sound.size());
  switch (dice.from(0, 4)) {
    case 0: noise = hum_of(hz, {1, 2, 3}, sound.size()); break;
    case 1: noise = hum_of(hz, {1}, sound.size()); break;
    case 2: noise = hum_of(hz, {2}, sound.size()); break;
    case 3: noise = hum_of(hz, {1, 2, 3, 4, 5, 6, 7, 8}, sound.size()); break;
    default:
      for (double& sample : noise) sample = dice.between(-1, 1);
  }

  double energy = 0;
  for (double sample : noise) energy += sample * sample;
  const double under = dice.from(0, 2) ? 6 : dice.between(6, 15);
  return follow_over(sound, noise, gate * std::pow(10, -under / 20) / std::sqrt(energy / noise.size()));
}

// Half are on the low strings, which are the nearest to hum.
static Pluck draw_string(Dice& dice, double picked_at) {
  Pluck pluck = soft(dice.from(40, dice.from(0, 1) ? 55 : 88) + dice.between(-0.1, 0.1), picked_at);
  pluck.gain = dice.between(1, 2);
  pluck.dulling = dice.from(0, 1);
  return pluck;
}

// When a string has faded to this many decibels above the gate.
static double time_at(double decibels, const Pluck& pluck) {
  double time = pluck.picked_at;
  while (pluck.level_at(time) > gate * std::pow(10, decibels / 20)) time += 5;
  return time;
}

static void a_string_that_only_fades_is_one_note() {
  for (unsigned seed = 0; seed < 200; seed++) {
    Dice dice{std::mt19937(seed)};
    const Pluck pluck = draw_string(dice, 0);
    const Events events = follow_in_noise(dice, {pluck}, time_at(-14, pluck));
    CHECK(notes_of(events) == Notes{std::lround(pluck.note)} && ends_after(time_at(2, pluck), events), "seed %u", seed);
  }
}

static void a_bend_in_noise_is_one_note() {
  for (unsigned seed = 0; seed < 150; seed++) {
    Dice dice{std::mt19937(seed)};
    Pluck pluck = draw_string(dice, 0);
    const double from = dice.between(100, 600), length = dice.between(80, 250), depth = dice.between(15, 50);
    pluck.bend = bend_of(seed % 2 ? 200 : -200, from, length, 100);
    if (seed % 3 == 0) pluck.bend = vibrato_of(depth, from, 6);
    const Events events = follow_in_noise(dice, {pluck}, time_at(2, pluck));
    CHECK(starts_of(events).size() == 1 && sounds_from(80, std::lround(pluck.note), events), "seed %u", seed);
  }
}

static void a_pick_or_a_swell_after_a_fade_starts_a_note() {
  for (unsigned seed = 0; seed < 120; seed++) {
    Dice dice{std::mt19937(seed)};
    const Pluck first = draw_string(dice, 0);
    const bool is_swell = seed % 2;
    Pluck second = draw_string(dice, time_at(dice.between(-14, is_swell ? -8 : 0), first));
    if (is_swell) second.swell = 300;
    if (seed % 4 == 0) second.note = first.note;

    const Events events = follow_in_noise(dice, {first, second}, second.picked_at + 400);
    CHECK(notes_of(events) == (Notes{std::lround(first.note), std::lround(second.note)}) &&
              last_starts_between(second.picked_at, second.picked_at + (is_swell ? 300 : 80), events),
          "seed %u", seed);
  }
}

int main() {
  a_note_that_fades_over_hum_does_not_stutter();
  a_string_that_only_fades_is_one_note();
  a_bend_in_noise_is_one_note();
  a_pick_or_a_swell_after_a_fade_starts_a_note();
  return failures == 0 ? EXIT_SUCCESS : EXIT_FAILURE;
}
