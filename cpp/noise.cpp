// Lets a string fade into hum or hiss, and plays that into the built library.
#include <cstdlib>

#include "plucks.hpp"

static const double gate = std::pow(10, -50.0 / 20);

// Sines at some multiples of the mains' frequency, with amplitudes of 1 divided by the multiple.
static std::vector<double> hum_of(double hz, std::initializer_list<int> multiples, size_t size) {
  std::vector<double> hum(size);
  for (size_t i = 0; i < size; i++) {
    for (int multiple : multiples) hum[i] += std::sin(2 * std::numbers::pi * hz * multiple * i / rate) / multiple;
  }
  return hum;
}

static Events follow_over(std::vector<float> sound, const std::vector<double>& noise, double gain) {
  for (size_t i = 0; i < sound.size(); i++) sound[i] += gain * noise[i];
  return follow(sound);
}

static Pluck soft(double note, double picked_at) { return {note, picked_at, INFINITY, 1, harmonics(0.02)}; }

// Whether the first note ends after `time`, and before the flush.
static bool ends_after(double time, const Events& events) {
  const auto end = std::ranges::find(events, follower_Kind_end, &Event::kind);
  return end != events.end() && ms(end->decided_at) > time && end->cause != follower_Cause_flush;
}

static bool last_starts_between(double from, double to, const Events& events) {
  const Events starts = starts_of(events);
  return !starts.empty() && from < ms(starts.back().decided_at) && ms(starts.back().decided_at) <= to;
}

static void a_note_that_fades_over_hum_does_not_stutter() {
  const std::vector<double> hum = hum_of(60, {1, 2, 3}, 4 * rate);
  Events events = follow_over(sound_of({soft(41, 0)}, 4000), hum, 0.0019);
  CHECK(notes_of(events) == Notes{41} && ends_after(1460, events), "nothing after it");

  events = follow_over(sound_of({soft(50, 0), soft(50, 2000)}, 4000), hum, 0.0019);
  CHECK(notes_of(events) == (Notes{50, 50}) && last_starts_between(2000, 2080, events), "a second pick");

  Pluck swell = soft(64, 3000);
  swell.swell = 300;
  events = follow_over(sound_of({soft(41, 0), swell}, 4000), hum, 0.0019);
  CHECK(notes_of(events) == (Notes{41, 64}) && last_starts_between(3000, 3300, events), "a swell");
}

int main() {
  a_note_that_fades_over_hum_does_not_stutter();
  return failures == 0 ? EXIT_SUCCESS : EXIT_FAILURE;
}
