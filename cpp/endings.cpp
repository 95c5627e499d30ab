// Lets the sound stay under the gate. That has to end the note within 250 ms, and only the player may start another.
#include <cstdlib>

#include "hum.hpp"

static Events follow_over_hum(const std::vector<Pluck>& plucks) {
  const std::vector<float> sound = sound_of(plucks, 2000);
  return follow_over(sound, hum_of(120, {1}, sound.size()), 0.0028);
}

static Events ends_of(Events events) {
  std::erase_if(events, [](const Event& event) { return event.kind != follower_Kind_end; });
  return events;
}

static bool is_silence_between(double from, double to, const Event& end) {
  return end.cause == follower_Cause_silence && from <= ms(end.decided_at) && ms(end.decided_at) <= to;
}

static void a_muted_note_ends_over_hum() {
  Events events = follow_over_hum({{47, 0, 500}});
  CHECK(notes_of(events) == Notes{47} && is_silence_between(500, 900, events.back()), "one pick");

  events = follow_over_hum({{47, 0, 500}, {47, 1000, 1500}});
  CHECK(notes_of(events) == (Notes{47, 47}) && is_silence_between(500, 900, ends_of(events)[0]) &&
            last_starts_between(1000, 1080, events) && is_silence_between(1500, 1900, events.back()),
        "two picks");
}

static void a_soft_note_sustains_over_hum() {
  std::vector<float> sound = sound_of({{47, 0, INFINITY, 1, harmonics(0.008)}}, 2000);
  for (size_t i = 0; i < sound.size(); i++) sound[i] *= std::exp(ms(i) / 1000);
  const Events events = follow_over(sound, hum_of(120, {1}, sound.size()), 0.0028);
  CHECK(notes_of(events) == Notes{47} && events.back().cause == follower_Cause_flush, "no fade");
}

int main() {
  a_muted_note_ends_over_hum();
  a_soft_note_sustains_over_hum();
  return failures == 0 ? EXIT_SUCCESS : EXIT_FAILURE;
}
