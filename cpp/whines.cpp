// Plays faint sounds beside a loud whine or hiss that lies above 4 kHz. That mustn't let them through the gate.
#include <cstdlib>

#include "hum.hpp"

static void add_sine(std::vector<float>& sound, double hz, double amplitude, double from, double to) {
  for (size_t i = from * rate / 1000; i < sound.size() && ms(i) < to; i++) {
    sound[i] += amplitude * std::sin(2 * std::numbers::pi * hz * (ms(i) - from) / 1000);
  }
}

static Events follow_over_hum_and_whine(const std::vector<Pluck>& plucks, double whine) {
  std::vector<float> sound = sound_of(plucks, 2000);
  add_sine(sound, 120, 0.0022, 0, 2000);
  add_sine(sound, 8000, whine, 300, 800);
  return follow(sound);
}

static void hum_gets_no_note_beside_a_whine() {
  for (double whine : {0.01, 0.1}) CHECK(follow_over_hum_and_whine({}, whine).empty(), "a whine of %g", whine);

  const Events events = follow_over_hum_and_whine({{57, 400, 700, 1, harmonics(0.02)}}, 0.01);
  CHECK(notes_of(events) == Notes{57} && last_starts_between(400, 480, events), "a soft note");
}

int main() {
  hum_gets_no_note_beside_a_whine();
  return failures == 0 ? EXIT_SUCCESS : EXIT_FAILURE;
}
