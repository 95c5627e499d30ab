// Plays strings whose harmonics beat at their own rates. A beat must never pass for a pick, nor hide one.
#include <cstdlib>

#include "hum.hpp"

// Two strings that are picked together: the note at 0.2, and one at 0.12 that's `hz` higher.
static Pluck warbling(double note, double hz, double picked_at) {
  return {.note = note, .picked_at = picked_at, .gain = 1.6, .dulling = 1, .beat_depth = 0.6, .beat_hz = hz};
}

static void a_warbling_string_is_one_note() {
  for (const Pluck& pluck : {warbling(40, 2.5, 0), warbling(44, 3, 0)}) {
    const Events events = follow(sound_of({pluck}, 2000));
    CHECK(starts_of(events).size() == 1 && sounds_from(80, pluck.note, events), "note %g", pluck.note);
  }
}

static void a_warbling_string_can_be_picked_again() {
  Pluck first = warbling(40, 2.5, 0);
  first.muted_at = 1200;
  const Events events = follow(sound_of({first, warbling(40, 2.5, 1200)}, 2000));
  CHECK(notes_of(events) == (Notes{40, 40}) && last_starts_between(1200, 1280, events), "at 1200 ms");
}

int main() {
  a_warbling_string_is_one_note();
  a_warbling_string_can_be_picked_again();
  return failures == 0 ? EXIT_SUCCESS : EXIT_FAILURE;
}
