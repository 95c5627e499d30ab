// Mutes a note that's held steady. The synthesizer's release stays at its last bend, so that mustn't move.
#include <cstdlib>

#include "duos.hpp"

static void a_muted_low_note_ends_in_tune() {
  struct Mute {
    double cents, muted_at;
  };
  for (auto [cents, muted_at] : {Mute{0, 350}, {200, 520}}) {
    Pluck pluck{43, 0, muted_at};
    pluck.bend = bend_of(cents, 200, 200, INFINITY);
    const Events events = follow(sound_of({pluck}, 2000));
    CHECK(notes_of(events) == Notes{43} && ms(events.back().decided_at) <= muted_at + 80, "%g cents", cents);
    CHECK(std::abs(events.back().bend_cents - cents) <= 15, "%g cents", cents);
  }
}

int main() {
  a_muted_low_note_ends_in_tune();
  return failures == 0 ? EXIT_SUCCESS : EXIT_FAILURE;
}
