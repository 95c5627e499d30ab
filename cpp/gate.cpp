// Plays sound that's under the gate beside sound that's over it. The loud one mustn't let the faint one in.
#include <cstdlib>

#include "hum.hpp"

// A string whose level at its pick is this many decibels over the gate.
static Pluck string_at(double decibels, double note, double picked_at) {
  Pluck pluck{note, picked_at};
  pluck.gain = gate * std::pow(10, decibels / 20) / pluck.level_at(picked_at);
  return pluck;
}

static void hum_does_not_take_over_a_note_that_is_picked_again() {
  for (double picked_at = 150; picked_at < 160; picked_at++) {
    Pluck first = string_at(28, 43, 0);
    first.muted_at = 110;
    const std::vector<float> sound = sound_of({first, string_at(28, 43, picked_at)}, 350);
    const Events events = follow_over(sound, hum_of(120, {1}, sound.size()), 0.7 * gate);
    CHECK(notes_of(events) == (Notes{43, 43}), "picked at %g", picked_at);
  }
}

int main() {
  hum_does_not_take_over_a_note_that_is_picked_again();
  return failures == 0 ? EXIT_SUCCESS : EXIT_FAILURE;
}
