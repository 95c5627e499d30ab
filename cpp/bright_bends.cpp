// Bends low notes on a bright, stiff string.
#include <cstdlib>

#include "bright.hpp"
#include "duos.hpp"

static void a_smooth_bend_is_one_note() {
  struct Bend {
    long note, lowest_note;
    double from, length, hold;
  };
  for (auto [note, lowest_note, from, length, hold] :
       {Bend{40, 38, 100, 90, INFINITY}, {38, 38, 130, 80, 50}, {31, 30, 120, 160, 50}}) {
    Bright string{double(note)};
    string.bend = bend_of(200, from, length, hold);
    CHECK(notes_of(follow_from(lowest_note, bright_sound_of({string}, 2000))) == Notes{note}, "%ld", note);
  }
}

static void a_muted_note_ends_in_tune() {
  const Events events = follow(bright_sound_of({{40, 0, 350}}, 2000));
  CHECK(notes_of(events) == Notes{40} && std::abs(events.back().bend_cents - bend_at(350, events)) <= 15, "40");
}

int main() {
  a_smooth_bend_is_one_note();
  a_muted_note_ends_in_tune();
  return failures == 0 ? EXIT_SUCCESS : EXIT_FAILURE;
}
