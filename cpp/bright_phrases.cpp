// Picks, hammers on and pulls off low notes on a bright, stiff string, and times them.
#include <cstdlib>

#include "bright.hpp"

// Whether there are just these two notes, and the second has started by `due`.
static bool are_heard(const std::vector<Bright>& strings, long first, long second, double due) {
  const Events events = follow(bright_sound_of(strings, 2000));
  return notes_of(events) == Notes{first, second} && sounds_from(due, second, events);
}

static void the_next_note_is_prompt() {
  CHECK(are_heard({{40, 0, 100}, {40, 120}}, 40, 40, 156), "a second pick");
  CHECK(are_heard({{40, 0, 230}, {40, 250, INFINITY, 0.14}}, 40, 40, 286), "a softer pick");
  CHECK(are_heard({{45, 0, 200}, {43, 200}}, 45, 43, 228), "another string");
  CHECK(are_heard({{38, 0, INFINITY, 0.2, step_of(200, 120)}}, 38, 40, 152), "a hammer-on");
}

int main() {
  the_next_note_is_prompt();
  return failures == 0 ? EXIT_SUCCESS : EXIT_FAILURE;
}
