// Changes strings while a quiet one rings beside both.
#include <cstdlib>

#include "duos.hpp"

static void a_quiet_string_adds_no_note_to_a_change() {
  for (auto [quiet, from, to] : {std::array{55l, 82l, 84l}, {45l, 56l, 58l}}) {
    const Events events = follow(sound_of({pluck_of(quiet, 0.02), {double(from), 0, 330}, {double(to), 300}}, 2000));
    CHECK(notes_of(events) == (Notes{from, to}) && sounds_from(410, to, events), "%ld to %ld", from, to);
  }
}

int main() {
  a_quiet_string_adds_no_note_to_a_change();
  return failures == 0 ? EXIT_SUCCESS : EXIT_FAILURE;
}
