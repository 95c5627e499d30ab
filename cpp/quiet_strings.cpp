// Plays a note with a quiet string ringing beside it into the built library.
#include <cstdlib>

#include "plucks.hpp"

static Pluck pluck_of(double note, double level) { return {note, 0, INFINITY, 1, harmonics(level)}; }

static long bend_at(double time, const Events& events, int sample_rate = rate) {
  long cents = 0;
  for (const Event& event : events) {
    if (ms(event.decided_at, sample_rate) <= time) cents = event.bend_cents;
  }
  return cents;
}

static void a_quiet_string_does_not_steal_a_bend() {
  for (auto [note, quiet, level] : {std::array{81.0, 59.0, 0.02}, {83.0, 64.0, 0.02}, {57.0, 64.0, 0.035}}) {
    Pluck bent = pluck_of(note, 0.2);
    bent.bend = bend_of(200, 200, 200, 200);
    const Events events = follow(sound_of({bent, pluck_of(quiet, level)}, 1000));
    CHECK(notes_of(events) == Notes{long(note)} && sounds_from(80, note, events), "%g beside %g", note, quiet);
    CHECK(std::abs(bend_at(500, events) - 200) <= 15, "%g beside %g", note, quiet);
  }
}

static void a_brushed_string_adds_no_note_until_the_mute() {
  Pluck picked = pluck_of(63, 0.2);
  const Pluck brushed = pluck_of(50, 0.035);
  Events events = follow(sound_of({picked, brushed}, 1000));
  CHECK(notes_of(events) == Notes{63} && sounds_from(80, 63, events), "no mute");

  picked.muted_at = 500;
  events = follow(sound_of({picked, brushed}, 1000));
  CHECK(notes_of(events) == (Notes{63, 50}), "a mute");
  CHECK(sounds_from(580, 50, events) && !sounds_from(500, 50, events), "a mute");
}

int main() {
  a_quiet_string_does_not_steal_a_bend();
  a_brushed_string_adds_no_note_until_the_mute();
  return failures == 0 ? EXIT_SUCCESS : EXIT_FAILURE;
}
