// Changes strings with a mute that may be as gentle as a factor of e each 60 ms.
#include <cstdlib>

#include "plucks.hpp"

static void a_harmonic_sounds_after_a_gentle_mute() {
  struct Change {
    long to;
    double mute_time, due;
  };
  for (auto [to, mute_time, due] : {Change{57, 30, 510}, {64, 60, 600}}) {
    Pluck first{45, 0, 330};
    first.mute_time = mute_time;
    CHECK(sounds_from(due, to, follow(sound_of({first, {double(to), 300}}, 2000))), "45 to %ld", to);
  }
}

static void a_lone_note_keeps_its_octave() {
  Pluck pluck{45, 0};
  pluck.odd_fade_time = 200;
  CHECK(notes_of(follow(sound_of({pluck}, 2000))) == Notes{45}, "45");
}

int main() {
  a_harmonic_sounds_after_a_gentle_mute();
  a_lone_note_keeps_its_octave();
  return failures == 0 ? EXIT_SUCCESS : EXIT_FAILURE;
}
