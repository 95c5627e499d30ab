// Plays a note with a quiet string ringing beside it into the built library.
#include "bends.hpp"
#include "duos.hpp"
#include "events.hpp"
#include "plucks.hpp"

static void a_quiet_string_does_not_steal_a_bend() {
  for (auto [note, quiet, level] : {std::array{81.0, 59.0, 0.02}, {83.0, 64.0, 0.02}, {57.0, 64.0, 0.035}}) {
    Pluck bent = pluck_of(note, 0.2);
    bent.bend = bend_of(200, 200, 200, 200);
    const Events events = follow(sound_of({bent, pluck_of(quiet, level)}, 1000));
    CHECK(notes_of(events) == Notes{long(note)} && sounds_from(80, note, events), "%g beside %g", note, quiet);
    CHECK(std::abs(bend_at(500, events) - 200) <= 15, "%g beside %g", note, quiet);
  }
}

static void a_brushed_string_adds_no_note_until_the_mute() {
  Pluck picked = pluck_of(63, 0.2);
  const Pluck brushed = pluck_of(50, 0.035);
  Events events = follow(sound_of({picked, brushed}, 1000));
  CHECK(notes_of(events) == Notes{63} && sounds_from(80, 63, events), "no mute");

  picked.muted_at = 500;
  events = follow(sound_of({picked, brushed}, 1000));
  CHECK(notes_of(events) == (Notes{63, 50}), "a mute");
  CHECK(sounds_from(580, 50, events) && !sounds_from(500, 50, events), "a mute");
}

static void every_fret_is_its_own_note_beside_each_open_string() {
  for (long note = 40; note <= 88; note++) {
    for (long open : open_strings) {
      Duo duo{pluck_of(note, 0.2), pluck_of(open, 0.2), 1000};
      duo.loud.bend = bend_of(200, 200, 200, 200);
      duo.set_quiet(15);
      const Events events = duo.events();
      CHECK(duo.is_one_note(events, 1000) && std::abs(bend_at(500, events) - 200) <= 15, "%ld beside %ld", note, open);
    }
  }
}

static bool a_quiet_string_never_takes_the_note(Dice& dice) {
  const Duo duo = draw_duo(dice, dice.seed % 2 ? 20 : 35);
  return duo.is_one_note(duo.events(), duo.length);
}

static bool the_quiet_string_takes_over_at_the_mute(Dice& dice) {
  Duo duo = draw_duo(dice, 20);
  const double muted_at = duo.loud.muted_at = duo.loud.picked_at + dice.between(120, 500);
  duo.length = muted_at + 120;
  const Events events = duo.events();
  return duo.is_one_note(events, muted_at) && sounds_from(muted_at + 80, duo.quiet.note, events, duo.sample_rate);
}

// Such a note is much like its second harmonic, with a quiet string beside it.
static void a_weak_fundamental_is_still_found() {
  for (long note = 40; note <= 64; note++) {
    Duo duo{{double(note), 0, INFINITY, 1, {0.03, 0.2, 0.03, 0.08, 0, 0.02}}, pluck_of(note, 0.2), 200};
    const double cycle = cycle_of(note);
    CHECK(sounds_from(std::max(2 * cycle, cycle + 7) + 8, note, follow(sound_of({duo.loud}, 200))), "%ld alone", note);

    for (long open : open_strings) {
      duo.quiet.note = open;
      duo.set_quiet(15);
      CHECK(duo.is_one_note(duo.events(), 200), "%ld beside %ld", note, open);
    }
  }
}

static void a_soft_string_that_is_picked_later_is_a_change_of_string() {
  for (auto [from, to] : {std::array{63l, 50l}, {77l, 64l}, {82l, 59l}}) {
    Pluck soft = pluck_of(to, 0.035);
    soft.picked_at = 300;
    const Events events = follow(sound_of({pluck_of(from, 0.2), soft}, 500));
    CHECK(notes_of(events) == (Notes{from, to}) && sounds_from(380, to, events), "%ld to %ld", from, to);
  }
}

int main() {
  a_quiet_string_does_not_steal_a_bend();
  a_brushed_string_adds_no_note_until_the_mute();
  every_fret_is_its_own_note_beside_each_open_string();
  check_rate("beside a quiet string", 0, 400, a_quiet_string_never_takes_the_note);
  check_rate("a mute beside a quiet string", 0, 200, the_quiet_string_takes_over_at_the_mute);
  a_weak_fundamental_is_still_found();
  a_soft_string_that_is_picked_later_is_a_change_of_string();
  return exit_code();
}
