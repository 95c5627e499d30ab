// Bends low notes on a bright, stiff string.
#include "bends.hpp"
#include "bright.hpp"
#include "events.hpp"

static void a_smooth_bend_is_one_note() {
  struct Bend {
    long note, lowest_note;
    double from, length, hold;
  };
  for (auto [note, lowest_note, from, length, hold] :
       {Bend{40, 38, 100, 90, INFINITY}, {38, 38, 130, 80, 50}, {31, 30, 120, 160, 50}}) {
    Bright string{double(note)};
    string.bend = bend_of(200, from, length, hold);
    CHECK(notes_of(follow_down_to(lowest_note, bright_sound_of({string}, 2000))) == Notes{note}, "%ld", note);
  }
}

static void a_muted_note_ends_in_tune() {
  const Events events = follow(bright_sound_of({{40, 0, 350}}, 2000));
  CHECK(notes_of(events) == Notes{40} && std::abs(events.back().bend_cents - bend_at(350, events)) <= 15, "40");
}

// Most are of a whole tone, and nearly as quick as a smooth bend can be. Returns when it's over.
static double draw_bend(Dice& dice, Bright& string) {
  const double cents = dice.from(0, 2) ? 200 : dice.between(-200, 200), from = dice.between(60, 300);
  const double length = (string.note < 38 ? 160 : 80) * dice.between(1, dice.from(0, 3) ? 1.3 : 2.5);
  const double hold = dice.between(0, 150);
  string.bend = bend_of(cents, from, length, hold);
  return from + 2 * length + hold;
}

static bool bend_is_one_note(Dice& dice, long lowest, long highest, double fade_time = 1000) {
  Bright string = draw_bright(dice, lowest, highest);
  string.fade_time = fade_time;
  const double end = draw_bend(dice, string);
  const Events events = follow_down_to(std::min(lowest, drop_d), bright_sound_of({string}, end + 60));
  return notes_of(events) == Notes{long(string.note)};
}

static void a_bend_up_to_a_quiet_string_is_one_note() {
  Bright string{39};
  string.bend = bend_of(200, 293, 94, 131);
  CHECK(notes_of(follow(bright_sound_of({string, {40, 0, INFINITY, 0.033}}, 2000))) == Notes{39}, "39");
}

// The quiet string is 15 to 25 dB down, and the bend comes near it or crosses it.
static bool bend_beside_a_neighbor_is_one_note(Dice& dice) {
  Bright string = draw_bright(dice, 38, 50), quiet = string;
  quiet.note += dice.from(1, 3);
  quiet.level *= gain_of(-dice.between(15, 25));
  const double end = draw_bend(dice, string);
  return notes_of(follow(bright_sound_of({string, quiet}, end + 60))) == Notes{long(string.note)};
}

// README.md owns up to the limit that isn't 0.
int main() {
  a_smooth_bend_is_one_note();
  a_muted_note_ends_in_tune();
  a_bend_up_to_a_quiet_string_is_one_note();
  check_rate("a bend from 38 or 39", 2, 1000, [](Dice& dice) { return bend_is_one_note(dice, 38, 39); });
  check_rate("a bend from 40 to 50", 0, 600, [](Dice& dice) { return bend_is_one_note(dice, 40, 50); });
  check_rate("a bend under drop D", 0, 400, [](Dice& dice) { return bend_is_one_note(dice, 30, 37); });
  check_rate("a palm-muted bend", 0, 400, [](Dice& dice) { return bend_is_one_note(dice, 38, 50, 150); });
  check_rate("a bend beside a quiet neighbor", 0, 600, bend_beside_a_neighbor_is_one_note);
  return exit_code();
}
