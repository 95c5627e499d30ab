// Lets a string fade into hum or hiss, and plays that into the built library.
#include "bends.hpp"
#include "events.hpp"
#include "hum.hpp"
#include "plucks.hpp"

static void a_note_that_fades_over_hum_does_not_stutter() {
  const Noise hum = hum_of(60, {1, 2, 3}, 4 * rate);
  Events events = follow(with_noise(sound_of({soft(41, 0)}, 4000), hum, 0.0019));
  CHECK(notes_of(events) == Notes{41} && ends_after(1460, events), "nothing after it");

  events = follow(with_noise(sound_of({soft(50, 0), soft(50, 2000)}, 4000), hum, 0.0019));
  CHECK(notes_of(events) == (Notes{50, 50}) && last_starts_between(2000, 2080, events), "a second pick");

  Pluck swell = soft(64, 3000);
  swell.swell = 300;
  events = follow(with_noise(sound_of({soft(41, 0), swell}, 4000), hum, 0.0019));
  CHECK(notes_of(events) == (Notes{41, 64}) && last_starts_between(3000, 3300, events), "a swell");
}

static bool a_string_that_only_fades_is_one_note(Dice& dice) {
  const Pluck pluck = draw_string(dice, 0);
  const Events events = follow_in_noise(dice, {pluck}, time_at(-14, pluck));
  return notes_of(events) == Notes{std::lround(pluck.note)} && ends_after(time_at(2, pluck), events);
}

static bool a_bend_in_noise_is_one_note(Dice& dice) {
  Pluck pluck = draw_string(dice, 0);
  const double from = dice.between(100, 600), length = dice.between(80, 250), depth = dice.between(15, 50);
  pluck.bend = bend_of(dice.seed % 2 ? 200 : -200, from, length, 100);
  if (dice.seed % 3 == 0) pluck.bend = vibrato_of(depth, from, 6);
  const Events events = follow_in_noise(dice, {pluck}, time_at(2, pluck));
  return starts_of(events).size() == 1 && sounds_from(80, std::lround(pluck.note), events);
}

static bool a_pick_or_a_swell_after_a_fade_starts_a_note(Dice& dice) {
  const Pluck first = draw_string(dice, 0);
  const bool is_swell = dice.seed % 2;
  Pluck second = draw_string(dice, time_at(dice.between(-14, is_swell ? -8 : 0), first));
  if (is_swell) second.swell = 300;
  if (dice.seed % 4 == 0) second.note = first.note;

  const Events events = follow_in_noise(dice, {first, second}, second.picked_at + 400);
  return notes_of(events) == (Notes{std::lround(first.note), std::lround(second.note)}) &&
         last_starts_between(second.picked_at, second.picked_at + (is_swell ? 300 : 80), events);
}

int main() {
  a_note_that_fades_over_hum_does_not_stutter();
  check_rate("a fade", 0, 200, a_string_that_only_fades_is_one_note);
  check_rate("a bend", 0, 150, a_bend_in_noise_is_one_note);
  check_rate("a pick or a swell after a fade", 0, 120, a_pick_or_a_swell_after_a_fade_starts_a_note);
  return exit_code();
}
