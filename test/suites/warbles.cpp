// Plays strings whose harmonics beat at their own rates. A beat must never pass for a pick, nor hide one.
#include "events.hpp"
#include "models.hpp"
#include "plucks.hpp"

// Two strings that are picked together: the note at 0.2, and one at 0.12 that's `hz` higher.
static Pluck warbling(double note, double hz, double picked_at) {
  return {.note = note, .picked_at = picked_at, .gain = 1.6, .dulling = 1, .beat_depth = 0.6, .beat_hz = hz};
}

static void a_warbling_string_is_one_note() {
  for (const Pluck& pluck : {warbling(40, 2.5, 0), warbling(44, 3, 0)}) {
    const Events events = follow(sound_of({pluck}, 2000));
    CHECK(starts_of(events).size() == 1 && sounds_from(80, pluck.note, events), "note %g", pluck.note);
  }
}

static void a_warbling_string_can_be_picked_again() {
  Pluck first = warbling(40, 2.5, 0);
  first.muted_at = 1200;
  const Events events = follow(sound_of({first, warbling(40, 2.5, 1200)}, 2000));
  CHECK(notes_of(events) == (Notes{40, 40}) && last_starts_between(1200, 1280, events), "at 1200 ms");
}

// Its first dip is just under the gate, and it climbs out by 9 dB in 50 ms.
static void a_steep_beat_near_the_gate_is_not_a_pick() {
  Pluck pluck = warbling(39, 2.78, 0);
  pluck.gain = 0.068;
  pluck.dulling = 0;
  pluck.beat_depth = 0.69;
  pluck.beats_in_step = true;
  CHECK(notes_of(follow(sound_of({pluck}, 1200))) == Notes{39}, "note 39");
}

// Its beats are up to 15 dB deep, and up to three a second. Most are fast and on a low string, which is the worst.
static Pluck draw_warble(Dice& dice, long lowest, long highest) {
  Pluck pluck{double(dice.from(lowest, dice.from(0, 3) ? std::min(lowest + 12, highest) : highest)), 0};
  pluck.gain = dice.between(0.3, 2);
  pluck.dulling = dice.from(0, 1);
  pluck.stiffness = dice.from(0, 1) ? 0 : dice.between(0, 0.0005);
  pluck.beat_depth = dice.between(0.35, 0.698);
  pluck.beat_hz = dice.between(dice.from(0, 1) ? 0.3 : 2, 3);
  if (dice.from(0, 1)) pluck.beat_hz *= -1;
  if (dice.from(0, 1)) pluck.beat_phase = dice.between(0, 1);
  return pluck;
}

static bool warble_is_one_note(Dice& dice, long lowest_note, long highest_note) {
  const Pluck pluck = draw_warble(dice, lowest_note, highest_note);
  return notes_of(follow_down_to(lowest_note, sound_of({pluck}, 1500))) == Notes{long(pluck.note)};
}

// Fast, deep beats are steepest when the harmonics dip together, or when little but the fundamental is left.
static bool faint_warble_is_one_note(Dice& dice) {
  Pluck pluck = draw_warble(dice, 40, 60);
  pluck.beat_depth = dice.between(0.6, 0.698);
  pluck.beats_in_step = dice.from(0, 1);
  pluck.beat_phase = 0;
  pluck.gain = dice.between(0.05, 0.3);
  return notes_of(follow(sound_of({pluck}, 2000))) == Notes{long(pluck.note)};
}

// A modeled string has dozens of harmonics, and the highest beat very fast.
static bool modeled_warble_is_one_note(Dice& dice) {
  const Pluck pluck = draw_warble(dice, 40, 80);
  const double hz = hz_of(pluck.note);
  StringModel first = draw_model_and_pick(dice);
  StringModel second = first;
  first.pick(pluck.note, 0.3);
  second.pick(pluck.note + 12 * std::log2(1 + pluck.beat_hz / hz), 0.3 * pluck.beat_depth);
  first.ring(1000);
  second.ring(1000);
  for (size_t i = 0; i < first.sound.size(); i++) first.sound[i] += second.sound[i];
  return notes_of(follow(first.sound)) == Notes{long(pluck.note)};
}

// The last of some picks has to start a note within `limit`. Each comes 50 ms and about `gap` after the one before.
static bool last_pick_is_heard(Dice& dice, int count, double gap, double limit) {
  Pluck string = draw_warble(dice, 38, 80);
  if (dice.from(0, 2) == 0) string.beat_depth = 0;
  std::vector<Pluck> plucks(count, string);
  for (int i = 1; i < count; i++) {
    plucks[i].picked_at = plucks[i - 1].muted_at = plucks[i - 1].picked_at + gap * dice.between(0.2, 1.8) + 50;
    plucks[i].gain *= dice.between(0.3, 1.3);
  }

  const double picked_at = plucks.back().picked_at;
  const Events events = follow(sound_of(plucks, picked_at + 100));
  return last_starts_between(picked_at + 4, picked_at + limit, events) && events.back().note == string.note;
}

// The picks that are missed are soft, and barely stop the string. Their limits are at most one over today's counts, so
// that doubting a warble can't come to cost more of them.
int main() {
  a_warbling_string_is_one_note();
  a_warbling_string_can_be_picked_again();
  a_steep_beat_near_the_gate_is_not_a_pick();
  check_rate("a warble", 0, 800, [](Dice& dice) { return warble_is_one_note(dice, 38, 88); });
  check_rate("a warble under drop D", 0, 300, [](Dice& dice) { return warble_is_one_note(dice, 30, 37); });
  check_rate("a faint warble", 0, 400, faint_warble_is_one_note);
  check_rate("a modeled warble", 1, 300, modeled_warble_is_one_note);
  check_rate("a second pick", 38, 600, [](Dice& dice) { return last_pick_is_heard(dice, 2, 500, 80); });
  check_rate("a second pick, within 35 ms", 93, 600, [](Dice& dice) { return last_pick_is_heard(dice, 2, 500, 35); });
  check_rate("fast picking", 75, 600, [](Dice& dice) { return last_pick_is_heard(dice, 4, 30, 80); });
  return exit_code();
}
