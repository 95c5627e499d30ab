// Plays bends and jumps under drop D, where a smooth bend takes at least 160 ms, and 160 ms for each whole tone.
#include "bends.hpp"
#include "events.hpp"
#include "models.hpp"
#include "plucks.hpp"

static void a_tone_in_160_ms_is_a_bend_and_a_step_is_a_jump() {
  Pluck pluck{31, 0};
  pluck.bend = bend_of(200, 200, 160, 240);
  CHECK(notes_of(follow_down_to(30, sound_of({pluck}, 2000))) == Notes{31}, "a bend");

  pluck.bend = step_of(200, 400);
  const Events starts = starts_of(follow_down_to(30, sound_of({pluck}, 2000)));
  CHECK(notes_of(starts) == (Notes{31, 33}) && starts[1].cause == follower_Cause_jump, "a step");
}

// Half are as quick as a smooth bend can be. Some are on a modeled string, which eases in and out.
static bool smooth_bend_is_one_note(Dice& dice, long most_semitones) {
  const long note = dice.from(30, 37), lowest_note = dice.from(30, note);
  const double size = dice.between(0.5, most_semitones), semitones = dice.from(0, 1) ? size : -size;
  const double time = 160 * std::max(size / 2, 1.0) * (dice.from(0, 1) ? 1 : dice.between(1, 1.25));
  const double wait = dice.between(80, 250), hold = dice.between(0, 150);

  std::vector<float> sound;
  if (dice.from(0, 3) == 0) {
    StringModel string = draw_model_and_pick(dice);
    string.pick(note);
    string.ring(wait);
    string.bend(note + semitones, time);
    string.ring(hold);
    string.bend(note, time);
    string.ring(80);
    sound = string.sound;
  } else {
    Pluck pluck{double(note), 0};
    pluck.dulling = dice.from(0, 1);
    pluck.stiffness = dice.from(0, 1) ? 0 : dice.between(0, 0.0005);
    pluck.bend = bend_of(100 * semitones, wait, time, hold);
    sound = sound_of({pluck}, wait + 2 * time + hold + 80);
  }
  return notes_of(follow_down_to(lowest_note, sound, 100 * most_semitones)) == Notes{note};
}

int main() {
  a_tone_in_160_ms_is_a_bend_and_a_step_is_a_jump();
  check_rate("a bend of up to a tone", 0, 1500, [](Dice& dice) { return smooth_bend_is_one_note(dice, 2); });
  check_rate("a bend of up to two tones", 0, 300, [](Dice& dice) { return smooth_bend_is_one_note(dice, 4); });
  return exit_code();
}
