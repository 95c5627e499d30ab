// Buries a note under a scratch or a chord. Whatever that plays, the string that then rings alone has to sound.
#include "events.hpp"
#include "plucks.hpp"

// Adds the dull noise of a pick that's raked over muted strings.
static std::vector<float> scratched(Dice& dice, std::vector<float> sound, double from, double to, double amplitude) {
  double noise = 0;
  for (size_t i = from * rate / 1000; ms(i) < to; i++) {
    noise += 0.3 * (dice.between(-amplitude, amplitude) - noise);
    sound[i] += noise;
  }
  return sound;
}

// Whether a note has started by `time`, and sounds until the flush, when it's at the string's pitch. One that
// started in the din may have been bent there.
static bool is_heard_from(double time, const Pluck& pluck, const Events& events) {
  return !events.empty() && sounds_from(time, events.back().note, events) &&
         std::abs(100 * (events.back().note - pluck.note) + events.back().bend_cents) <= 5;
}

static bool pick_after_a_scratch_is_heard(Dice& dice) {
  const Pluck first{double(dice.from(42, 80)), 0, dice.between(150, 400)};
  const Pluck second{first.note + dice.from(-2, 2), first.muted_at + dice.between(20, 300), INFINITY, dice.between(0.15, 1)};
  const std::vector<float> sound = sound_of({first, second}, second.picked_at + 200);
  const Events events = follow(scratched(dice, sound, first.muted_at, second.picked_at, dice.between(0.02, 0.3)));
  return is_heard_from(second.picked_at + 80, second, events);
}

static bool string_is_heard_after_a_scratch(Dice& dice) {
  const Pluck pluck{double(dice.from(40, 80)), 0};
  const double from = dice.between(150, 900), to = from + dice.between(20, 300);
  const Events events = follow(scratched(dice, sound_of({pluck}, to + 200), from, to, dice.between(0.1, 1)));
  return is_heard_from(to + 80, pluck, events);
}

static bool string_is_heard_after_a_chord(Dice& dice) {
  const double from = dice.between(150, 600), to = from + dice.between(20, 300);
  const std::vector<Pluck> chord{
      {double(dice.from(40, 70)), 0}, {double(dice.from(40, 70)), from, to}, {double(dice.from(40, 70)), from + 5, to}};
  return is_heard_from(to + 120, chord[0], follow(sound_of(chord, to + 200)));
}

int main() {
  check_rate("a pick after a scratch", 0, 500, pick_after_a_scratch_is_heard);
  check_rate("a string that rings through a scratch", 0, 500, string_is_heard_after_a_scratch);
  check_rate("a string that rings through a chord", 0, 500, string_is_heard_after_a_chord);
  return exit_code();
}
