// Counts the mistakes that README.md owns up to, so that none of them gets commoner unnoticed.
#include "bends.hpp"
#include "duos.hpp"
#include "events.hpp"
#include "hum.hpp"
#include "models.hpp"
#include "plucks.hpp"

static void weaken_fundamental(Pluck& pluck) {
  const double level = pluck.amplitudes[0];
  pluck.amplitudes = {0.15 * level, level, 0.15 * level, 0.4 * level, 0, 0.1 * level};
}

static Notes notes_after(double time, Events events) {
  std::erase_if(events, [&](const Event& event) { return ms(event.decided_at) <= time; });
  return notes_of(events);
}

static bool weak_bend_beside_a_quiet_string_is_one_note(Dice& dice) {
  Duo duo = draw_duo(dice, 20);
  weaken_fundamental(duo.loud);
  duo.set_quiet(dice.between(15, 25));
  duo.loud.bend = bend_of(dice.from(0, 1) ? 200 : -200, dice.between(90, 250), dice.between(80, 250), 80);
  return duo.is_one_note(duo.events(), duo.length);
}

static bool weak_fade_in_noise_lasts(Dice& dice) {
  Pluck pluck = draw_string(dice, 0);
  weaken_fundamental(pluck);
  const Events events = follow_in_noise(dice, {pluck}, time_at(2, pluck));
  return starts_of(events).size() == 1 && events.back().cause == follower_Cause_flush;
}

enum Onset { pick, swell };
enum Fundamental { strong, weak };

// Whether a note that comes after another has faded into noise starts once, as its own number.
static bool follows_a_fade(Dice& dice, Onset onset, Fundamental fundamental) {
  Pluck first = draw_string(dice, 0);
  first.gain /= 2;  // It fades sooner.
  if (fundamental == weak) weaken_fundamental(first);
  Pluck second = draw_string(dice, time_at(dice.between(-14, onset == swell ? -8 : 0), first));
  if (fundamental == weak) weaken_fundamental(second);
  if (onset == swell) second.swell = 300;
  if (dice.from(0, 3) == 0) second.note = first.note;

  const Events events = follow_in_noise(dice, {first, second}, second.picked_at + 400);
  return notes_after(second.picked_at, events) == Notes{std::lround(second.note)};
}

static bool faint_hammer_on_in_noise_is_a_new_note(Dice& dice) {
  Pluck pluck = draw_string(dice, 0);
  const double at = std::max(time_at(dice.between(6, 20), pluck), 100.0);
  const long note = std::lround(pluck.note), frets = dice.from(1, 3);
  pluck.bend = bend_of(100 * frets, at, 2, INFINITY);
  return notes_of(follow_in_noise(dice, {pluck}, at + 150)) == Notes{note, note + frets};
}

static StringModel draw_ringing(Dice& dice, long note) {
  StringModel string = draw_model_and_pick(dice);
  string.pick(note);
  string.ring(dice.between(80, 200));
  return string;
}

// A quick bend of a low note takes only a few cycles, so what keeps it whole can also hide a jump.
static bool quick_low_bend_is_one_note(Dice& dice, long lowest_note) {
  const long note = lowest_note + dice.from(0, 3);
  StringModel string = draw_ringing(dice, note);
  const double semitones = dice.between(0.5, 2), time = dice.between(80, 100);
  string.bend(dice.from(0, 1) ? note + semitones : note - semitones, time);
  string.ring(dice.between(0, 100));
  string.bend(note, time);
  string.ring(80);
  return notes_of(follow_down_to(lowest_note, string.sound)) == Notes{note};
}

static bool low_jump_is_a_new_note(Dice& dice, long lowest_note) {
  long from = lowest_note + dice.from(0, 3), to = from + dice.from(1, 2);
  if (dice.from(0, 1)) std::swap(from, to);
  StringModel string = draw_ringing(dice, from);
  string.fret(to);
  string.ring(150);
  return notes_of(follow_down_to(lowest_note, string.sound)) == Notes{from, to};
}

// Each limit is a little over today's count, since another processor may round differently. When a count
// falls, lower its limit.
int main() {
  check_rate("a weak fundamental's bend beside a quiet string", 8, 1000, weak_bend_beside_a_quiet_string_is_one_note);
  check_rate("a weak fundamental's fade", 5, 600, weak_fade_in_noise_lasts);
  check_rate("a weak fundamental's pick", 6, 200, [](Dice& dice) { return follows_a_fade(dice, pick, weak); });
  check_rate("a weak fundamental's swell", 46, 200, [](Dice& dice) { return follows_a_fade(dice, swell, weak); });
  check_rate("a pick", 2, 300, [](Dice& dice) { return follows_a_fade(dice, pick, strong); });
  check_rate("a swell", 6, 300, [](Dice& dice) { return follows_a_fade(dice, swell, strong); });
  check_rate("a faint hammer-on", 37, 300, faint_hammer_on_in_noise_is_a_new_note);
  check_rate("a quick bend near drop D", 3, 2000, [](Dice& dice) { return quick_low_bend_is_one_note(dice, 38); });
  check_rate("a quick bend near low B", 22, 500, [](Dice& dice) { return quick_low_bend_is_one_note(dice, 34); });
  check_rate("a quick bend near low F#", 32, 200, [](Dice& dice) { return quick_low_bend_is_one_note(dice, 30); });
  check_rate("a jump near drop D", 5, 1000, [](Dice& dice) { return low_jump_is_a_new_note(dice, 38); });
  check_rate("a jump near low F#", 2, 500, [](Dice& dice) { return low_jump_is_a_new_note(dice, 30); });
  return exit_code();
}
