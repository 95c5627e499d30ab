// Mutes a note that's held steady. The synthesizer's release stays at its last bend, so that mustn't move.
#include "bends.hpp"
#include "events.hpp"
#include "hum.hpp"
#include "models.hpp"
#include "plucks.hpp"

static void a_muted_low_note_ends_in_tune() {
  struct Mute {
    double cents, muted_at;
  };
  for (auto [cents, muted_at] : {Mute{0, 350}, {200, 520}}) {
    Pluck pluck{43, 0, muted_at};
    pluck.bend = bend_of(cents, 200, 200, INFINITY);
    const Events events = follow(sound_of({pluck}, 2000));
    CHECK(notes_of(events) == Notes{43} && ms(events.back().decided_at) <= muted_at + 80, "%g cents", cents);
    CHECK(std::abs(events.back().bend_cents - cents) <= 15, "%g cents", cents);
  }
}

// Whether there's one note, which ends within 15 cents of where it stood at the mute.
static bool ends_where_it_stood(double muted_at, const Events& events) {
  return starts_of(events).size() == 1 && events.back().cause != follower_Cause_flush &&
         std::abs(events.back().bend_cents - bend_at(muted_at, events)) <= 15;
}

// Half are bent first. The mute is anything from a dead stop to the gentlest.
static Pluck draw_muted(Dice& dice, long lowest, long highest) {
  Pluck pluck{dice.from(lowest, highest) + dice.between(-0.1, 0.1), 0, dice.between(380, 480)};
  if (dice.from(0, 1)) pluck.bend = bend_of(dice.between(-200, 200), 80, 200, INFINITY);
  pluck.mute_time = dice.from(0, 1) ? dice.between(1, 15) : dice.between(15, 60);
  pluck.gain = std::exp2(dice.between(-3, 1));
  pluck.dulling = dice.from(0, 1);
  pluck.stiffness = dice.from(0, 1) ? 0 : dice.between(0, 0.0005);
  return pluck;
}

static double silent_at(const Pluck& pluck) { return pluck.muted_at + 6 * pluck.mute_time + 50; }

static bool mute_keeps_the_pitch(Dice& dice, long lowest, long highest) {
  const Pluck pluck = draw_muted(dice, lowest, highest);
  Settings settings = default_settings(draw_rate(dice));
  settings.lowest_note = std::min(lowest, drop_d);
  const Events events = follow(sound_of({pluck}, silent_at(pluck), settings.sample_rate), settings);
  return ends_where_it_stood(pluck.muted_at * settings.sample_rate / rate, events);
}

static bool mute_in_noise_keeps_the_pitch(Dice& dice) {
  const Pluck pluck = draw_muted(dice, 40, 64);
  return ends_where_it_stood(pluck.muted_at, follow_in_noise(dice, {pluck}, silent_at(pluck) + 250));
}

static bool modeled_mute_keeps_the_pitch(Dice& dice) {
  StringModel string = draw_model(dice);
  const long note = dice.from(40, 64);
  string.pick(note);
  string.ring(dice.between(80, 200));
  if (dice.from(0, 1)) string.bend(note + dice.between(-2, 2), 150);
  string.ring(80);
  const double muted_at = ms(string.sound.size());
  string.mute();
  return ends_where_it_stood(muted_at, follow(string.sound));
}

// The palm is there from the pick, or comes down later. A bend is where the string was in the last 20 ms.
static bool palm_muted_bend_is_followed(Dice& dice) {
  Pluck pluck{double(dice.from(40, 84)), 0, dice.from(0, 1) ? 0 : dice.between(100, 200)};
  pluck.mute_time = dice.between(pluck.note < 55 ? 90 : 40, 200);
  const double cents = dice.from(0, 1) ? 200 : -100, from = pluck.muted_at + dice.between(20, 60);
  pluck.bend = bend_of(cents, from, dice.between(80, 200), INFINITY);
  const double end = pluck.muted_at + 3 * pluck.mute_time;
  const Events events = follow(sound_of({pluck}, end));
  for (double time = 50; time < end; time += 2) {
    const auto [low, high] = std::minmax({pluck.bend(time - 20), pluck.bend(time)});
    if (bend_at(time, events) < low - 15 || bend_at(time, events) > high + 15) return false;
  }
  return starts_of(events).size() == 1;
}

int main() {
  a_muted_low_note_ends_in_tune();
  check_rate("a mute of a low note", 0, 1000, [](Dice& dice) { return mute_keeps_the_pitch(dice, 40, 54); });
  check_rate("a mute of a high note", 0, 300, [](Dice& dice) { return mute_keeps_the_pitch(dice, 55, 88); });
  check_rate("a mute under low E", 0, 300, [](Dice& dice) { return mute_keeps_the_pitch(dice, 30, 39); });
  check_rate("a mute of a modeled string", 0, 500, modeled_mute_keeps_the_pitch);

  // README.md owns up to these. Noise makes a soft note's pitch wobble even before the mute.
  check_rate("a palm-muted bend", 3, 500, palm_muted_bend_is_followed);
  check_rate("a mute over hum or hiss", 6, 500, mute_in_noise_keeps_the_pitch);
  return exit_code();
}
