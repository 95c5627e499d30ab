// Changes strings with a mute that may be as gentle as a factor of e each 60 ms.
#include "bends.hpp"
#include "events.hpp"
#include "plucks.hpp"

static void a_harmonic_sounds_after_a_gentle_mute() {
  struct Change {
    long to;
    double mute_time, due;
  };
  for (auto [to, mute_time, due] : {Change{57, 30, 510}, {64, 60, 600}}) {
    Pluck first{45, 0, 330};
    first.mute_time = mute_time;
    CHECK(sounds_from(due, to, follow(sound_of({first, {double(to), 300}}, 2000))), "45 to %ld", to);
  }
}

static void a_lone_note_keeps_its_octave() {
  Pluck pluck{45, 0};
  pluck.odd_fade_time = 200;
  CHECK(notes_of(follow(sound_of({pluck}, 2000))) == Notes{45}, "45");
}

enum Interval { to_harmonic, from_harmonic, any };

// The mute begins within 100 ms of the pick, either way. Half of the strings are stiff, and half are in tune.
static bool change_is_followed(Dice& dice, Interval interval) {
  long from = dice.from(40, 76), to = dice.from(std::max(from - 19, 40l), from + 12);
  if (interval != any) {
    do to = from + std::array{12, 12, 19, 19, 24, 28, 31}[dice.from(0, 6)];
    while (to > 88);
  }
  if (interval == from_harmonic) std::swap(from, to);

  const double picked_at = dice.between(220, 330), detune = 0.1 * dice.from(0, 1);
  Pluck first{from + dice.between(-detune, detune), 0, picked_at + dice.between(-100, 100)};
  Pluck second{to + dice.between(-detune, detune), picked_at, INFINITY, std::exp2(dice.between(-2, 1))};
  first.mute_time = dice.from(0, 2) ? dice.between(10, 60) : 60;
  first.stiffness = second.stiffness = dice.from(0, 1) * dice.between(0, 0.0005);

  const double due = time_when_left(second, first) + 80;
  const Events events = follow(sound_of({first, second}, due + 150));
  const Notes notes = notes_of(events);
  const bool were_played = std::ranges::all_of(notes, [&](long note) { return note == from || note == to; });
  return sounds_from(due, to, events) && (are_harmonic(from, to) ? were_played : notes == Notes{from, to});
}

// Its odd harmonics fade by a factor of e in `quickest` or more, after each of its picks.
static bool fading_fundamental_keeps_its_octave(Dice& dice, long picks, double quickest, bool shakes = false) {
  Pluck pluck{double(dice.from(40, 76)), 0};
  pluck.odd_fade_time = dice.between(quickest, dice.from(0, 1) ? 2 * quickest : 400);
  pluck.stiffness = dice.from(0, 1) * dice.between(0, 0.0005);
  if (shakes) pluck.bend = vibrato_of(dice.between(15, 50), dice.between(50, 200), 6);

  std::vector<Pluck> plucks(picks, pluck);
  for (long i = 1; i < picks; i++) {
    plucks[i].picked_at = plucks[i - 1].picked_at + dice.between(120, 500);
    plucks[i - 1].muted_at = plucks[i].picked_at - dice.between(0, 30);
  }
  const Notes notes = notes_of(follow(sound_of(plucks, plucks.back().picked_at + 4 * pluck.odd_fade_time)));
  return !notes.empty() && notes == Notes(notes.size(), pluck.note);
}

int main() {
  a_harmonic_sounds_after_a_gentle_mute();
  a_lone_note_keeps_its_octave();
  check_rate("a change to a harmonic", 0, 1000, [](Dice& dice) { return change_is_followed(dice, to_harmonic); });
  check_rate("a change from a harmonic", 0, 300, [](Dice& dice) { return change_is_followed(dice, from_harmonic); });
  check_rate("any change", 0, 700, [](Dice& dice) { return change_is_followed(dice, any); });
  check_rate("a lone note", 0, 400, [](Dice& dice) { return fading_fundamental_keeps_its_octave(dice, 1, 50); });
  check_rate("a repeated note", 0, 400, [](Dice& dice) { return fading_fundamental_keeps_its_octave(dice, 2, 120); });

  // README.md owns up to this.
  check_rate("a vibrato", 5, 300, [](Dice& dice) { return fading_fundamental_keeps_its_octave(dice, 1, 50, true); });
  return exit_code();
}
