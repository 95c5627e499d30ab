// Plays strings that are stiff and that beat, as real ones do, into the built library.
#include "bends.hpp"
#include "duos.hpp"
#include "events.hpp"
#include "hum.hpp"
#include "plucks.hpp"

// A string's two planes are usually within 15 cents of each other. A pickup's magnet can pull those of
// a low string several times as far apart, so that it warbles.
enum Planes { usual, pulled };

// The stiffest are like a wound string at its 12th fret, and the deepest beats dip by 15 dB.
static void make_real(Dice& dice, Pluck& pluck, Planes planes) {
  const double hz = hz_of(pluck.note);
  pluck.stiffness = dice.between(0, 0.0005);
  pluck.beat_depth = dice.between(0, 0.7);
  pluck.beat_hz = dice.between(0.3, planes == pulled ? 3 : std::min(0.0087 * hz, 3.0));
  pluck.beats_in_step = dice.from(0, 1);
}

static Pluck beating(double note, double depth, double hz) {
  Pluck pluck = soft(note, 0);
  pluck.stiffness = 0.0002;
  pluck.beat_depth = depth;
  pluck.beat_hz = hz;
  pluck.beats_in_step = true;
  return pluck;
}

// When a string would have faded to this many decibels above the gate, but for its beats.
static double last_time_at(double decibels, Pluck pluck) {
  pluck.beat_depth = 0;
  return time_at(decibels, pluck);
}

enum Room { silent, noisy };

static Events follow_in(Room room, Dice& dice, const Pluck& pluck, double length) {
  return room == noisy ? follow_in_noise(dice, {pluck}, length) : follow(sound_of({pluck}, length));
}

static bool is_one_fade(const Pluck& pluck, const Events& events) {
  return notes_of(events) == Notes{std::lround(pluck.note)} && ends_after(time_at(2, pluck), events);
}

// The first of these dips to just over the gate, and the second far enough to end the note.
static void a_beat_is_neither_a_pick_nor_a_swell() {
  for (const Pluck& pluck : {beating(45, 0.6, 2.5), beating(64, 0.65, 1.2)}) {
    CHECK(is_one_fade(pluck, follow(sound_of({pluck}, 3000))), "note %g", pluck.note);
  }
}

// Its harmonics beat at their own rates, and the treble rises sharply each time that they come into step.
static void a_beat_in_the_treble_is_not_a_pick() {
  for (Pluck pluck : {beating(56, 0.62, 2.3), beating(56, 0.61, 2), beating(54, 0.6, 2.5)}) {
    pluck.stiffness = 0;
    pluck.beats_in_step = false;
    pluck.gain = 10;
    CHECK(notes_of(follow(sound_of({pluck}, 2000))) == Notes{long(pluck.note)}, "%g Hz", pluck.beat_hz);
  }
}

static bool fade_is_one_note(Dice& dice, Planes planes, Room room) {
  Pluck pluck = draw_string(dice, 0);
  make_real(dice, pluck, planes);
  const double length = last_time_at(-14, pluck);
  return is_one_fade(pluck, follow_in(room, dice, pluck, length));
}

// The less stiff a string is, the sharper the peaks of its treble are.
static bool loud_beats_start_nothing(Dice& dice, bool is_in_step) {
  Pluck pluck = draw_string(dice, 0);
  make_real(dice, pluck, pulled);
  pluck.gain *= 8;
  pluck.stiffness /= 10;
  pluck.beat_depth = dice.between(0.4, 0.7);
  pluck.beats_in_step = is_in_step;
  return starts_of(follow(sound_of({pluck}, 1500))).size() == 1;
}

// Whether the player's next note is heard, when it comes in or after the last string's dips.
static bool next_note_starts(Dice& dice, bool is_swell) {
  Pluck first = draw_string(dice, 0);
  make_real(dice, first, pulled);
  Pluck second = draw_string(dice, last_time_at(dice.between(-8, is_swell ? 0 : 8), first));
  if (dice.from(0, 1)) second.note = first.note;
  if (is_swell) second.swell = 300;
  first.muted_at = second.picked_at;

  const Events events = follow(sound_of({first, second}, second.picked_at + 400));
  return notes_of(events) == Notes{std::lround(first.note), std::lround(second.note)} &&
         sounds_from(second.picked_at + (is_swell ? 300 : 80), std::lround(second.note), events);
}

static bool bend_is_one_note(Dice& dice, Planes planes, Room room) {
  Pluck pluck = draw_string(dice, 0);
  make_real(dice, pluck, planes);
  pluck.gain *= 4;
  pluck.bend = bend_of(dice.from(0, 1) ? 200 : -200, dice.between(100, 400), dice.between(80, 250), 80);
  const Events events = follow_in(room, dice, pluck, 1000);
  return starts_of(events).size() == 1 && sounds_from(80, std::lround(pluck.note), events);
}

// The quiet string stays 15 dB under the note even in its dips.
static bool quiet_string_leaves_the_note(Dice& dice, Planes planes) {
  Duo duo = draw_duo(dice, 20);
  make_real(dice, duo.loud, planes);
  make_real(dice, duo.quiet, planes);
  duo.set_quiet(dice.between(15, 25));
  return duo.is_one_note(duo.events(), duo.length);
}

// Such a bend is the most like two neighboring strings.
static bool low_stiff_bend_is_one_note(Dice& dice) {
  Pluck pluck = soft(dice.from(40, 47), 0);
  pluck.gain = 8;
  pluck.dulling = 1;
  pluck.stiffness = dice.between(0, 0.0005);
  pluck.bend = bend_of(dice.from(0, 1) ? 200 : -200, dice.between(100, 200), dice.between(80, 250), 80);
  return notes_of(follow(sound_of({pluck}, 800))) == Notes{std::lround(pluck.note)};
}

// A limit that isn't 0 is for mistakes that README.md owns up to, and is a little over today's count.
int main() {
  a_beat_is_neither_a_pick_nor_a_swell();
  a_beat_in_the_treble_is_not_a_pick();
  check_rate("a fade", 0, 150, [](Dice& dice) { return fade_is_one_note(dice, usual, silent); });
  check_rate("a warbling fade", 0, 150, [](Dice& dice) { return fade_is_one_note(dice, pulled, silent); });
  check_rate("a loud string whose treble beats", 0, 600, [](Dice& dice) { return loud_beats_start_nothing(dice, false); });
  check_rate("a loud string that warbles", 2, 400, [](Dice& dice) { return loud_beats_start_nothing(dice, true); });
  check_rate("a fade in noise", 2, 400, [](Dice& dice) { return fade_is_one_note(dice, usual, noisy); });
  check_rate("a warbling fade in noise", 2, 150, [](Dice& dice) { return fade_is_one_note(dice, pulled, noisy); });
  check_rate("a pick after a fade", 0, 100, [](Dice& dice) { return next_note_starts(dice, false); });
  check_rate("a swell after a fade", 1, 100, [](Dice& dice) { return next_note_starts(dice, true); });
  check_rate("a low, stiff bend", 0, 300, low_stiff_bend_is_one_note);
  check_rate("a bend", 0, 200, [](Dice& dice) { return bend_is_one_note(dice, usual, silent); });
  check_rate("a warbling bend", 1, 200, [](Dice& dice) { return bend_is_one_note(dice, pulled, silent); });
  check_rate("a bend in noise", 1, 300, [](Dice& dice) { return bend_is_one_note(dice, usual, noisy); });
  check_rate("beside a quiet string", 4, 500, [](Dice& dice) { return quiet_string_leaves_the_note(dice, usual); });
  return exit_code();
}
