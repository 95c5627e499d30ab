// Plays a note with a quiet string ringing beside it into the built library.
#include <cstdlib>

#include "plucks.hpp"

static Pluck pluck_of(double note, double level) { return {note, 0, INFINITY, 1, harmonics(level)}; }

static long bend_at(double time, const Events& events, int sample_rate = rate) {
  long cents = 0;
  for (const Event& event : events) {
    if (ms(event.decided_at, sample_rate) <= time) cents = event.bend_cents;
  }
  return cents;
}

static void a_quiet_string_does_not_steal_a_bend() {
  for (auto [note, quiet, level] : {std::array{81.0, 59.0, 0.02}, {83.0, 64.0, 0.02}, {57.0, 64.0, 0.035}}) {
    Pluck bent = pluck_of(note, 0.2);
    bent.bend = bend_of(200, 200, 200, 200);
    const Events events = follow(sound_of({bent, pluck_of(quiet, level)}, 1000));
    CHECK(notes_of(events) == Notes{long(note)} && sounds_from(80, note, events), "%g beside %g", note, quiet);
    CHECK(std::abs(bend_at(500, events) - 200) <= 15, "%g beside %g", note, quiet);
  }
}

static void a_brushed_string_adds_no_note_until_the_mute() {
  Pluck picked = pluck_of(63, 0.2);
  const Pluck brushed = pluck_of(50, 0.035);
  Events events = follow(sound_of({picked, brushed}, 1000));
  CHECK(notes_of(events) == Notes{63} && sounds_from(80, 63, events), "no mute");

  picked.muted_at = 500;
  events = follow(sound_of({picked, brushed}, 1000));
  CHECK(notes_of(events) == (Notes{63, 50}), "a mute");
  CHECK(sounds_from(580, 50, events) && !sounds_from(500, 50, events), "a mute");
}

// A note, and a string that stays `under` decibels below it until `length`.
struct Duo {
  Pluck loud, quiet;
  double length;
  int sample_rate = rate;

  void set_quiet(double under) {
    double most = 0;
    for (double time = loud.picked_at; time <= length; time += 20) {
      most = std::max(most, quiet.level_at(time) / loud.level_at(time));
    }
    quiet.gain *= std::pow(10, -under / 20) / most;
  }

  Events events() const { return follow(sound_of({loud, quiet}, length, sample_rate), default_settings(sample_rate)); }

  // Whether the pick starts one prompt note, which lasts until `end` and follows the loud string.
  bool is_one_note(const Events& events, double end) const {
    Events starts = starts_of(events);
    std::erase_if(starts, [&](const Event& start) {
      return ms(start.decided_at, sample_rate) <= loud.picked_at + 4 || ms(start.decided_at, sample_rate) > end;
    });
    if (starts.size() != 1 || ms(starts[0].decided_at, sample_rate) > loud.picked_at + 80) return false;

    const long note = std::lround(loud.note), other = std::lround(quiet.note);
    if (starts[0].note != note && !(starts[0].note == other && are_harmonic(note, other))) return false;
    for (const Event& event : events) {
      const bool is_its_end = event.kind == follower_Kind_end && event.note_id == starts[0].note_id;
      if (is_its_end && ms(event.decided_at, sample_rate) < end - 1) return false;
    }

    // A bend is where the string was at some time in the last 30 ms, to within a quarter of a fret.
    for (double age = 90; loud.picked_at + age < end; age += 10) {
      const double cents = bend_at(loud.picked_at + age, events, sample_rate) - 100 * (loud.note - note);
      double error = INFINITY;
      for (double ago = 0; ago <= 30; ago++) error = std::min(error, std::abs(cents - loud.bend(age - ago)));
      if (error > 25) return false;
    }
    return true;
  }
};

static const long open_strings[] = {40, 45, 50, 55, 59, 64};

static void every_fret_is_its_own_note_beside_each_open_string() {
  for (long note = 40; note <= 88; note++) {
    for (long open : open_strings) {
      Duo duo{pluck_of(note, 0.2), pluck_of(open, 0.2), 1000};
      duo.loud.bend = bend_of(200, 200, 200, 200);
      duo.set_quiet(15);
      const Events events = duo.events();
      CHECK(duo.is_one_note(events, 1000) && std::abs(bend_at(500, events) - 200) <= 15, "%ld beside %ld", note, open);
    }
  }
}

// The quiet string is brushed by the same stroke, or has been ringing. The note may bend or shake.
static Duo draw_duo(Dice& dice, double most_under) {
  Duo duo{pluck_of(dice.from(40, 88) + dice.between(-0.1, 0.1), dice.between(0.2, 0.4)),
          pluck_of(dice.from(0, 2) ? open_strings[dice.from(0, 5)] : dice.from(40, 80), 0.2), 0};
  duo.sample_rate = std::array{22050, 44100, 48000, 96000}[dice.from(0, 3)];
  duo.loud.dulling = duo.quiet.dulling = dice.from(0, 1);
  duo.loud.picked_at = dice.from(0, 2) ? 20 : dice.between(80, 300);
  duo.quiet.picked_at = dice.from(0, 1) ? 20 : dice.between(10, 35);
  duo.length = duo.loud.picked_at + 800;
  duo.set_quiet(dice.between(15, most_under));

  const double from = dice.between(90, 250), length = dice.between(80, 250), depth = dice.between(15, 50);
  const long move = dice.from(0, 5);
  if (move < 4) duo.loud.bend = bend_of(std::array{200, 200, 100, -200}[move], from, length, 80);
  if (move == 4) duo.loud.bend = vibrato_of(depth, from, 6);
  return duo;
}

static void a_quiet_string_never_takes_the_note() {
  for (unsigned seed = 0; seed < 400; seed++) {
    Dice dice{std::mt19937(seed)};
    const Duo duo = draw_duo(dice, seed % 2 ? 20 : 35);
    CHECK(duo.is_one_note(duo.events(), duo.length), "seed %u", seed);
  }
}

static void the_quiet_string_takes_over_at_the_mute() {
  for (unsigned seed = 0; seed < 200; seed++) {
    Dice dice{std::mt19937(seed)};
    Duo duo = draw_duo(dice, 20);
    const double muted_at = duo.loud.muted_at = duo.loud.picked_at + dice.between(120, 500);
    duo.length = muted_at + 120;
    const Events events = duo.events();
    CHECK(duo.is_one_note(events, muted_at), "seed %u", seed);
    CHECK(sounds_from(muted_at + 80, duo.quiet.note, events, duo.sample_rate), "seed %u", seed);
  }
}

// Such a note is much like its second harmonic, with a quiet string beside it.
static void a_weak_fundamental_is_still_found() {
  for (long note = 40; note <= 64; note++) {
    Duo duo{{double(note), 0, INFINITY, 1, {0.03, 0.2, 0.03, 0.08, 0, 0.02}}, pluck_of(note, 0.2), 200};
    const double cycle = 1000 / (440 * std::exp2((note - 69) / 12.0));
    CHECK(sounds_from(std::max(2 * cycle, cycle + 7) + 8, note, follow(sound_of({duo.loud}, 200))), "%ld alone", note);

    for (long open : open_strings) {
      duo.quiet.note = open;
      duo.set_quiet(15);
      CHECK(duo.is_one_note(duo.events(), 200), "%ld beside %ld", note, open);
    }
  }
}

static void a_soft_string_that_is_picked_later_is_a_change_of_string() {
  for (auto [from, to] : {std::array{63l, 50l}, {77l, 64l}, {82l, 59l}}) {
    Pluck soft = pluck_of(to, 0.035);
    soft.picked_at = 300;
    const Events events = follow(sound_of({pluck_of(from, 0.2), soft}, 500));
    CHECK(notes_of(events) == (Notes{from, to}) && sounds_from(380, to, events), "%ld to %ld", from, to);
  }
}

int main() {
  a_quiet_string_does_not_steal_a_bend();
  a_brushed_string_adds_no_note_until_the_mute();
  every_fret_is_its_own_note_beside_each_open_string();
  a_quiet_string_never_takes_the_note();
  the_quiet_string_takes_over_at_the_mute();
  a_weak_fundamental_is_still_found();
  a_soft_string_that_is_picked_later_is_a_change_of_string();
  return failures == 0 ? EXIT_SUCCESS : EXIT_FAILURE;
}
