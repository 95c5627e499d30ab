// Moves from one string to another while the first still rings, and plays that into the built library.
#include "events.hpp"
#include "hum.hpp"
#include "plucks.hpp"
#include "string_model.hpp"

// The same plucks on modeled strings, which have a pick's noise and many more harmonics.
static std::vector<float> modeled_sound_of(const std::vector<Pluck>& plucks, double length) {
  std::vector<float> sound(std::lround(length * rate / 1000));
  for (const Pluck& pluck : plucks) {
    StringModel string(rate, pluck.note);
    string.ring(pluck.picked_at);
    string.pick(pluck.note, 0.3 * pluck.gain, 0);
    string.ring(std::min(pluck.muted_at, length) - pluck.picked_at);
    string.mute(length - ms(string.sound.size()) + 1);
    for (size_t i = 0; i < sound.size(); i++) sound[i] += string.sound[i];
  }
  return sound;
}

static void a_string_that_is_muted_late_adds_no_note() {
  struct Change {
    long from, to;
    double muted_at;
  };
  for (auto [from, to, muted_at] :
       {Change{64, 59, 280}, {74, 70, 280}, {64, 57, 280}, {55, 53, 350}, {59, 64, 350}, {59, 40, 280}}) {
    const Events events = follow(sound_of({{double(from), 0, muted_at}, {double(to), 250}}, 700));
    CHECK(notes_of(events) == (Notes{from, to}), "%ld to %ld", from, to);
    CHECK(sounds_from(muted_at + 80, to, events), "%ld to %ld", from, to);
    CHECK(std::abs(events.back().bend_cents) <= 5, "%ld to %ld", from, to);
  }

  CHECK(sounds_from(630, 59, follow(sound_of({{64, 0, 550}, {59, 250}}, 900))), "a long overlap");
  CHECK(sounds_from(360, 69, follow(sound_of({{57, 0, 280}, {69, 250}}, 700))), "an octave");
}

// What any change of string has to give, whichever of the two is muted.
static bool is_followed(const Pluck& first, const Pluck& second, const Events& events, int sample_rate = rate) {
  const long from = std::lround(first.note), to = std::lround(second.note);
  const bool is_brief = first.muted_at <= second.picked_at + 100;
  if (is_brief && !are_harmonic(from, to) && notes_of(events) != Notes{from, to}) return false;

  const Pluck& left = first.muted_at < second.muted_at ? second : first;
  return sounds_from(std::min(first.muted_at, second.muted_at) + 80, std::lround(left.note), events, sample_rate) &&
         std::abs(100 * (events.back().note - left.note) + events.back().bend_cents) <= 5;
}

static void any_note_can_follow_any_other() {
  Dice dice;
  for (double from = 40; from <= 88; from++) {
    for (double to = 40; to <= 88; to++) {
      const Pluck first{from, 0, 100 + dice.between(0, 100)}, second{to, 100};
      const Events events = follow(sound_of({first, second}, first.muted_at + 110));
      CHECK(is_followed(first, second, events), "%g to %g, muted at %g", from, to, first.muted_at);
    }
  }
}

// Low neighbors are the hardest to tell apart, and how they add up depends on just when the pick comes.
static bool neighbors_on_the_low_strings_do_not_blend(Dice& dice) {
  double from = dice.from(40, 48), to = from + dice.from(1, 3);
  if (dice.seed % 2) std::swap(from, to);
  const double picked_at = dice.between(100, 200);
  const Pluck first{from, 0, picked_at + dice.between(0, 100)}, second{to, picked_at};
  return is_followed(first, second, follow(sound_of({first, second}, first.muted_at + 110)));
}

// In these the readings slide from one note to the other, or rest for a moment on a fret between them.
static void a_quick_crossfade_is_neither_a_bend_nor_a_third_note() {
  for (auto [from, to, picked_at, overlap] :
       {std::array<double, 4>{41, 40, 104, 0}, {42, 43, 107, 0}, {43, 42, 121, 0}, {42, 40, 106, 12}, {43, 41, 120, 12}}) {
    const Pluck first{from, 0, picked_at + overlap}, second{to, picked_at};
    CHECK(is_followed(first, second, follow(sound_of({first, second}, 250))), "%g to %g", from, to);
  }
}

// In these the string that's left looks much like a quiet one.
static void the_string_that_is_left_is_not_taken_for_a_quiet_one() {
  Pluck dull{68, 0, 525};
  dull.dulling = 1.7;
  for (double picked_at = 170; picked_at < 190; picked_at++) {
    const Pluck weak{56, picked_at, INFINITY, 0.78, {0.03, 0.2, 0.03, 0.08, 0, 0.02}};
    CHECK(is_followed(dull, weak, follow(sound_of({dull, weak}, 640))), "an octave below, at %g", picked_at);
  }
}

// Two strings within an octave and a half, at different levels and a little out of tune.
static std::pair<Pluck, Pluck> draw_change(Dice& dice, double overlap, long highest = 88) {
  const long from = dice.from(40, highest), reach = dice.from(0, 1) ? 3 : 19;
  const long to = dice.from(std::max(from - reach, 40l), std::min(from + reach, highest));
  const double picked_at = dice.between(80, 200);
  return {{from + dice.between(-0.1, 0.1), 0, picked_at + overlap},
          {to + dice.between(-0.1, 0.1), picked_at, INFINITY, std::exp2(dice.between(-1, 1))}};
}

static bool levels_tuning_and_settings_make_no_difference(Dice& dice) {
  const auto [first, second] = draw_change(dice, dice.between(0, 100));
  const int sample_rate = sample_rates[dice.seed % 4];
  Settings settings = default_settings(sample_rate);
  settings.bend_range_cents = std::array{0, 200, 1200}[dice.seed % 3];
  if (dice.seed % 5 == 0) settings.lowest_note = std::lround(std::min({first.note, second.note, 64.0}));

  const Events events = follow(sound_of({first, second}, first.muted_at + 110, sample_rate), settings);
  return is_followed(first, second, events, sample_rate);
}

static bool modeled_strings_are_followed_too(Dice& dice) {
  // The model's highest notes soon fade to the gate.
  const auto [first, second] = draw_change(dice, dice.between(0, 100), 80);
  const Events events = follow(modeled_sound_of({first, second}, first.muted_at + 110));
  return is_followed(first, second, events);
}

static bool after_a_long_overlap_the_string_that_is_left_sounds(Dice& dice) {
  auto [first, second] = draw_change(dice, dice.between(100, 500));
  const double length = first.muted_at + 110;
  if (dice.seed % 2) std::swap(first.muted_at, second.muted_at);
  return is_followed(first, second, follow(sound_of({first, second}, length)));
}

static bool a_run_across_the_strings_is_its_own_notes(Dice& dice) {
  const double apart = dice.between(140, 200), overlap = dice.between(0, 100);
  Notes run{dice.from(40, 88)};
  while (run.size() < 8) {
    const long next = run.back() + dice.from(-7, 7);
    if (next != run.back() && 40 <= next && next <= 88) run.push_back(next);
  }

  std::vector<Pluck> plucks;
  for (size_t i = 0; i < run.size(); i++) plucks.push_back({double(run[i]), i * apart, (i + 1) * apart + overlap});
  return notes_of(follow(sound_of(plucks, run.size() * apart + 200))) == run;
}

// Such a note is much like two strings at its second and third harmonics.
static void a_weak_fundamental_is_found_after_any_of_its_harmonics() {
  for (double note = 40; note <= 52; note++) {
    for (double above : {5, 7, 12, 19, 24, 28}) {
      for (double overlap : {-50, 30, 100}) {
        const Pluck first{note + above, 0, 150 + overlap};
        const Pluck second{note, 150, INFINITY, 1, {0.03, 0.2, 0.03, 0.08, 0, 0.02}};
        const Events events = follow(sound_of({first, second}, 360));
        CHECK(is_followed(first, second, events), "%g to %g, overlapping by %g", first.note, note, overlap);
      }
    }
  }
}

// The times are those that a follower takes when it doesn't listen for a second string at all.
static void a_clean_change_waits_for_nothing() {
  struct Change {
    double from, to, gap, took;
  };
  const Change changes[] = {
      {64, 59, 0, 32}, {64, 59, 20, 28}, {59, 64, 0, 28}, {59, 64, 20, 26}, {55, 53, 0, 36}, {55, 53, 20, 26},
      {40, 41, 0, 30}, {40, 41, 20, 30}, {42, 40, 0, 32}, {42, 40, 20, 30}, {45, 40, 0, 50}, {45, 40, 20, 32},
      {40, 45, 0, 32}, {40, 45, 20, 28}, {53, 45, 0, 42}, {53, 45, 20, 28}, {64, 40, 0, 68}, {64, 40, 20, 44},
      {57, 69, 0, 28}, {57, 69, 20, 26}, {74, 70, 0, 26}, {74, 70, 20, 28}, {86, 88, 0, 30}, {86, 88, 20, 26},
  };
  for (auto [from, to, gap, took] : changes) {
    const Events events = follow(sound_of({{from, 0, 250 - gap}, {to, 250}}, 350));
    CHECK(sounds_from(250 + took, to, events), "%g to %g after %g ms", from, to, gap);
  }
}

static void hum_under_the_gate_is_not_a_string() {
  for (double note = 40; note <= 88; note++) {
    for (double muted_at : {150.0, double(INFINITY)}) {
      std::vector<float> sound = sound_of({{note, 0, muted_at}}, 500);
      for (size_t i = 0; i < sound.size(); i++) sound[i] *= std::exp(-ms(i) / 100);
      sound = with_noise(sound, hum_of(120, {1}, sound.size()), 0.0015);
      CHECK(notes_of(follow(sound)) == Notes{long(note)}, "note %g, muted at %g", note, muted_at);
    }
  }
}

int main() {
  a_string_that_is_muted_late_adds_no_note();
  any_note_can_follow_any_other();
  check_rate("low neighbors", 0, 400, neighbors_on_the_low_strings_do_not_blend);
  a_quick_crossfade_is_neither_a_bend_nor_a_third_note();
  the_string_that_is_left_is_not_taken_for_a_quiet_one();
  check_rate("any settings", 0, 500, levels_tuning_and_settings_make_no_difference);
  check_rate("modeled strings", 0, 300, modeled_strings_are_followed_too);
  check_rate("a long overlap", 0, 300, after_a_long_overlap_the_string_that_is_left_sounds);
  check_rate("a run", 0, 60, a_run_across_the_strings_is_its_own_notes);
  a_weak_fundamental_is_found_after_any_of_its_harmonics();
  a_clean_change_waits_for_nothing();
  hum_under_the_gate_is_not_a_string();
  return exit_code();
}
