// Changes strings while a quiet one rings beside both.
#include "events.hpp"
#include "plucks.hpp"

static void a_quiet_string_adds_no_note_to_a_change() {
  for (auto [quiet, from, to] : {std::array{55l, 82l, 84l}, {45l, 56l, 58l}}) {
    const Events events = follow(sound_of({pluck_of(quiet, 0.02), {double(from), 0, 330}, {double(to), 300}}, 2000));
    CHECK(notes_of(events) == (Notes{from, to}) && sounds_from(410, to, events), "%ld to %ld", from, to);
  }
}

// Two strings, and a quiet one that's 15 dB or more under each of them until that's muted.
struct Change {
  Pluck first, second, quiet;

  // The times of the mute are measured from the second pick. No two of the three are harmonics.
  Change(Dice& dice, double earliest_mute, double latest_mute) {
    long from, to, open;
    do {
      const long reach = std::array{3, 7, 19, 48}[dice.from(0, 3)];
      from = dice.from(40, 88);
      to = dice.from(std::max(from - reach, 40l), std::min(from + reach, 88l));
      open = dice.from(0, 2) ? open_strings[dice.from(0, 5)] : dice.from(40, 80);
    } while (are_harmonic(from, to) || are_harmonic(from, open) || are_harmonic(to, open));

    const double picked_at = dice.between(120, 330);
    first = {from + dice.between(-0.1, 0.1), 0, picked_at + dice.between(earliest_mute, latest_mute)};
    second = {to + dice.between(-0.1, 0.1), picked_at, INFINITY, std::exp2(dice.between(-1, 1))};
    quiet = {open + dice.between(-0.1, 0.1), 0};
    const double under = dice.between(15, dice.from(0, 1) ? 20 : 32);
    quiet.gain = std::min(1.0, second.level_at(picked_at) / first.level_at(picked_at)) * gain_of(-under);
  }

  Events events(double length, int sample_rate = rate) const {
    return follow(sound_of({first, second, quiet}, length, sample_rate), default_settings(sample_rate));
  }

  // Whether it gives just the two notes, and the second is there by `due` and in tune.
  bool is_followed(double due, int sample_rate = rate) const {
    const Events heard = events(due + 100, sample_rate);
    const long to = std::lround(second.note);
    return notes_of(heard) == Notes{std::lround(first.note), to} && sounds_from(due, to, heard, sample_rate) &&
           std::abs(100 * (to - second.note) + heard.back().bend_cents) <= 15;
  }
};

static bool brief_overlap_starts_just_the_new_note(Dice& dice) {
  const Change change(dice, 0, 100);
  return change.is_followed(change.first.muted_at + 80, draw_rate(dice));
}

static bool stiff_strings_are_followed(Dice& dice) {
  Change change(dice, 0, 100);
  for (Pluck* pluck : {&change.first, &change.second, &change.quiet}) pluck->stiffness = dice.between(0, 0.0005);
  return change.is_followed(change.first.muted_at + 80);
}

static bool gentle_mute_is_followed(Dice& dice) {
  Change change(dice, 0, 100);
  change.first.mute_time = dice.between(10, 60);
  return change.is_followed(time_when_left(change.second, change.first) + 80);
}

static bool string_that_is_left_sounds(Dice& dice) {
  Change change(dice, 100, 500);
  const double due = change.first.muted_at + 80;
  const bool is_first_left = dice.from(0, 1);
  if (is_first_left) std::swap(change.first.muted_at, change.second.muted_at);
  return sounds_from(due, std::lround((is_first_left ? change.first : change.second).note), change.events(due + 100));
}

// The quiet string may take over in the gap.
static bool pick_after_a_mute_is_heard(Dice& dice) {
  Change change(dice, -40, 0);
  change.first.mute_time = dice.between(10, 60);
  const double due = time_when_left(change.second, change.first) + 80;
  return sounds_from(due, std::lround(change.second.note), change.events(due + 100));
}

// A limit that isn't 0 is for mistakes that README.md owns up to, and is a little over today's count.
int main() {
  a_quiet_string_adds_no_note_to_a_change();
  check_rate("a brief overlap", 0, 1000, brief_overlap_starts_just_the_new_note);
  check_rate("stiff strings", 2, 1000, stiff_strings_are_followed);
  check_rate("a gentle mute", 0, 500, gentle_mute_is_followed);
  check_rate("a long overlap", 0, 500, string_that_is_left_sounds);
  check_rate("a pick after a mute", 0, 500, pick_after_a_mute_is_heard);
  return exit_code();
}
