// Plays sound that's under the gate beside sound that's over it. The loud one mustn't let the faint one in.
#include <cstdlib>

#include "hum.hpp"

// A string whose level at its pick is this many decibels over the gate.
static Pluck string_at(double decibels, double note, double picked_at) {
  Pluck pluck{note, picked_at};
  pluck.gain = gate * std::pow(10, decibels / 20) / pluck.level_at(picked_at);
  return pluck;
}

static void hum_does_not_take_over_a_note_that_is_picked_again() {
  for (double picked_at = 150; picked_at < 160; picked_at++) {
    Pluck first = string_at(28, 43, 0);
    first.muted_at = 110;
    const std::vector<float> sound = sound_of({first, string_at(28, 43, picked_at)}, 350);
    const Events events = follow_over(sound, hum_of(120, {1}, sound.size()), 0.7 * gate);
    CHECK(notes_of(events) == (Notes{43, 43}), "picked at %g", picked_at);
  }
}

// Three notes, of which each may be gone or still dying when the next is picked. Half repeat the one before.
static std::vector<Pluck> draw_phrase(Dice& dice, long note) {
  std::vector<Pluck> phrase;
  for (double time = 0; phrase.size() < 3; time = phrase.back().muted_at + dice.between(0, 80)) {
    phrase.push_back(string_at(dice.between(15, 35), note, time));
    phrase.back().muted_at = time + dice.between(80, 150);
    if (dice.from(0, 1)) note = std::max(note + dice.from(-3, 3), 40l);
  }
  return phrase;
}

static bool were_all_played(const Events& events, const std::vector<Pluck>& phrase) {
  return std::ranges::all_of(notes_of(events), [&](long note) { return std::ranges::count(phrase, note, &Pluck::note); });
}

static bool noise_adds_no_note_to_a_phrase(Dice& dice) {
  const std::vector<Pluck> phrase = draw_phrase(dice, dice.from(40, 55));
  const Events events = follow_in_noise(dice, phrase, phrase.back().muted_at + 100);
  return !events.empty() && were_all_played(events, phrase);
}

static bool faint_string_gets_no_note_in_a_phrase(Dice& dice) {
  const std::vector<Pluck> phrase = draw_phrase(dice, dice.from(45, 80));
  long faint = phrase[0].note + dice.from(-5, 5);
  while (std::ranges::count(phrase, faint, &Pluck::note)) faint++;

  std::vector<Pluck> strings = phrase;
  strings.push_back(string_at(dice.between(-12, -1), faint, 0));
  const Notes notes = notes_of(follow(sound_of(strings, phrase.back().muted_at + 100)));
  return !notes.empty() && std::ranges::count(notes, faint) == 0;
}

int main() {
  hum_does_not_take_over_a_note_that_is_picked_again();
  check_rate("a phrase over hum or hiss", 0, 1000, noise_adds_no_note_to_a_phrase);
  check_rate("a phrase over a faint string", 0, 1000, faint_string_gets_no_note_in_a_phrase);
  return failures == 0 ? EXIT_SUCCESS : EXIT_FAILURE;
}
