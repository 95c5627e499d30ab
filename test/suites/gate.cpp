// Plays sound that's under the gate beside sound that's over it. The loud one mustn't let the faint one in.
#include "events.hpp"
#include "hum.hpp"
#include "plucks.hpp"

static Pluck draw_faint_string(Dice& dice) {
  const double decibels = dice.between(-12, -1);
  return string_at(decibels, dice.from(40, 88), 0);
}

static void hum_does_not_take_over_a_note_that_is_picked_again() {
  for (double picked_at = 150; picked_at < 160; picked_at++) {
    Pluck first = string_at(28, 43, 0);
    first.muted_at = 110;
    const std::vector<float> sound = sound_of({first, string_at(28, 43, picked_at)}, 350);
    const Events events = follow(with_noise(sound, hum_of(120, {1}, sound.size()), 0.7 * gate));
    CHECK(notes_of(events) == (Notes{43, 43}), "picked at %g", picked_at);
  }
}

// Three notes, of which each may be gone or still dying when the next is picked. Half repeat the one before.
static std::vector<Pluck> draw_phrase(Dice& dice, long note) {
  std::vector<Pluck> phrase;
  for (double time = 0; phrase.size() < 3; time = phrase.back().muted_at + dice.between(0, 80)) {
    phrase.push_back(string_at(dice.between(15, 35), note, time));
    phrase.back().muted_at = time + dice.between(80, 150);
    if (dice.from(0, 1)) note = std::max(note + dice.from(-3, 3), 40l);
  }
  return phrase;
}

static bool were_all_played(const Events& events, const std::vector<Pluck>& phrase) {
  return std::ranges::all_of(notes_of(events), [&](long note) { return std::ranges::count(phrase, note, &Pluck::note); });
}

static bool noise_adds_no_note_to_a_phrase(Dice& dice) {
  const std::vector<Pluck> phrase = draw_phrase(dice, dice.from(40, 55));
  const Events events = follow_in_noise(dice, phrase, phrase.back().muted_at + 100);
  return !events.empty() && were_all_played(events, phrase);
}

static bool faint_string_gets_no_note_in_a_phrase(Dice& dice) {
  const std::vector<Pluck> phrase = draw_phrase(dice, dice.from(45, 80));
  long faint = phrase[0].note + dice.from(-5, 5);
  while (std::ranges::count(phrase, faint, &Pluck::note)) faint++;

  std::vector<Pluck> strings = phrase;
  strings.push_back(string_at(dice.between(-12, -1), faint, 0));
  const Notes notes = notes_of(follow(sound_of(strings, phrase.back().muted_at + 100)));
  return !notes.empty() && std::ranges::count(notes, faint) == 0;
}

// The lower the lowest note is, the longer the level remembers a loud sound.
static Settings draw_settings(Dice& dice) {
  Settings settings = default_settings(rate);
  settings.lowest_note = dice.from(30, 40);
  return settings;
}

static bool click_starts_no_faint_string(Dice& dice) {
  std::vector<float> sound = sound_of({draw_faint_string(dice)}, 200);
  const double amplitude = gate * gain_of(dice.between(6, 45));
  const long from = dice.from(rate / 20, rate / 10), to = from + dice.from(1, rate / 500);
  for (long i = from; i < to; i++) sound[i] += dice.between(-amplitude, amplitude);
  return follow(sound, draw_settings(dice)).empty();
}

static bool offset_starts_no_faint_string(Dice& dice) {
  std::vector<float> sound = sound_of({draw_faint_string(dice)}, 200);
  const double offset = gate * dice.between(1, 10);
  for (size_t i = dice.from(0, 1) ? 0 : dice.from(1, rate / 10); i < sound.size(); i++) sound[i] += offset;
  return follow(sound, draw_settings(dice)).empty();
}

static bool dead_stop_starts_no_faint_string(Dice& dice) {
  const double decibels = dice.between(20, 35);
  const Pluck loud = string_at(decibels, dice.from(40, 88), 0);
  const std::vector<float> stopped = sound_of({loud}, dice.between(100, 150));
  std::vector<float> sound = sound_of({draw_faint_string(dice)}, 250);
  for (size_t i = 0; i < stopped.size(); i++) sound[i] += stopped[i];
  return notes_of(follow(sound, draw_settings(dice))) == Notes{std::lround(loud.note)};
}

int main() {
  hum_does_not_take_over_a_note_that_is_picked_again();
  check_rate("a phrase over hum or hiss", 0, 1000, noise_adds_no_note_to_a_phrase);
  check_rate("a phrase over a faint string", 0, 1000, faint_string_gets_no_note_in_a_phrase);
  check_rate("a click", 0, 1000, click_starts_no_faint_string);
  check_rate("a DC offset", 0, 1000, offset_starts_no_faint_string);
  check_rate("a note that's stopped dead", 0, 1000, dead_stop_starts_no_faint_string);
  return exit_code();
}
