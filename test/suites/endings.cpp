// Lets the sound stay under the gate. That has to end the note within 250 ms, and only the player may start another.
#include "bends.hpp"
#include "events.hpp"
#include "hum.hpp"
#include "plucks.hpp"

static Events follow_over_hum(const std::vector<float>& sound) {
  return follow(with_noise(sound, hum_of(120, {1}, sound.size()), 0.0028));
}

static bool is_silence_between(double from, double to, const Event& end) {
  return end.cause == follower_Cause_silence && from <= ms(end.decided_at) && ms(end.decided_at) <= to;
}

static void a_muted_note_ends_over_hum() {
  Events events = follow_over_hum(sound_of({{47, 0, 500}}, 2000));
  CHECK(notes_of(events) == Notes{47} && is_silence_between(500, 900, events.back()), "one pick");

  events = follow_over_hum(sound_of({{47, 0, 500}, {47, 1000, 1500}}, 2000));
  CHECK(notes_of(events) == (Notes{47, 47}) && is_silence_between(500, 900, ends_of(events)[0]) &&
            last_starts_between(1000, 1080, events) && is_silence_between(1500, 1900, events.back()),
        "two picks");
}

static void a_soft_note_sustains_over_hum() {
  std::vector<float> sound = sound_of({{47, 0, INFINITY, 1, harmonics(0.008)}}, 2000);
  for (size_t i = 0; i < sound.size(); i++) sound[i] *= std::exp(ms(i) / 1000);
  const Events events = follow_over_hum(sound);
  CHECK(notes_of(events) == Notes{47} && events.back().cause == follower_Cause_flush, "no fade");
}

// Hum that's this many decibels under the gate. The notes from 42 to 48 can pass for 100 or 120 Hz.
static std::vector<float> with_drawn_hum(Dice& dice, const std::vector<float>& sound, double under) {
  const int hz = draw_mains(dice);
  const Noise hum = dice.from(0, 2) ? hum_of(hz, {2}, sound.size()) : hum_of(hz, {2, 4, 6}, sound.size());
  return with_noise(sound, hum, gain_under_gate(under, hum));
}

// The string is 14 dB under the gate 50 ms after its mute.
static bool muted_note_ends(Dice& dice) {
  Pluck pluck = string_at(30, dice.from(42, 48), 0);
  pluck.muted_at = dice.between(150, 400);
  const Events events = follow(with_drawn_hum(dice, sound_of({pluck}, 1000), dice.between(0.1, 6)));
  return starts_of(events).size() == 1 && ms(events.back().decided_at) <= pluck.muted_at + 300;
}

// With any settings, a note drops at some time to a steady level, which is `decibels` from the gate.
static Event last_event_at_level(Dice& dice, double decibels, double dropped_at, int sample_rate) {
  Settings settings = default_settings(sample_rate);
  settings.gate_db = dice.between(-70, -30);
  settings.lowest_note = dice.from(30, 64);
  const Pluck pluck = string_at(settings.gate_db + 50, dice.from(settings.lowest_note, 84), 0);
  std::vector<float> sound = sound_of({pluck}, dropped_at + 600, sample_rate);
  for (size_t i = 0; i < sound.size(); i++) {
    const double now = ms(i, sample_rate), left = 1 - ramp(now, dropped_at - 50, 50);
    sound[i] *= std::exp(now / 1000) * gain_of(decibels + left * (12 - decibels));
  }
  const Events events = follow(sound, settings);
  return starts_of(events).size() == 1 ? events.back() : Event{};
}

static bool clear_note_ends_under_the_gate(Dice& dice) {
  const int sample_rate = draw_rate(dice);
  const double dropped_at = dice.between(150, 300);
  const Event end = last_event_at_level(dice, dice.between(-2.5, -0.05), dropped_at, sample_rate);
  const double took = ms(end.decided_at, sample_rate) - dropped_at;
  return end.cause == follower_Cause_silence && 200 <= took && took <= 250 && ms(end.delay, sample_rate) >= 240;
}

static bool note_lasts_just_over_the_gate(Dice& dice) {
  return last_event_at_level(dice, 2, 200, draw_rate(dice)).cause == follower_Cause_flush;
}

// Such a note can start, and then be ended for being under the gate.
static bool note_at_the_gate_starts_once(Dice& dice) {
  const double decibels = dice.between(0, 2);
  std::vector<float> sound = sound_of({string_at(decibels, dice.from(40, 84), 0)}, 800);
  for (size_t i = 0; i < sound.size(); i++) sound[i] *= std::exp(ms(i) / 1000);
  return starts_of(follow(sound)).size() <= 1;
}

// A string that fades three times as slowly as the others, and whose beats are up to `deepest`.
static bool slow_beats_start_nothing(Dice& dice, double deepest) {
  const double decibels = dice.between(8, 14);
  Pluck pluck = string_at(decibels, dice.from(40, 80), 0);
  pluck.beat_depth = dice.between(0.3, deepest);
  pluck.beat_hz = dice.between(0.3, 1.5);
  pluck.beats_in_step = dice.from(0, 1);
  std::vector<float> sound = sound_of({pluck}, 3500);
  for (size_t i = 0; i < sound.size(); i++) sound[i] *= std::exp(0.7 * ms(i) / 1000);
  return notes_of(follow(sound)) == Notes{long(pluck.note)};
}

// The string and the hum beat with each other too. A note that ends in some other way isn't judged here.
static bool string_stays_ended_over_hum(Dice& dice) {
  const double decibels = dice.between(8, 14);
  Pluck pluck = string_at(decibels, dice.from(40, 52), 0);
  pluck.dulling = dice.from(0, 1);
  pluck.beat_depth = dice.between(0, 0.698);
  pluck.beat_hz = dice.between(0.3, 3);
  const Events ends = ends_of(follow(with_drawn_hum(dice, sound_of({pluck}, 2500), dice.between(1, 12))));
  const auto cut = std::ranges::find_if(ends, [](const Event& end) { return ms(end.delay) >= 240; });
  return ends.end() - cut <= 1;
}

// The first string is muted over hum, or else fades. The pick comes just before its note ends, or up to 1 s after.
static bool same_note_is_picked_again(Dice& dice, bool is_muted) {
  Pluck first = string_at(is_muted ? 20 : 6, is_muted ? dice.from(42, 48) : dice.from(40, 80), 0);
  if (is_muted) first.muted_at = 250;
  const double picked_at = (is_muted ? 480 : 780) + dice.between(0, dice.from(0, 1) ? 60 : 1000);
  std::vector<float> sound = sound_of({first, string_at(dice.between(8, 30), first.note, picked_at)}, picked_at + 100);
  if (is_muted) sound = with_drawn_hum(dice, sound, dice.between(1, 6));
  const Events events = follow(sound);
  return notes_of(events) == Notes(2, first.note) && last_starts_between(picked_at, picked_at + 80, events);
}

int main() {
  a_muted_note_ends_over_hum();
  a_soft_note_sustains_over_hum();
  check_rate("a mute over hum", 0, 400, muted_note_ends);
  check_rate("a clear note under the gate", 0, 400, clear_note_ends_under_the_gate);
  check_rate("a note 2 dB over the gate", 0, 400, note_lasts_just_over_the_gate);
  check_rate("a note at the gate", 0, 200, note_at_the_gate_starts_once);
  check_rate("slow beats", 0, 150, [](Dice& dice) { return slow_beats_start_nothing(dice, 0.45); });
  check_rate("slow, deep beats", 0, 300, [](Dice& dice) { return slow_beats_start_nothing(dice, 0.698); });
  check_rate("a string that rings on over hum", 0, 400, string_stays_ended_over_hum);
  check_rate("a pick after a mute", 0, 300, [](Dice& dice) { return same_note_is_picked_again(dice, true); });
  check_rate("a pick after a fade", 0, 300, [](Dice& dice) { return same_note_is_picked_again(dice, false); });
  return exit_code();
}
