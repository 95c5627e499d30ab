// Plays faint sounds beside a loud whine or hiss that lies above 4 kHz. That mustn't let them through the gate.
#include "events.hpp"
#include "hum.hpp"
#include "plucks.hpp"

static void add_whine(std::vector<float>& sound, double hz, double amplitude, double from, double to, double phase = 0,
                      int sample_rate = rate) {
  const auto turn = std::polar(1.0, 2 * std::numbers::pi * hz / sample_rate);
  auto wave = std::polar(amplitude, phase);
  for (size_t i = from * sample_rate / 1000; i < sound.size() && ms(i, sample_rate) < to; i++, wave *= turn) {
    sound[i] += wave.imag();
  }
}

static Events follow_over_hum_and_whine(const std::vector<Pluck>& plucks, double whine) {
  std::vector<float> sound = sound_of(plucks, 2000);
  sound = with_noise(sound, hum_of(120, {1}, sound.size()), 0.0022);
  add_whine(sound, 8000, whine, 300, 800);
  return follow(sound);
}

static void hum_gets_no_note_beside_a_whine() {
  for (double whine : {0.01, 0.1}) CHECK(follow_over_hum_and_whine({}, whine).empty(), "a whine of %g", whine);

  const Events events = follow_over_hum_and_whine({{57, 400, 700, 1, harmonics(0.02)}}, 0.01);
  CHECK(notes_of(events) == Notes{57} && last_starts_between(400, 480, events), "a soft note");
}

// Adds one sine, or so many that they're a hiss, at a level that's this many decibels over the default gate.
static void add_treble(Dice& dice, std::vector<float>& sound, double decibels, double from, double to, int sample_rate) {
  const long count = dice.from(0, 2) ? 1 : 40;
  const double highest = dice.from(0, 1) ? 5000 : std::min(sample_rate / 2.0, 20000.0);
  for (long i = 0; i < count; i++) {
    const double hz = dice.between(4000, highest), phase = dice.between(0, 2 * std::numbers::pi);
    add_whine(sound, hz, gate * gain_of(decibels) * std::sqrt(2.0 / count), from, to, phase, sample_rate);
  }
}

// The faint sound is hum, a string of either timbre, or nothing at all.
static bool faint_sound_gets_no_note(Dice& dice) {
  Settings settings = default_settings(draw_rate(dice));
  if (dice.from(0, 1)) settings.lowest_note = dice.from(30, 64);

  const double decibels = dice.from(0, 1) ? -3 : dice.between(-20, -3);
  Pluck string{dice.between(38, 96), dice.between(0, 150)};
  if (dice.from(0, 2) == 0) string.amplitudes.fill(0.1);
  string.gain = gate * gain_of(decibels) / string.level_at(string.picked_at);
  const long kind = dice.from(0, 5);
  std::vector<float> sound = sound_of(std::vector<Pluck>(kind > 1, string), 300, settings.sample_rate);
  if (kind == 1) {
    const int hz = std::array{50, 60, 100, 120, 150, 180}[dice.from(0, 5)];
    const Noise hum = hum_of(hz, {1}, sound.size(), settings.sample_rate);
    sound = with_noise(sound, hum, gate * gain_of(decibels) * std::sqrt(2));
  }

  const double from = dice.between(0, 100), to = from + dice.between(30, 200);
  add_treble(dice, sound, dice.from(0, 3) ? dice.between(0, 30) : 30, from, to, settings.sample_rate);
  return follow(sound, settings).empty();
}

// It takes two cycles to read, or one and 7 ms, and then 6 ms to settle.
static bool soft_note_starts_promptly(Dice& dice, bool has_treble) {
  const double decibels = dice.from(0, 1) ? 4 : dice.between(4, 20);
  const long note = dice.from(38, 96);
  const Pluck pluck = string_at(decibels, note, dice.between(50, 100));
  std::vector<float> sound = sound_of({pluck}, 200);
  if (has_treble) add_treble(dice, sound, dice.between(-6, decibels - 4), 0, 200, rate);

  const double cycle = cycle_of(note);
  const double took = has_treble ? 80 : std::max(2 * cycle, cycle + 7) + 10;
  const Events events = follow(sound);
  return notes_of(events) == Notes{note} && last_starts_between(pluck.picked_at, pluck.picked_at + took, events);
}

int main() {
  hum_gets_no_note_beside_a_whine();
  check_rate("a faint sound beside treble", 0, 3000, faint_sound_gets_no_note);
  check_rate("a soft note", 0, 1000, [](Dice& dice) { return soft_note_starts_promptly(dice, false); });

  // Treble can spoil a soft note's pitch, which README.md owns up to. The gate mustn't make that commoner.
  check_rate("a soft note beside treble", 5, 1000, [](Dice& dice) { return soft_note_starts_promptly(dice, true); });
  return exit_code();
}
