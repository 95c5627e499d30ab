// Checks how controller 11 follows the sound's level.
#include "hum.hpp"
#include "synth.hpp"

// A gain or a level at each time.
using Envelope = std::function<double(double)>;

static double gain_of(double decibels) { return std::pow(10, decibels / 20); }

static Performance perform_loudly(std::span<const float> sound, Settings settings = default_settings(rate)) {
  MidiSettings midi = default_midi_settings();
  midi.loudness = true;
  return perform(sound, midi, settings);
}

static int expression_at(double time, const Performance& played) {
  int value = 0;
  for (const Message& message : played.messages) {
    if (ms(message.time, played.settings.sample_rate) > time) break;
    if (is_expression(message)) value = message.bytes.data[2];
  }
  return value;
}

// Whether controller 11 is sent at no time in a stretch.
static bool is_still(double from, double to, const Performance& played) {
  return std::ranges::none_of(played.messages, [&](const Message& message) {
    const double time = ms(message.time, played.settings.sample_rate);
    return is_expression(message) && from < time && time < to;
  });
}

// The strings with their fade undone, through a volume pedal.
static std::vector<float> sustained(const std::vector<Pluck>& plucks, const Envelope& gain, double length,
                                    int sample_rate = rate) {
  std::vector<float> sound = sound_of(plucks, length, sample_rate);
  for (size_t i = 0; i < sound.size(); i++) sound[i] *= std::exp(double(i) / sample_rate) * gain(ms(i, sample_rate));
  return sound;
}

// Whether the value is within 2 dB of some level of the last 60 ms, all the while that a note sounds. But a
// note begins at its strength, and one that a pick is about to replace needn't rise.
static bool follows(const Envelope& level, const Performance& played) {
  const double gate_db = played.settings.gate_db, steps_per_db = 126 / (20 * std::log10(std::sqrt(0.5)) - gate_db);
  auto scaled = [&](double decibels) { return std::clamp(1 + (decibels - gate_db) * steps_per_db, 1.0, 127.0); };
  auto time_of = [&](const Event& event) { return ms(event.decided_at, played.settings.sample_rate); };

  double started_at = 0;
  for (const Event& event : played.events) {
    if (event.kind == follower_Kind_start) started_at = time_of(event);
    if (event.kind != follower_Kind_end) continue;
    std::vector<double> levels;
    for (double time = started_at + 40 - 60; time < time_of(event); time++) {
      levels.push_back(time < 0 ? 0 : level(time));
      if (levels.size() <= 60) continue;
      const auto [low, high] = std::ranges::minmax(std::span(levels).last(61));
      const int value = expression_at(time, played);
      const bool is_picked = event.cause == follower_Cause_pick && time > time_of(event) - 30;
      if (value < scaled(20 * std::log10(low) - 2) && !is_picked) return false;
      if (value > scaled(20 * std::log10(high) + 2)) return false;
    }
  }
  return !played.events.empty();
}

static void a_fading_note() {
  const Performance played = perform_loudly(sound_of({{57, 0}}, 2000));
  CHECK(played.hex_at(played.events[0].decided_at).ends_with("B0 0B 5E, 90 39 64"), "the start");
  for (auto [time, value] : {std::pair{500, 83}, {1000, 71}, {1500, 60}}) {
    CHECK(std::abs(expression_at(time, played) - value) <= 7, "%d at %d ms", expression_at(time, played), time);
  }
  CHECK(played.hex_at(2 * rate) == "80 39 40, B0 78 00, E0 00 40, B0 0B 7F", "the flush");
}

static void a_pedal_swell() {
  const auto pedal = [](double time) { return std::pow(ramp(time, 0, 1000), 2); };
  const Performance played = perform_loudly(sustained({{40, 0}}, pedal, 2000));
  CHECK(hex_of(played.with_command(0x90)) == "90 28 64", "the note");

  const int midway = expression_at(500, played), top = expression_at(1150, played);
  CHECK(50 <= midway && midway <= 68, "%d", midway);
  CHECK(89 <= top && top <= 99 && is_still(1150, 2000, played), "%d", top);
}

// It creeps up to full scale, and sinks just under the gate before that can end the note.
static void the_ends_of_the_scale_are_exact() {
  const Pluck pluck{57, 0};
  for (double from = 0.5; from < 6; from += 0.5) {
    const auto to_full = [&](double time) { return std::sqrt(0.5) * gain_of(from * (ramp(time, 200, 1500) - 1)); };
    const auto to_gate = [&](double time) { return gate * gain_of(std::lerp(from + 2, -0.3, ramp(time, 1500, 200))); };
    for (auto [level, value] : {std::pair{Envelope(to_full), 127}, {to_gate, 1}}) {
      const auto gain = [&](double time) { return level(time) / pluck.level_at(0); };
      const int reached = expression_at(1760, perform_loudly(sustained({pluck}, gain, 1800)));
      CHECK(reached == value, "%d from %g dB away", reached, from);
    }
  }
}

static Settings draw_settings(Dice& dice) {
  Settings settings = default_settings(std::array{22050, 44100, 48000, 96000}[dice.from(0, 3)]);
  settings.lowest_note = std::array{30, 38, 38, 64}[dice.from(0, 3)];
  settings.gate_db = std::array{-120, -70, -50, -50}[dice.from(0, 3)];
  return settings;
}

// Half are within a few frets of the lowest note. It's a sine, a string's wave, or a spikier one.
static Pluck draw_tone(Dice& dice, const Settings& settings) {
  const long note = dice.from(settings.lowest_note, dice.from(0, 1) ? settings.lowest_note + 4 : 88);
  Pluck pluck{note + dice.between(-0.4, 0.4), 0};
  const long shape = dice.from(0, 3);
  if (shape == 0) pluck.amplitudes = {0.2};
  if (shape == 1) pluck.amplitudes.fill(0.1);
  return pluck;
}

// The pedal moves by up to 30 dB, at once or over as much as a second. Any DC is there before the note.
static bool a_pedal_is_followed_and_then_rests(Dice& dice) {
  const Settings settings = draw_settings(dice);
  Pluck pluck = draw_tone(dice, settings);
  pluck.picked_at = 100;
  const double from = dice.between(-25, 5), to = dice.between(-25, 5), moves_at = dice.between(400, 420);
  const double length = std::pow(10, dice.between(0, 3)), end = moves_at + length + 600;
  const bool is_linear = dice.from(0, 1);
  const auto gain = [&](double time) {
    const double moved = ramp(time, moves_at, length);
    return is_linear ? std::lerp(gain_of(from), gain_of(to), moved) : gain_of(std::lerp(from, to, moved));
  };

  std::vector<float> sound = sustained({pluck}, gain, end, settings.sample_rate);
  const double offset = dice.from(0, 3) ? 0 : 0.1;
  for (float& sample : sound) sample += offset;

  const Performance played = perform_loudly(sound, settings);
  return follows([&](double time) { return time < 100 ? 0 : pluck.level_at(0) * gain(time); }, played) &&
         is_still(250, moves_at, played) && is_still(moves_at + length + 150, end - 1, played);
}

static bool a_swell_from_silence_is_followed_and_then_rests(Dice& dice) {
  const Settings settings = draw_settings(dice);
  const Pluck pluck = draw_tone(dice, settings);
  const double length = dice.between(100, 1200), power = dice.between(1, 3);
  const auto gain = [&](double time) { return std::pow(ramp(time, 0, length), power); };
  const Performance played = perform_loudly(sustained({pluck}, gain, length + 500, settings.sample_rate), settings);
  return follows([&](double time) { return pluck.level_at(0) * gain(time); }, played) &&
         is_still(length + 150, length + 499, played);
}

static bool a_tremolo_is_followed(Dice& dice) {
  const Settings settings = draw_settings(dice);
  const Pluck pluck = draw_tone(dice, settings);
  const auto swing = vibrato_of(dice.between(1, 8), 200, dice.between(1, 8));
  const auto gain = [&](double time) { return gain_of(swing(time)); };
  const Performance played = perform_loudly(sustained({pluck}, gain, 1200, settings.sample_rate), settings);
  return follows([&](double time) { return pluck.level_at(0) * gain(time); }, played);
}

// It may be stiff, beat and bend, and it's muted in the end.
static bool a_string_is_followed(Dice& dice) {
  const Settings settings = draw_settings(dice);
  Pluck pluck = draw_tone(dice, settings);
  pluck.muted_at = dice.between(300, 1200);
  pluck.dulling = dice.from(0, 1);
  pluck.stiffness = dice.between(0, 1e-4);
  if (dice.from(0, 1)) pluck.beat_depth = dice.between(0, 0.7), pluck.beat_hz = dice.between(0.5, 3);
  if (dice.from(0, 1)) pluck.bend = bend_of(dice.between(-200, 200), 200, 200, 100);

  const auto level = [&](double time) {
    return pluck.level_at(time) * std::exp(-std::max(time - pluck.muted_at, 0.0) / 10);
  };
  return follows(level, perform_loudly(sound_of({pluck}, 1400, settings.sample_rate), settings));
}

static bool a_steady_tone_rests_over_hum_and_hiss(Dice& dice) {
  Pluck pluck = draw_tone(dice, default_settings(rate));
  pluck.gain = gain_of(dice.between(-18, 5));
  std::vector<float> sound = sustained({pluck}, [](double) { return 1.0; }, 1500);
  const std::vector<double> hum = hum_of(dice.from(0, 1) ? 60 : 50, {1, 2, 3}, sound.size());
  for (size_t i = 0; i < sound.size(); i++) sound[i] += gate * (0.5 * hum[i] + dice.between(-0.4, 0.4));
  return is_still(150, 1500, perform_loudly(sound));
}

// Whether controller 11 stays within 3 of where it stood at a pick, until a note starts, if one does.
static bool has_no_flare(double picked_at, const Performance& played) {
  const int before = expression_at(picked_at, played);
  for (const Event& start : starts_of(played.events)) {
    const double started_at = ms(start.decided_at, played.settings.sample_rate);
    if (started_at <= picked_at) continue;
    for (double time = picked_at; time < started_at - 0.5; time++) {
      if (expression_at(time, played) > before + 3) return false;
    }
    break;
  }
  return true;
}

static void a_hard_pick_after_a_soft_note() {
  const Performance played = perform_loudly(sound_of({{57, 0, 400, 0.1}, {64, 400, INFINITY, 1.5}}, 2000));
  CHECK(notes_of(played.events) == (Notes{57, 64}) && has_no_flare(400, played), "57 and then 64");
}

// The old string is muted within `overlap` of the pick, and the new one is up to 30 dB louder.
static auto a_change_of_string_has_no_flare(double overlap) {
  return [=](Dice& dice) {
    const Settings settings = draw_settings(dice);
    Pluck first = draw_tone(dice, settings), second = draw_tone(dice, settings);
    first.amplitudes = second.amplitudes = harmonics(0.2);
    first.gain = gain_of(dice.between(-22, -5));
    second.gain = first.gain * gain_of(dice.between(-6, 27));
    second.picked_at = dice.between(120, 400);
    first.muted_at = second.picked_at + dice.between(0, overlap);
    const std::vector<float> sound = sound_of({first, second}, first.muted_at + 150, settings.sample_rate);
    return has_no_flare(second.picked_at, perform_loudly(sound, settings));
  };
}

// It's the same note a third of the time.
static bool a_harder_pick_of_one_string_has_no_flare(Dice& dice) {
  const Settings settings = draw_settings(dice);
  StringModel string(settings.sample_rate, dice.random());
  string.pickup_position = dice.between(0.05, 0.25);
  const double note = draw_tone(dice, settings).note;
  string.pick(note, dice.between(0.03, 0.3));
  string.ring(dice.between(120, 600));

  const double touched_at = ms(string.sound.size(), settings.sample_rate);
  string.pick(dice.from(0, 2) ? draw_tone(dice, settings).note : note, dice.between(0.3, 0.6), dice.between(0, 25));
  string.ring(150);
  return has_no_flare(touched_at, perform_loudly(string.sound, settings));
}

// The second string comes in too slowly to be a pick, and the level is that of both.
static bool a_second_strings_swell_is_followed(Dice& dice) {
  const Pluck first{double(dice.from(40, 76)), 0, INFINITY, 0.2};
  Pluck second{first.note + std::array{5, 7, 9, 10, 11}[dice.from(0, 4)], 200, INFINITY, dice.between(0.1, 0.8)};
  second.swell = dice.between(300, 1000);
  const std::vector<float> sound = sustained({first, second}, [](double) { return 1.0; }, 1400);

  // Their harmonics beat, so this measures the 40 ms around each time.
  std::vector<double> energy{0};
  for (float sample : sound) energy.push_back(energy.back() + sample * sample);
  const auto level = [&](double time) {
    const long size = 40 * rate / 1000, from = std::clamp<long>((time - 20) * rate / 1000, 0, sound.size() - size);
    return std::sqrt((energy[from + size] - energy[from]) / size);
  };
  return follows(level, perform_loudly(sound));
}

// The few that are allowed to be wrong are README.md's limits: a steep rise that hides a low note's pitch,
// and a soft neighbor that beats with the note before it's noticed.
static void check_following() {
  a_fading_note();
  a_pedal_swell();
  the_ends_of_the_scale_are_exact();
  check_rate("Pedals", 2, 1000, a_pedal_is_followed_and_then_rests);
  check_rate("Swells", 0, 500, a_swell_from_silence_is_followed_and_then_rests);
  check_rate("Tremolos", 0, 300, a_tremolo_is_followed);
  check_rate("Strings", 0, 300, a_string_is_followed);
  check_rate("Second strings", 2, 300, a_second_strings_swell_is_followed);
  check_rate("Steady tones in noise", 0, 300, a_steady_tone_rests_over_hum_and_hiss);
}

static void check_flares() {
  a_hard_pick_after_a_soft_note();
  check_rate("Mutes at the pick", 0, 1000, a_change_of_string_has_no_flare(0));
  check_rate("Late mutes", 0, 1000, a_change_of_string_has_no_flare(100));
  check_rate("Long overlaps", 2, 1000, a_change_of_string_has_no_flare(400));
  check_rate("Picks of one string", 0, 1000, a_harder_pick_of_one_string_has_no_flare);
}

// Each half has its own script, since together they can take over a minute.
int main(int argc, char** argv) {
  argc > 1 && argv[1] == std::string("flares") ? check_flares() : check_following();
  return failures == 0 ? EXIT_SUCCESS : EXIT_FAILURE;
}
