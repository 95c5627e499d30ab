// Checks how controller 11 follows the sound's level.
#include "bends.hpp"
#include "events.hpp"
#include "expression.hpp"
#include "hum.hpp"
#include "plucks.hpp"
#include "synth.hpp"

// A gain or a level at each time.
using Envelope = std::function<double(double)>;

// Whether controller 11 is sent at no time in a stretch.
static bool is_still(double from, double to, const Performance& played) {
  return std::ranges::none_of(played.messages, [&](const Message& message) {
    const double time = ms(message.time, played.settings.sample_rate);
    return is_expression(message) && from < time && time < to;
  });
}

// The strings with their fade undone, through a volume pedal.
static std::vector<float> sustained(const std::vector<Pluck>& plucks, const Envelope& gain, double length,
                                    int sample_rate = rate) {
  std::vector<float> sound = sound_of(plucks, length, sample_rate);
  for (size_t i = 0; i < sound.size(); i++) sound[i] *= std::exp(double(i) / sample_rate) * gain(ms(i, sample_rate));
  return sound;
}

// Whether the value is within 2 dB of some level of the last 60 ms, all the while that a note sounds. But a
// note begins at its strength, and one that a pick is about to replace needn't rise.
static bool follows(const Envelope& level, const Performance& played) {
  const double gate_db = played.settings.gate_db, steps_per_db = 126 / (decibels_of(std::sqrt(0.5)) - gate_db);
  auto scaled = [&](double decibels) { return std::clamp(1 + (decibels - gate_db) * steps_per_db, 1.0, 127.0); };
  auto time_of = [&](const Event& event) { return ms(event.decided_at, played.settings.sample_rate); };

  double started_at = 0;
  for (const Event& event : played.events) {
    if (event.kind == follower_Kind_start) started_at = time_of(event);
    if (event.kind != follower_Kind_end) continue;
    std::vector<double> levels;
    for (double time = started_at + 40 - 60; time < time_of(event); time++) {
      levels.push_back(time < 0 ? 0 : level(time));
      if (levels.size() <= 60) continue;
      const auto [low, high] = std::ranges::minmax(std::span(levels).last(61));
      const int value = expression_at(time, played);
      const bool is_picked = event.cause == follower_Cause_pick && time > time_of(event) - 30;
      if (value < scaled(decibels_of(low) - 2) && !is_picked) return false;
      if (value > scaled(decibels_of(high) + 2)) return false;
    }
  }
  return !played.events.empty();
}

static void a_fading_note() {
  const Performance played = perform_loudly(sound_of({{57, 0}}, 2000));
  CHECK(played.hex_at(played.events[0].decided_at).ends_with("B0 0B 5E, 90 39 64"), "the start");
  for (auto [time, value] : {std::pair{500, 83}, {1000, 71}, {1500, 60}}) {
    CHECK(std::abs(expression_at(time, played) - value) <= 7, "%d at %d ms", expression_at(time, played), time);
  }
  CHECK(played.hex_at(2 * rate) == "80 39 40, B0 78 00, E0 00 40, B0 0B 7F", "the flush");
}

static void a_pedal_swell() {
  const auto pedal = [](double time) { return std::pow(ramp(time, 0, 1000), 2); };
  const Performance played = perform_loudly(sustained({{40, 0}}, pedal, 2000));
  CHECK(hex_of(played.with_command(0x90)) == "90 28 64", "the note");

  const int midway = expression_at(500, played), top = expression_at(1150, played);
  CHECK(50 <= midway && midway <= 68, "%d", midway);
  CHECK(89 <= top && top <= 99 && is_still(1150, 2000, played), "%d", top);
}

// It creeps up to full scale, and sinks just under the gate before that can end the note.
static void the_ends_of_the_scale_are_exact() {
  const Pluck pluck{57, 0};
  for (double from = 0.5; from < 6; from += 0.5) {
    const auto to_full = [&](double time) { return std::sqrt(0.5) * gain_of(from * (ramp(time, 200, 1500) - 1)); };
    const auto to_gate = [&](double time) { return gate * gain_of(std::lerp(from + 2, -0.3, ramp(time, 1500, 200))); };
    for (auto [level, value] : {std::pair{Envelope(to_full), 127}, {to_gate, 1}}) {
      const auto gain = [&](double time) { return level(time) / pluck.level_at(0); };
      const int reached = expression_at(1760, perform_loudly(sustained({pluck}, gain, 1800)));
      CHECK(reached == value, "%d from %g dB away", reached, from);
    }
  }
}

// The pedal moves by up to 30 dB, at once or over as much as a second. Any DC is there before the note.
static bool a_pedal_is_followed_and_then_rests(Dice& dice) {
  const Settings settings = draw_settings(dice);
  Pluck pluck = draw_tone(dice, settings);
  pluck.picked_at = 100;
  const double from = dice.between(-25, 5), to = dice.between(-25, 5), moves_at = dice.between(400, 420);
  const double length = std::pow(10, dice.between(0, 3)), end = moves_at + length + 600;
  const bool is_linear = dice.from(0, 1);
  const auto gain = [&](double time) {
    const double moved = ramp(time, moves_at, length);
    return is_linear ? std::lerp(gain_of(from), gain_of(to), moved) : gain_of(std::lerp(from, to, moved));
  };

  std::vector<float> sound = sustained({pluck}, gain, end, settings.sample_rate);
  const double offset = dice.from(0, 3) ? 0 : 0.1;
  for (float& sample : sound) sample += offset;

  const Performance played = perform_loudly(sound, settings);
  return follows([&](double time) { return time < 100 ? 0 : pluck.level_at(0) * gain(time); }, played) &&
         is_still(250, moves_at, played) && is_still(moves_at + length + 150, end - 1, played);
}

static bool a_swell_from_silence_is_followed_and_then_rests(Dice& dice) {
  const Settings settings = draw_settings(dice);
  const Pluck pluck = draw_tone(dice, settings);
  const double length = dice.between(100, 1200), power = dice.between(1, 3);
  const auto gain = [&](double time) { return std::pow(ramp(time, 0, length), power); };
  const Performance played = perform_loudly(sustained({pluck}, gain, length + 500, settings.sample_rate), settings);
  return follows([&](double time) { return pluck.level_at(0) * gain(time); }, played) &&
         is_still(length + 150, length + 499, played);
}

static bool a_tremolo_is_followed(Dice& dice) {
  const Settings settings = draw_settings(dice);
  const Pluck pluck = draw_tone(dice, settings);
  const auto swing = vibrato_of(dice.between(1, 8), 200, dice.between(1, 8));
  const auto gain = [&](double time) { return gain_of(swing(time)); };
  const Performance played = perform_loudly(sustained({pluck}, gain, 1200, settings.sample_rate), settings);
  return follows([&](double time) { return pluck.level_at(0) * gain(time); }, played);
}

// It may be stiff, beat and bend, and it's muted in the end.
static bool a_string_is_followed(Dice& dice) {
  const Settings settings = draw_settings(dice);
  Pluck pluck = draw_tone(dice, settings);
  pluck.muted_at = dice.between(300, 1200);
  pluck.dulling = dice.from(0, 1);
  pluck.stiffness = dice.between(0, 1e-4);
  if (dice.from(0, 1)) pluck.beat_depth = dice.between(0, 0.7), pluck.beat_hz = dice.between(0.5, 3);
  if (dice.from(0, 1)) pluck.bend = bend_of(dice.between(-200, 200), 200, 200, 100);

  const auto level = [&](double time) {
    return pluck.level_at(time) * std::exp(-std::max(time - pluck.muted_at, 0.0) / 10);
  };
  return follows(level, perform_loudly(sound_of({pluck}, 1400, settings.sample_rate), settings));
}

static bool a_steady_tone_rests_over_hum_and_hiss(Dice& dice) {
  Pluck pluck = draw_tone(dice, default_settings(rate));
  pluck.gain = gain_of(dice.between(-18, 5));
  const std::vector<float> sound = sustained({pluck}, [](double) { return 1.0; }, 1500);
  Noise noise = hum_of(draw_mains(dice), {1, 2, 3}, sound.size());
  for (double& sample : noise) sample = 0.5 * sample + dice.between(-0.4, 0.4);
  return is_still(150, 1500, perform_loudly(with_noise(sound, noise, gate)));
}

// The second string comes in too slowly to be a pick, and the level is that of both.
static bool a_second_strings_swell_is_followed(Dice& dice) {
  const Pluck first{double(dice.from(40, 76)), 0, INFINITY, 0.2};
  Pluck second{first.note + std::array{5, 7, 9, 10, 11}[dice.from(0, 4)], 200, INFINITY, dice.between(0.1, 0.8)};
  second.swell = dice.between(300, 1000);
  const std::vector<float> sound = sustained({first, second}, [](double) { return 1.0; }, 1400);

  // Their harmonics beat, so this measures the 40 ms around each time.
  std::vector<double> energy{0};
  for (float sample : sound) energy.push_back(energy.back() + sample * sample);
  const auto level = [&](double time) {
    const long size = 40 * rate / 1000, from = std::clamp<long>((time - 20) * rate / 1000, 0, sound.size() - size);
    return std::sqrt((energy[from + size] - energy[from]) / size);
  };
  return follows(level, perform_loudly(sound));
}

// The few that are allowed to be wrong are README.md's limits: a rise that's steep enough to pass for a pick.
int main() {
  a_fading_note();
  a_pedal_swell();
  the_ends_of_the_scale_are_exact();
  check_rate("Pedals", 2, 1000, a_pedal_is_followed_and_then_rests);
  check_rate("Swells", 0, 500, a_swell_from_silence_is_followed_and_then_rests);
  check_rate("Tremolos", 0, 300, a_tremolo_is_followed);
  check_rate("Strings", 0, 300, a_string_is_followed);
  check_rate("Second strings", 2, 300, a_second_strings_swell_is_followed);
  check_rate("Steady tones in noise", 0, 300, a_steady_tone_rests_over_hum_and_hiss);
  return exit_code();
}
