// What the tests of controller 11 share. Times are in milliseconds.
#pragma once

#include <array>
#include <span>

#include "dice.hpp"
#include "events.hpp"
#include "plucks.hpp"
#include "synth.hpp"
#include "units.hpp"

inline Performance perform_loudly(std::span<const float> sound, Settings settings = default_settings(rate)) {
  MidiSettings midi = default_midi_settings();
  midi.loudness = true;
  return perform(sound, midi, settings);
}

inline int expression_at(double time, const Performance& played) {
  int value = 0;
  for (const Message& message : played.messages) {
    if (ms(message.time, played.settings.sample_rate) > time) break;
    if (is_expression(message)) value = message.bytes.data[2];
  }
  return value;
}

inline Settings draw_settings(Dice& dice) {
  Settings settings = default_settings(draw_rate(dice));
  settings.lowest_note = std::array{30, 38, 38, 64}[dice.from(0, 3)];
  settings.gate_db = std::array{-120, -70, -50, -50}[dice.from(0, 3)];
  return settings;
}

// Half are within a few frets of the lowest note. It's a sine, a string's wave, or a spikier one.
inline Pluck draw_tone(Dice& dice, const Settings& settings) {
  const long note = dice.from(settings.lowest_note, dice.from(0, 1) ? settings.lowest_note + 4 : 88);
  Pluck pluck{note + dice.between(-0.4, 0.4), 0};
  const long shape = dice.from(0, 3);
  if (shape == 0) pluck.amplitudes = {0.2};
  if (shape == 1) pluck.amplitudes.fill(0.1);
  return pluck;
}
