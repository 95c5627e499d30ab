// What the tests of MIDI share. Times are in milliseconds.
#pragma once

#include <algorithm>
#include <cstdio>
#include <span>
#include <string>
#include <vector>

#include "checks.hpp"
#include "events.hpp"
#include "units.hpp"

using Messages = std::vector<Message>;

inline std::string hex_of(std::span<const Message> messages) {
  std::string text;
  for (const Message& message : messages) {
    char bytes[12];
    std::snprintf(bytes, sizeof bytes, "%02X %02X %02X", message.bytes.data[0], message.bytes.data[1],
                  message.bytes.data[2]);
    text += (text.empty() ? "" : ", ") + std::string(bytes);
  }
  return text;
}

inline int command_of(const Message& message) { return message.bytes.data[0] & 0xF0; }

inline bool is_expression(const Message& message) { return command_of(message) == 0xB0 && message.bytes.data[1] == 11; }

// All that a follower gave.
struct [[gnu::visibility("hidden")]] Performance {
  Settings settings;
  MidiSettings midi;
  Events events = {};
  Messages messages = {};

  Messages with_command(int command) const {
    Messages found = messages;
    std::erase_if(found, [&](const Message& message) { return command_of(message) != command; });
    return found;
  }

  std::string hex_at(long time) const {
    Messages found = messages;
    std::erase_if(found, [&](const Message& message) { return message.time != time; });
    return hex_of(found);
  }
};

// A transposition that's set once this many samples have been pushed.
struct Stomp {
  size_t at;
  long semitones;
};

// Plays a sound and flushes, and checks that the events are those of a follower without MIDI.
inline Performance perform(std::span<const float> sound, MidiSettings midi, Settings settings = default_settings(rate),
                           size_t block_size = 128, std::span<const Stomp> stomps = {}) {
  MidiFollower follower(settings, midi);
  Performance played{settings, midi};
  auto keep_event = [&](const Event& event) { played.events.push_back(event); };
  auto keep_message = [&](const Message& message) { played.messages.push_back(message); };
  size_t at = 0;
  auto push_until = [&](size_t end) {
    while (at < end) {
      const auto block = sound.subspan(at, std::min(block_size, end - at));
      CHECK(follower.push(block, keep_event, keep_message), "sample %zu", at);
      at += block.size();
    }
  };

  for (const Stomp& stomp : stomps) {
    push_until(stomp.at);
    const bool is_in_range = std::abs(stomp.semitones) <= 24;
    CHECK(follower.set_transposition(stomp.semitones, keep_message) == is_in_range, "%ld", stomp.semitones);
  }
  push_until(sound.size());
  follower.flush(keep_event, keep_message);
  follower.flush(keep_event, [](const Message&) { CHECK(false, "a second flush"); });
  CHECK(std::ranges::equal(played.events, follow(sound, settings), are_same), "%zu events", played.events.size());
  return played;
}
