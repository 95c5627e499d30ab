// Writes MIDI messages as a standard MIDI file, of format 0, with a tick to a millisecond.
#pragma once

#include <filesystem>
#include <fstream>
#include <span>
#include <stdexcept>
#include <string>

#include "note_follower.hpp"

// Throws std::runtime_error if `path` is a regular file, and isn't plainly empty or a MIDI file.
inline void check_is_replaceable(const std::string& path) {
  using namespace std::string_literals;
  std::error_code ignored;
  if (!std::filesystem::is_regular_file(path, ignored) || std::filesystem::file_size(path, ignored) == 0) return;

  std::string header(14, '\0');
  std::ifstream file(path, std::ios::binary);
  if (!file.read(header.data(), header.size()) || !header.starts_with("MThd\0\0\0\x06"s)) {
    throw std::runtime_error("won't replace " + path + ", which can't be read as a MIDI file");
  }
}

// Throws std::runtime_error if the file can't be written, or may not be replaced.
inline void write_midi_file(const std::string& path, std::span<const guitar::Message> messages, int sample_rate) {
  using namespace std::string_literals;
  std::string track;
  int64_t last_tick = 0;

  // Each time is rounded, and not each gap, so that errors don't add up.
  auto wait_until = [&](int64_t time) {
    const int64_t tick = (1000 * time + sample_rate / 2) / sample_rate, gap = tick - last_tick;
    for (int shift = 21; shift > 0; shift -= 7) {
      if (gap >> shift) track += char(0x80 | (gap >> shift & 0x7F));
    }
    track += char(gap & 0x7F);
    last_tick = tick;
  };

  track += "\0\xFF\x51\x03\x07\xA1\x20"s;  // A quarter note takes 500,000 microseconds.
  for (const guitar::Message& message : messages) {
    wait_until(message.time);
    track.append(std::begin(message.bytes.data), std::end(message.bytes.data));
  }
  track += "\0\xFF\x2F\0"s;  // The end of the track.

  check_is_replaceable(path);
  std::ofstream file(path, std::ios::binary);
  file << "MThd\0\0\0\x06\0\0\0\x01\x01\xF4"s;  // Format 0, one track, and 500 ticks to a quarter note.
  file << "MTrk";
  for (int shift = 24; shift >= 0; shift -= 8) file.put(char(track.size() >> shift));
  file << track;
  file.close();
  if (!file) throw std::runtime_error("can't write " + path);
}
