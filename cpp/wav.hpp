// Reads a WAV file of 16, 24 or 32-bit integers, or 32-bit floats.
#pragma once

#include <bit>
#include <cstdint>
#include <fstream>
#include <iterator>
#include <stdexcept>
#include <string>
#include <string_view>
#include <vector>

struct Recording {
  int sample_rate;
  std::vector<float> samples;
};

// Keeps the first channel. Throws std::runtime_error if the file can't be read.
inline Recording read_wav(const std::string& path) {
  std::ifstream file(path, std::ios::binary);
  if (!file) throw std::runtime_error("can't open " + path);
  const std::string contents(std::istreambuf_iterator<char>(file), {});
  const std::string_view bytes = contents;
  if (bytes.size() < 12 || !bytes.starts_with("RIFF") || bytes.substr(8, 4) != "WAVE") {
    throw std::runtime_error(path + " isn't a WAV file");
  }

  auto number = [](std::string_view chunk, size_t at, size_t size) {
    uint32_t value = 0;
    for (size_t i = 0; i < size; i++) value |= uint32_t(uint8_t(chunk[at + i])) << 8 * i;
    return value;
  };

  // A recorder that streams can't know the size of its data, so a chunk may end with the file.
  std::string_view format, data;
  for (size_t at = 12; at + 8 <= bytes.size();) {
    const size_t size = number(bytes, at + 4, 4);
    if (bytes.substr(at, 4) == "fmt ") format = bytes.substr(at + 8, size);
    if (bytes.substr(at, 4) == "data") data = bytes.substr(at + 8, size);
    at += 8 + size + size % 2;
  }
  if (format.size() < 16 || data.data() == nullptr) throw std::runtime_error(path + " is incomplete");

  enum : uint32_t { integers = 1, floats = 3, extensible = 0xFFFE };
  uint32_t encoding = number(format, 0, 2);
  if (encoding == extensible && format.size() >= 26) encoding = number(format, 24, 2);
  const size_t channels = number(format, 2, 2), bits = number(format, 14, 2);
  const bool is_float = encoding == floats && bits == 32;
  const bool is_integer = encoding == integers && (bits == 16 || bits == 24 || bits == 32);
  if (channels == 0 || !(is_float || is_integer)) throw std::runtime_error(path + " has an unknown encoding");

  Recording recording{int(number(format, 4, 4)), {}};
  const size_t stride = channels * bits / 8;
  for (size_t at = 0; at + stride <= data.size(); at += stride) {
    const uint32_t word = number(data, at, bits / 8) << (32 - bits);
    recording.samples.push_back(is_float ? std::bit_cast<float>(word) : int32_t(word) / 0x1p31f);
  }
  return recording;
}
