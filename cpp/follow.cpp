// Prints the notes in a WAV file, pushing it block by block as an audio callback would.
// With no file, it follows a short phrase on a modeled string. It can write a MIDI file too.
#include <algorithm>
#include <charconv>
#include <cstdio>
#include <filesystem>
#include <optional>

#include "midi_file.hpp"
#include "note_follower.hpp"
#include "string_model.hpp"
#include "wav.hpp"

static Recording demo_phrase() {
  const int sample_rate = 48000;
  guitar::StringModel string(sample_rate);
  string.pick(45);
  string.ring(200);
  string.pick(60, 0.5);
  string.ring(150);
  string.fret(62);
  string.ring(150);
  string.bend(64, 120);
  string.ring(150);
  string.mute();
  return {sample_rate, string.sound};
}

static const char* name_of(follower_Cause cause) {
  switch (cause) {
    case follower_Cause_pick: return "pick";
    case follower_Cause_swell: return "swell";
    case follower_Cause_jump: return "jump";
    case follower_Cause_push: return "push";
    case follower_Cause_out_of_range: return "out of range";
    case follower_Cause_silence: return "silence";
    case follower_Cause_lost_pitch: return "lost pitch";
    case follower_Cause_flush: return "flush";
    default: return "unknown";
  }
}

// Stands in for the synthesizer. It prints a bend only every 50 cents, to keep the list short.
class Printer {
 public:
  explicit Printer(int sample_rate) : ms_per_sample_(1000.0 / sample_rate) {}

  void operator()(const guitar::Event& event) {
    if (event.kind == follower_Kind_bend && std::abs(event.bend_cents - printed_cents_) < 50) return;
    printed_cents_ = event.bend_cents;

    static const char* names[] = {"C", "C#", "D", "D#", "E", "F", "F#", "G", "G#", "A", "A#", "B"};
    const std::string note = names[event.note % 12] + std::to_string(event.note / 12 - 1);
    const char* kind = event.kind == follower_Kind_start ? "start" : event.kind == follower_Kind_bend ? "bend" : "end";
    std::printf("%6.0f ms  %-5s %-3s %+4d cents  strength %3d  took %2.0f ms  %s\n", event.decided_at * ms_per_sample_,
                kind, note.c_str(), int(event.bend_cents), int(event.strength), event.delay * ms_per_sample_,
                name_of(event.cause));
  }

 private:
  double ms_per_sample_;
  int64_t printed_cents_ = 0;
};

static const char* const usage =
    "usage: follow [--midi FILE.mid] [--channel N] [--synth-bend-range N] [--legato] [--loudness]\n"
    "              [--transposition N] [FILE.wav]\n";

struct [[gnu::visibility("hidden")]] Options {
  const char* wav_path = nullptr;
  const char* midi_path = nullptr;
  guitar::MidiSettings midi = guitar::default_midi_settings();
  int64_t transposition = 0;
};

static bool read_number(std::string_view text, int64_t& number) {
  const auto [end, error] = std::from_chars(text.data(), text.data() + text.size(), number);
  return error == std::errc() && end == text.data() + text.size();
}

// Returns nothing if the arguments don't fit the usage. It's the library that checks their ranges.
static std::optional<Options> read_options(int argc, char** argv) {
  Options options;
  for (int at = 1; at < argc; at++) {
    const std::string_view argument = argv[at];
    const bool has_value = at + 1 < argc;
    if (argument == "--midi" && has_value) {
      options.midi_path = argv[++at];
    } else if (argument == "--channel" && has_value) {
      if (!read_number(argv[++at], options.midi.channel)) return {};
    } else if (argument == "--synth-bend-range" && has_value) {
      options.midi.synth_bend_range.is_some = true;
      if (!read_number(argv[++at], options.midi.synth_bend_range.value)) return {};
    } else if (argument == "--transposition" && has_value) {
      if (!read_number(argv[++at], options.transposition)) return {};
    } else if (argument == "--legato") {
      options.midi.legato = true;
    } else if (argument == "--loudness") {
      options.midi.loudness = true;
    } else if (argument.starts_with("--") || options.wav_path) {
      return {};
    } else {
      options.wav_path = argv[at];
    }
  }
  return options;
}

static void follow(const Options& options) {
  std::error_code ignored;
  if (options.wav_path && options.midi_path && std::filesystem::equivalent(options.wav_path, options.midi_path, ignored)) {
    throw std::runtime_error("the MIDI file would replace the recording, " + std::string(options.midi_path));
  }

  // Writing checks this too, but only after all the notes have been printed.
  if (options.midi_path) check_is_replaceable(options.midi_path);

  const Recording recording = options.wav_path ? read_wav(options.wav_path) : demo_phrase();
  const size_t block_size = 128;
  guitar::MidiFollower follower(guitar::default_settings(recording.sample_rate), options.midi, block_size);
  Printer print(recording.sample_rate);
  std::vector<guitar::Message> messages;
  auto keep = [&](const guitar::Message& message) {
    if (options.midi_path) messages.push_back(message);
  };
  if (!follower.set_transposition(options.transposition, keep)) {
    throw guitar::refusal_of(follower_BadSetting_transposition);
  }

  bool is_valid = true;
  for (std::span left(recording.samples); is_valid && !left.empty();) {
    const auto block = left.first(std::min(block_size, left.size()));
    is_valid = follower.push(block, print, keep);
    left = left.subspan(block.size());
  }

  follower.flush(print, keep);
  if (options.midi_path) write_midi_file(options.midi_path, messages, recording.sample_rate);
  if (!is_valid) throw std::runtime_error("a sample is NaN, or far beyond full scale");
  if (std::fflush(stdout) != 0 || std::ferror(stdout)) throw std::runtime_error("can't write the notes");
}

int main(int argc, char** argv) {
  const std::optional<Options> options = read_options(argc, argv);
  if (!options) {
    std::fputs(usage, stderr);
    return 2;
  }

  try {
    follow(*options);
  } catch (const std::exception& error) {
    std::fprintf(stderr, "follow: %s\n", error.what());
    return 1;
  }
}
