// Prints the notes in a WAV file, pushing it block by block as an audio callback would.
// With no file, it follows a short phrase on a modeled string.
#include <algorithm>
#include <cstdio>

#include "note_follower.hpp"
#include "string_model.hpp"
#include "wav.hpp"

static Recording demo_phrase() {
  const int sample_rate = 48000;
  guitar::StringModel string(sample_rate);
  string.pick(45);
  string.ring(200);
  string.pick(60, 0.5);
  string.ring(150);
  string.fret(62);
  string.ring(150);
  string.bend(64, 120);
  string.ring(150);
  string.mute();
  return {sample_rate, string.sound};
}

static const char* name_of(follower_Cause cause) {
  switch (cause) {
    case follower_Cause_pick: return "pick";
    case follower_Cause_swell: return "swell";
    case follower_Cause_jump: return "jump";
    case follower_Cause_push: return "push";
    case follower_Cause_out_of_range: return "out of range";
    case follower_Cause_silence: return "silence";
    case follower_Cause_lost_pitch: return "lost pitch";
    case follower_Cause_flush: return "flush";
    default: return "unknown";
  }
}

// Stands in for the synthesizer. It prints a bend only every 50 cents, to keep the list short.
class Printer {
 public:
  explicit Printer(int sample_rate) : ms_per_sample_(1000.0 / sample_rate) {}

  void operator()(const guitar::Event& event) {
    if (event.kind == follower_Kind_bend && std::abs(event.bend_cents - printed_cents_) < 50) return;
    printed_cents_ = event.bend_cents;

    static const char* names[] = {"C", "C#", "D", "D#", "E", "F", "F#", "G", "G#", "A", "A#", "B"};
    const std::string note = names[event.note % 12] + std::to_string(event.note / 12 - 1);
    const char* kind = event.kind == follower_Kind_start ? "start" : event.kind == follower_Kind_bend ? "bend" : "end";
    std::printf("%6.0f ms  %-5s %-3s %+4d cents  strength %3d  took %2.0f ms  %s\n", event.decided_at * ms_per_sample_,
                kind, note.c_str(), int(event.bend_cents), int(event.strength), event.delay * ms_per_sample_,
                name_of(event.cause));
  }

 private:
  double ms_per_sample_;
  int64_t printed_cents_ = 0;
};

static void follow(const Recording& recording) {
  const size_t block_size = 128;
  guitar::NoteFollower follower(guitar::default_settings(recording.sample_rate), block_size);
  Printer print(recording.sample_rate);

  bool is_valid = true;
  for (std::span left(recording.samples); is_valid && !left.empty();) {
    const auto block = left.first(std::min(block_size, left.size()));
    is_valid = follower.push(block, print);
    left = left.subspan(block.size());
  }

  follower.flush(print);
  if (!is_valid) throw std::runtime_error("a sample is NaN, or far beyond full scale");
  if (std::fflush(stdout) != 0 || std::ferror(stdout)) throw std::runtime_error("can't write the notes");
}

int main(int argc, char** argv) {
  if (argc > 2) {
    std::fputs("usage: follow [FILE.wav]\n", stderr);
    return 2;
  }

  try {
    follow(argc == 2 ? read_wav(argv[1]) : demo_phrase());
  } catch (const std::exception& error) {
    std::fprintf(stderr, "follow: %s\n", error.what());
    return 1;
  }
}
