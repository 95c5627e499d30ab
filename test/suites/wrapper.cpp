// Checks that the C++ wrapper allocates only when it has to, and refuses bad input.
#include <cstdlib>

#include "events.hpp"
#include "string_model.hpp"

static long allocations = 0;

// Inlining these would make the compiler think that they don't match.
[[gnu::noinline]] void* operator new(size_t size) {
  allocations++;
  return std::malloc(size);
}
[[gnu::noinline]] void operator delete(void* memory) noexcept { std::free(memory); }
[[gnu::noinline]] void operator delete(void* memory, size_t) noexcept { std::free(memory); }

// The library itself is proved not to allocate.
static void the_wrapper_allocates_only_for_a_block_that_is_too_large() {
  StringModel string(rate);
  string.pick(45);
  string.ring(200);
  const std::span<const float> sound = string.sound;

  NoteFollower follower(default_settings(rate), 512);
  long events = 0;
  auto count = [&](const Event&) { events++; };
  const long before = allocations;
  for (size_t at = 0, size = 0; at + 512 <= sound.size(); at += size) {
    size = std::min(2 * size + 1, size_t(512));
    CHECK(follower.push(sound.subspan(at, size), count), "sample %zu", at);
  }
  follower.flush(count);
  CHECK(events >= 2 && allocations == before, "%ld events", events);
  CHECK(follower.push(sound, count) && allocations > before, "a large block");
}

static void the_midi_wrapper_allocates_only_for_a_block_that_is_too_large() {
  StringModel string(rate);
  string.pick(45);
  string.ring(200);
  const std::span<const float> sound = string.sound;

  MidiFollower follower(default_settings(rate), default_midi_settings(), 512);
  long messages = 0;
  auto ignore = [](const Event&) {};
  auto count = [&](const Message&) { messages++; };
  const long before = allocations;
  for (size_t at = 0, size = 0; at + 512 <= sound.size(); at += size) {
    size = std::min(2 * size + 1, size_t(512));
    CHECK(follower.push(sound.subspan(at, size), ignore, count), "sample %zu", at);
  }
  follower.flush(ignore, count);
  CHECK(messages >= 11 && allocations == before, "%ld messages", messages);
  CHECK(follower.push(sound, ignore, count) && allocations > before, "a large block");
}

static void transposing_never_allocates_even_when_it_is_refused() {
  StringModel string(rate);
  string.pick(45);
  string.ring(200);

  MidiFollower follower(default_settings(rate), default_midi_settings());
  CHECK(follower.push(string.sound, [](const Event&) {}, [](const Message&) {}), "the note");
  long messages = 0;
  auto count = [&](const Message&) { messages++; };
  const long before = allocations;
  CHECK(follower.set_transposition(-12, count) && !follower.set_transposition(25, count), "-12 and 25");
  CHECK(messages == 2 && allocations == before, "%ld messages", messages);
}

static void bad_input_is_refused() {
  std::string message;
  try {
    NoteFollower follower(default_settings(100));
  } catch (const std::invalid_argument& error) {
    message = error.what();
  }
  CHECK(message == "sample_rate is out of range", "%s", message.c_str());

  NoteFollower follower(default_settings(rate));
  const float block[] = {0, NAN};
  CHECK(!follower.push(block, [](const Event&) {}), "NaN");
  CHECK(follower.push({}, [](const Event&) {}), "an empty block");
}

int main() {
  the_wrapper_allocates_only_for_a_block_that_is_too_large();
  the_midi_wrapper_allocates_only_for_a_block_that_is_too_large();
  transposing_never_allocates_even_when_it_is_refused();
  bad_input_is_refused();
  return exit_code();
}
