// What the C++ tests share.
#pragma once

#include <atomic>
#include <cstdio>

#include "note_follower.hpp"
#include "units.hpp"

using namespace guitar;
using Events = std::vector<Event>;
using Notes = std::vector<long>;

static std::atomic<int> failures = 0;

// After the condition come a format and its values, which say which case this is.
#define CHECK(condition, ...)                                                              \
  do {                                                                                     \
    if (condition) break;                                                                  \
    failures++;                                                                            \
    std::printf("FAILED %s, line %d: %s, with ", __func__, __LINE__, #condition);          \
    std::printf(__VA_ARGS__);                                                              \
    std::puts("");                                                                         \
  } while (false)

// Returns the events for a sound, and checks that they make whole notes, one at a time.
inline Events follow(std::span<const float> sound, Settings settings = default_settings(rate),
                     size_t block_size = 128) {
  NoteFollower follower(settings);
  Events events;
  auto keep = [&](const Event& event) { events.push_back(event); };
  for (size_t at = 0; at < sound.size(); at += block_size) {
    CHECK(follower.push(sound.subspan(at, std::min(block_size, sound.size() - at)), keep), "sample %zu", at);
  }
  follower.flush(keep);

  long sounding = 0, started = 0;
  for (const Event& event : events) {
    if (event.kind == follower_Kind_start) {
      CHECK(sounding == 0, "note %ld", long(event.note_id));
      sounding = ++started;
    }
    CHECK(event.note_id == sounding, "note %ld", long(event.note_id));
    CHECK(0 <= event.delay && event.delay <= event.decided_at, "delay %ld", long(event.delay));
    if (event.kind == follower_Kind_end) sounding = 0;
  }
  CHECK(sounding == 0, "note %ld left on", sounding);
  return events;
}

inline Events starts_of(Events events) {
  std::erase_if(events, [](const Event& event) { return event.kind != follower_Kind_start; });
  return events;
}

inline Notes notes_of(const Events& events) {
  Notes notes;
  for (const Event& start : starts_of(events)) notes.push_back(start.note);
  return notes;
}
