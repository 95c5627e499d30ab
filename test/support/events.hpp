// Plays a sound into a follower, and asks what its events say.
#pragma once

#include <algorithm>
#include <span>
#include <vector>

#include "checks.hpp"
#include "note_follower.hpp"
#include "units.hpp"

using namespace guitar;
using Events = std::vector<Event>;
using Notes = std::vector<long>;

// Returns the events for a sound, and checks that they make whole notes, one at a time.
inline Events follow(std::span<const float> sound, Settings settings = default_settings(rate),
                     size_t block_size = 128) {
  NoteFollower follower(settings);
  Events events;
  auto keep = [&](const Event& event) { events.push_back(event); };
  for (size_t at = 0; at < sound.size(); at += block_size) {
    CHECK(follower.push(sound.subspan(at, std::min(block_size, sound.size() - at)), keep), "sample %zu", at);
  }
  follower.flush(keep);

  long sounding = 0, started = 0;
  for (const Event& event : events) {
    if (event.kind == follower_Kind_start) {
      CHECK(sounding == 0, "note %ld", long(event.note_id));
      sounding = ++started;
    }
    CHECK(event.note_id == sounding, "note %ld", long(event.note_id));
    CHECK(0 <= event.delay && event.delay <= event.decided_at, "delay %ld", long(event.delay));
    if (event.kind == follower_Kind_end) sounding = 0;
  }
  CHECK(sounding == 0, "note %ld left on", sounding);
  return events;
}

inline Events follow_down_to(long lowest_note, std::span<const float> sound, long bend_range = 200) {
  Settings settings = default_settings(rate);
  settings.lowest_note = lowest_note;
  settings.bend_range_cents = bend_range;
  return follow(sound, settings);
}

inline Events starts_of(Events events) {
  std::erase_if(events, [](const Event& event) { return event.kind != follower_Kind_start; });
  return events;
}

inline Events ends_of(Events events) {
  std::erase_if(events, [](const Event& event) { return event.kind != follower_Kind_end; });
  return events;
}

inline Notes notes_of(const Events& events) {
  Notes notes;
  for (const Event& start : starts_of(events)) notes.push_back(start.note);
  return notes;
}

inline bool are_same(const Event& a, const Event& b) {
  return a.kind == b.kind && a.cause == b.cause && a.note_id == b.note_id && a.note == b.note &&
         a.bend_cents == b.bend_cents && a.strength == b.strength && a.decided_at == b.decided_at && a.delay == b.delay;
}

inline long bend_at(double time, const Events& events, int sample_rate = rate) {
  long cents = 0;
  for (const Event& event : events) {
    if (ms(event.decided_at, sample_rate) <= time) cents = event.bend_cents;
  }
  return cents;
}

// Whether `note` has started by `time`, and sounds until the flush.
inline bool sounds_from(double time, long note, const Events& events, int sample_rate = rate) {
  const Events starts = starts_of(events);
  return !starts.empty() && starts.back().note == note && ms(starts.back().decided_at, sample_rate) <= time &&
         events.back().cause == follower_Cause_flush;
}

// Whether the first note ends after `time`, and before the flush.
inline bool ends_after(double time, const Events& events) {
  const auto end = std::ranges::find(events, follower_Kind_end, &Event::kind);
  return end != events.end() && ms(end->decided_at) > time && end->cause != follower_Cause_flush;
}

inline bool last_starts_between(double from, double to, const Events& events) {
  const Events starts = starts_of(events);
  return !starts.empty() && from < ms(starts.back().decided_at) && ms(starts.back().decided_at) <= to;
}
