// The C++20 face of the library, over the generated C header.
#pragma once

#include <span>
#include <stdexcept>
#include <string>
#include <vector>

#include "follower.h"

// The C header's types are hidden from other shared objects, so a class that holds them has to be too.
#pragma GCC visibility push(hidden)
namespace guitar {

using Settings = follower_Settings;
using Event = follower_Event;
using MidiSettings = follower_MidiSettings;
using Message = follower_Message;

inline Settings default_settings(int sample_rate) { return follower_default_settings(sample_rate); }
inline MidiSettings default_midi_settings() { return follower_default_midi_settings(); }

inline std::string name_of_setting(follower_BadSetting setting) {
  switch (setting) {
    case follower_BadSetting_sample_rate: return "sample_rate";
    case follower_BadSetting_gate_db: return "gate_db";
    case follower_BadSetting_bend_range_cents: return "bend_range_cents";
    case follower_BadSetting_lowest_note: return "lowest_note";
    case follower_BadSetting_tuning_hz: return "tuning_hz";
    case follower_BadSetting_channel: return "channel";
    case follower_BadSetting_synth_bend_range: return "synth_bend_range";
    case follower_BadSetting_transposition: return "transposition";
    default: return "a setting";
  }
}

inline std::invalid_argument refusal_of(follower_BadSetting setting) {
  return std::invalid_argument(name_of_setting(setting) + " is out of range");
}

// Follows one guitar. Use it from one thread at a time, and flush it before you destroy it.
class NoteFollower {
 public:
  // Throws std::invalid_argument, which names the setting that's out of range.
  explicit NoteFollower(const Settings& settings, size_t max_block_size = 8192)
      : follower_(make(settings)), events_(room_for(max_block_size)) {}

  // A copy would end the sounding note a second time.
  NoteFollower(const NoteFollower&) = delete;
  NoteFollower& operator=(const NoteFollower&) = delete;
  ~NoteFollower() { follower_drop_Follower(&follower_); }

  // Listens to a block of mono samples, and calls `on_event(const Event&)` for each event, in order.
  // That mustn't throw or use this follower. Only a block over `max_block_size` allocates.
  //
  // Returns false, having ignored the whole block, if a sample is NaN or beyond follower_max_sample.
  template <class OnEvent>
  [[nodiscard]] bool push(std::span<const float> samples, OnEvent&& on_event) {
    const size_t room = room_for(samples.size());
    if (events_.size() < room) events_.resize(room);

    const auto pushed =
        follower_Follower_push(&follower_, {samples.data(), samples.size()}, {events_.data(), room});
    if (pushed.kind != follower_IntOrBadBlock_ok) return false;
    for (const Event& event : std::span(events_).first(pushed.ok)) on_event(event);
    return true;
  }

  // Ends the note that's sounding, if there is one. The follower can be used again afterward.
  template <class OnEvent>
  void flush(OnEvent&& on_event) {
    const follower_EventOrNone ending = follower_Follower_flush(&follower_);
    if (ending.is_some) on_event(ending.value);
  }

 private:
  static size_t room_for(size_t sample_count) { return follower_max_events(sample_count); }

  static follower_Follower make(const Settings& settings) {
    const auto made = follower_Follower_new(&settings);
    if (made.kind == follower_FollowerOrBadSetting_ok) return made.ok;
    throw refusal_of(made.failed);
  }

  follower_Follower follower_;
  std::vector<Event> events_;
};

// A NoteFollower that plays a MIDI synthesizer too. All that's said of that class holds for this one.
class MidiFollower {
 public:
  MidiFollower(const Settings& settings, const MidiSettings& midi, size_t max_block_size = 8192)
      : follower_(make(settings, midi)) {
    make_room(max_block_size);
  }

  MidiFollower(const MidiFollower&) = delete;
  MidiFollower& operator=(const MidiFollower&) = delete;
  ~MidiFollower() { follower_drop_MidiFollower(&follower_); }

  // After the block's events, it calls `on_message(const Message&)` for each message, in order.
  template <class OnEvent, class OnMessage>
  [[nodiscard]] bool push(std::span<const float> samples, OnEvent&& on_event, OnMessage&& on_message) {
    const auto room = make_room(samples.size());
    const auto pushed = follower_MidiFollower_push(&follower_, {samples.data(), samples.size()},
                                                   {events_.data(), room.events}, {messages_.data(), room.messages});
    if (pushed.kind != follower_CountsOrBadMidiBlock_ok) return false;
    for (const Event& event : std::span(events_).first(pushed.ok.events)) on_event(event);
    for (const Message& message : std::span(messages_).first(pushed.ok.messages)) on_message(message);
    return true;
  }

  // From now on, the synthesizer's key is this many semitones above the events' note. If that moves a
  // sounding note, it calls `on_message` with a note-off and a note-on. It's as safe as `push` on an audio thread.
  //
  // Returns false, having changed nothing, unless `semitones` is from -24 to 24.
  template <class OnMessage>
  [[nodiscard]] bool set_transposition(int64_t semitones, OnMessage&& on_message) {
    const auto set = follower_MidiFollower_set_transposition(&follower_, semitones);
    if (set.kind != follower_TransposedOrBadSetting_ok) return false;
    for (const Message& message : std::span(set.ok.messages.data).first(set.ok.message_count)) on_message(message);
    return true;
  }

  // Its messages leave the synthesizer silent, with no key down.
  template <class OnEvent, class OnMessage>
  void flush(OnEvent&& on_event, OnMessage&& on_message) {
    const follower_Flushed flushed = follower_MidiFollower_flush(&follower_);
    if (flushed.ending.is_some) on_event(flushed.ending.value);
    for (const Message& message : std::span(flushed.messages.data).first(flushed.message_count)) on_message(message);
  }

 private:
  struct Room {
    size_t events, messages;
  };

  Room make_room(size_t sample_count) {
    const Room room{size_t(follower_max_events(sample_count)), size_t(follower_max_messages(sample_count))};
    if (events_.size() < room.events) events_.resize(room.events);
    if (messages_.size() < room.messages) messages_.resize(room.messages);
    return room;
  }

  static follower_MidiFollower make(const Settings& settings, const MidiSettings& midi) {
    const auto made = follower_MidiFollower_new(&settings, &midi);
    if (made.kind == follower_MidiFollowerOrBadSetting_ok) return made.ok;
    throw refusal_of(made.failed);
  }

  follower_MidiFollower follower_;
  std::vector<Event> events_;
  std::vector<Message> messages_;
};

}  // namespace guitar
#pragma GCC visibility pop
