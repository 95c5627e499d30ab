// Checks the MIDI messages for notes, bends and transpositions.
#include <optional>

#include "bends.hpp"
#include "events.hpp"
#include "plucks.hpp"
#include "string_model.hpp"
#include "synth.hpp"

static MidiSettings on_channel(long channel, long synth_bend_range = -1) {
  MidiSettings midi = default_midi_settings();
  midi.channel = channel;
  if (synth_bend_range >= 0) midi.synth_bend_range = {true, synth_bend_range};
  return midi;
}

static Pluck risen_by_a_tone() {
  Pluck pluck{57, 0};
  pluck.bend = [](double time) { return 200 * ramp(time, 200, 200); };
  return pluck;
}

static void a_muted_note() {
  const Performance played = perform(sound_of({{57, 0, 500}}, 2000), default_midi_settings());
  const std::string start = played.hex_at(played.events.front().decided_at);
  CHECK(start.starts_with("B0 65 00, B0 64 00, B0 06 03, B0 26 00, B0 65 7F, B0 64 7F, E0 ") &&
            start.substr(68) == ", 90 39 5E",
        "%s", start.c_str());
  CHECK(played.hex_at(played.events.back().decided_at) == "80 39 40", "the end");
  CHECK(played.hex_at(2 * rate) == "B0 78 00, E0 00 40", "the flush");

  const size_t bends = played.events.size() - 2;
  CHECK(played.messages.size() == 11 + bends && played.with_command(0xE0).size() == 2 + bends, "%zu bends", bends);
}

static void a_bend_on_channel_16() {
  const std::vector<float> sound = sound_of({risen_by_a_tone()}, 2000);
  for (auto [range, last] : {std::pair{-1, "EF 55 6A"}, {12, "EF 55 4A"}, {2, "EF 7F 7F"}}) {
    const Performance played = perform(sound, on_channel(16, range));
    const Messages bends = played.with_command(0xE0);
    CHECK(hex_of(played.with_command(0x90)) == "9F 39 5E", "a range of %d", range);
    CHECK(hex_of({&bends[bends.size() - 2], 1}) == last, "a range of %d", range);
  }
}

static std::string keys_of(const Performance& played) {
  std::string keys;
  for (const Message& message : played.messages) {
    if (command_of(message) > 0x90) continue;
    keys += (keys.empty() ? "" : ", ") + std::to_string(message.bytes.data[1]);
    keys += command_of(message) == 0x90 ? " on" : " off";
  }
  return keys;
}

static void legato_overlaps_a_jump_and_not_a_pick() {
  Pluck stepping{57, 0, 600};
  stepping.bend = step_of(200, 300);
  const std::vector<float> sound = sound_of({stepping, {64, 600}}, 2000);

  MidiSettings midi = default_midi_settings();
  CHECK(keys_of(perform(sound, midi)) == "57 on, 57 off, 59 on, 59 off, 64 on, 64 off", "no legato");
  midi.legato = true;
  CHECK(keys_of(perform(sound, midi)) == "57 on, 59 on, 57 off, 59 off, 64 on, 64 off", "legato");
}

static void legato_never_holds_one_key_twice() {
  Pluck pluck{57, 0};
  pluck.bend = [](double time) { return time < 600 ? 200 * ramp(time, 200, 200) : 0; };
  MidiSettings midi = default_midi_settings();
  midi.legato = true;

  const Performance played = perform(sound_of({pluck}, 2000), midi);
  CHECK(notes_of(played.events) == Notes(2, 57) && starts_of(played.events)[1].cause == follower_Cause_jump, "events");
  CHECK(keys_of(played) == "57 on, 57 off, 57 on, 57 off", "%s", keys_of(played).c_str());
  CHECK(played.hex_at(2 * rate).starts_with("80 39 40"), "the flush");
}

// The messages that tell the synthesizer on channel 1 how far to bend, which is under 10 semitones here.
static std::string range_setup(int semitones) {
  return "B0 65 00, B0 64 00, B0 06 0" + std::to_string(semitones) + ", B0 26 00, B0 65 7F, B0 64 7F";
}

static void a_note_that_rings_through_a_flush_is_set_up_again() {
  const std::vector<float> sound = sound_of({{57, 0}}, 2000);
  Performance played{default_settings(rate), default_midi_settings()};
  MidiFollower follower(played.settings, played.midi);
  auto keep_event = [&](const Event& event) { played.events.push_back(event); };
  auto keep_message = [&](const Message& message) { played.messages.push_back(message); };
  for (std::span half : {std::span(sound).first(rate), std::span(sound).last(rate)}) {
    CHECK(follower.push(half, keep_event, keep_message), "a second of sound");
    follower.flush(keep_event, keep_message);
  }

  CHECK(notes_of(played.events) == Notes(2, 57) && sounds_from(1080, 57, played.events), "the events");
  for (const Event& start : starts_of(played.events)) {
    const std::string sent = played.hex_at(start.decided_at);
    CHECK(sent.starts_with(range_setup(3)) && sent.find("90 39") != std::string::npos, "%s", sent.c_str());
  }
}

static void legato_with_no_bend_range_slurs_each_semitone() {
  Pluck pluck{57, 0};
  pluck.bend = bend_of(300, 200, 600, INFINITY);
  Settings settings = default_settings(rate);
  settings.bend_range_cents = 0;
  MidiSettings midi = default_midi_settings();
  midi.legato = true;

  const Performance played = perform(sound_of({pluck}, 2000), midi, settings);
  CHECK(hex_of(played.messages).starts_with(range_setup(1)), "the bend range");
  CHECK(keys_of(played) == "57 on, 58 on, 57 off, 59 on, 58 off, 60 on, 59 off, 60 off", "%s", keys_of(played).c_str());
}

static std::string complaint_about(const MidiSettings& midi, long bend_range_cents = 200) {
  Settings settings = default_settings(rate);
  settings.bend_range_cents = bend_range_cents;
  try {
    MidiFollower follower(settings, midi);
    return "";
  } catch (const std::invalid_argument& error) {
    return error.what();
  }
}

static void bad_input_is_refused() {
  for (long channel : {0, 17}) CHECK(complaint_about(on_channel(channel)) == "channel is out of range", "%ld", channel);
  for (auto [range, cents] : {std::pair{0, 0}, {25, 200}, {2, 201}}) {
    CHECK(complaint_about(on_channel(1, range), cents) == "synth_bend_range is out of range", "%d", range);
  }
  CHECK(complaint_about(default_midi_settings(), 1201) == "bend_range_cents is out of range", "1201");

  MidiFollower follower(default_settings(rate), default_midi_settings());
  const float block[] = {0, NAN};
  CHECK(!follower.push(block, [](const Event&) {}, [](const Message&) {}), "NaN");
  CHECK(follower.push({}, [](const Event&) {}, [](const Message&) {}), "an empty block");
}

// The messages that the events call for, worked out plainly.
static Messages expected_for(const Performance& played, long flushed_at) {
  const MidiSettings& midi = played.midi;
  const long range = midi.synth_bend_range.is_some ? midi.synth_bend_range.value
                                                   : std::ceil((played.settings.bend_range_cents + 70) / 100.0);
  Messages messages;
  long time = 0;
  auto send = [&](int command, long first, long second) {
    messages.push_back({{{uint8_t(command + midi.channel - 1), uint8_t(first), uint8_t(second)}}, time});
  };
  auto bend = [&](long cents) {
    const long value = std::clamp(std::lround(8192 + cents * 8192.0 / (100 * range)), 0L, 16383L);
    send(0xE0, value & 127, value >> 7);
  };

  for (const Event& event : played.events) {
    time = event.decided_at;
    if (messages.empty()) {
      for (auto [controller, value] : {std::pair{101, 0L}, {100, 0}, {6, range}, {38, 0}, {101, 127}, {100, 127}}) {
        send(0xB0, controller, value);
      }
    }
    if (event.kind != follower_Kind_end) bend(event.bend_cents);
    if (event.kind == follower_Kind_start && midi.loudness) send(0xB0, 11, event.strength);
    if (event.kind == follower_Kind_start) send(0x90, event.note, midi.loudness ? 100 : event.strength);
    if (event.kind == follower_Kind_end) send(0x80, event.note, 64);

    // The note-off that came before this start's messages goes after them.
    const bool is_slurred = event.cause == follower_Cause_jump || event.cause == follower_Cause_out_of_range;
    if (midi.legato && event.kind == follower_Kind_start && is_slurred && (&event)[-1].note != event.note) {
      const auto note_off = messages.end() - (midi.loudness ? 4 : 3);
      std::rotate(note_off, note_off + 1, messages.end());
    }
  }

  if (messages.empty()) return messages;
  time = flushed_at;
  send(0xB0, 120, 0);
  bend(0);
  if (midi.loudness) send(0xB0, 11, 127);
  return messages;
}

// Leaves out the changes of controller 11 that come during a note, at least 10 ms after the last.
static Messages without_fair_changes(const Performance& played) {
  Messages kept;
  const Message* last = nullptr;
  int keys_down = 0;
  for (const Message& message : played.messages) {
    keys_down += (command_of(message) == 0x90) - (command_of(message) == 0x80);
    const bool is_a_starts = &message != &played.messages.back() && command_of((&message)[1]) == 0x90;
    const bool is_fair = is_expression(message) && !is_a_starts && keys_down == 1 && last &&
                         message.bytes.data[2] != last->bytes.data[2] &&
                         100 * (message.time - last->time) >= played.settings.sample_rate;
    if (is_expression(message)) last = &message;
    if (!is_fair) kept.push_back(message);
  }
  return kept;
}

static bool are_same(const Messages& a, const Messages& b) {
  return hex_of(a) == hex_of(b) && std::ranges::equal(a, b, {}, &Message::time, &Message::time);
}

// Picks, hammer-ons, bends of up to four frets and mutes, on a modeled string.
static std::vector<float> draw_phrase(Dice& dice, int sample_rate) {
  StringModel string(sample_rate, dice.random());
  string.pickup_position = dice.between(0.05, 0.25);
  for (int i = 0; i < 6; i++) {
    double pitch = dice.from(44, 84) + dice.between(-0.4, 0.4);
    string.pick(pitch, dice.between(0.05, 0.5), dice.between(8, 25));
    string.ring(dice.between(70, 200));
    if (dice.from(0, 1)) string.bend(pitch += dice.between(-4, 4), dice.between(100, 300));
    if (dice.from(0, 1)) string.fret(pitch + dice.from(-2, 3));
    string.ring(dice.between(30, 100));
    if (dice.from(0, 3) == 0) string.mute(dice.between(10, 100));
  }
  return string.sound;
}

static bool a_drawn_phrase_gives_its_events_messages(Dice& dice) {
  Settings settings = default_settings(draw_rate(dice));
  settings.bend_range_cents = std::array{0, 100, 200, 231, 1200}[dice.from(0, 4)];
  const long least = std::max((settings.bend_range_cents + 99) / 100, int64_t(1));
  MidiSettings midi = on_channel(dice.from(1, 16));
  if (dice.from(0, 1)) midi.synth_bend_range = {true, dice.from(0, 1) ? least : dice.from(least, 24)};
  midi.legato = dice.from(0, 1);
  midi.loudness = dice.from(0, 1);

  const std::vector<float> sound = draw_phrase(dice, settings.sample_rate);
  const Performance played = perform(sound, midi, settings, sound.size());
  return are_same(without_fair_changes(played), expected_for(played, sound.size())) &&
         are_same(played.messages, perform(sound, midi, settings, dice.from(1, 300)).messages);
}

static Performance transposed(std::span<const float> sound, const std::vector<Stomp>& stomps,
                              MidiSettings midi = default_midi_settings(), Settings settings = default_settings(rate)) {
  return perform(sound, midi, settings, 128, stomps);
}

// What some stomps, all before the sound's end, should make of the messages that it gives without them.
static Messages moved_by(std::span<const Stomp> stomps, const Messages& plain) {
  Messages moved;
  long semitones = 0;
  std::optional<Message> held;
  auto send = [&](Message message) {
    if (command_of(message) <= 0x90) message.bytes.data[1] += semitones;
    moved.push_back(message);
  };

  for (const Message& message : plain) {
    for (; !stomps.empty() && long(stomps[0].at) < message.time; stomps = stomps.subspan(1)) {
      if (std::abs(stomps[0].semitones) > 24 || stomps[0].semitones == semitones) continue;
      const long time = stomps[0].at;
      if (held) send({{{uint8_t(held->bytes.data[0] - 0x10), held->bytes.data[1], 64}}, time});
      semitones = stomps[0].semitones;
      if (held) send({held->bytes, time});
    }

    if (command_of(message) == 0x90) held = message;
    if (command_of(message) == 0x80 && held && held->bytes.data[1] == message.bytes.data[1]) held.reset();
    send(message);
  }
  return moved;
}

static void an_octave_down_changes_only_the_key() {
  const std::vector<float> sound = sound_of({{57, 0, 500}}, 2000);
  const std::vector<Stomp> down = {{0, -12}};
  const Performance played = transposed(sound, down);
  CHECK(notes_of(played.events) == Notes{57}, "the events");
  CHECK(hex_of(played.with_command(0x90)) == "90 2D 5E" && hex_of(played.with_command(0x80)) == "80 2D 40", "the keys");
  CHECK(are_same(played.messages, moved_by(down, transposed(sound, {{0, 0}}).messages)), "the rest");
}

static void a_transposed_note_bends_as_far() {
  const Performance played = transposed(sound_of({risen_by_a_tone()}, 2000), {{0, 7}});
  const Messages bends = played.with_command(0xE0);
  CHECK(hex_of(played.with_command(0x90)) == "90 40 5E", "the note-on");
  CHECK(hex_of({&bends[bends.size() - 2], 1}) == "E0 55 6A", "the last bend");
  CHECK(played.hex_at(2 * rate) == "80 40 40, B0 78 00, E0 00 40", "the flush");
}

static void a_transposed_note_is_released_at_its_bend() {
  Pluck pluck{43, 0, 520};
  pluck.bend = bend_of(200, 200, 200, INFINITY);
  const Performance played = transposed(sound_of({pluck}, 2000), {{0, -12}});
  CHECK(keys_of(played) == "31 on, 31 off", "%s", keys_of(played).c_str());

  Messages before_flush = played.messages;
  std::erase_if(before_flush, [](const Message& message) { return message.time == 2 * rate; });
  CHECK(hex_of(before_flush).ends_with("80 1F 40"), "the last message before the flush");

  long bend = 0;
  for (const Message& message : before_flush) {
    if (command_of(message) == 0xE0) bend = message.bytes.data[1] + 128 * message.bytes.data[2];
  }
  CHECK(13244 <= bend && bend <= 14063, "a bend of %ld", bend);
}

static void a_stomp_between_notes_needs_no_new_setup() {
  const Performance played = transposed(sound_of({{57, 0, 300}, {64, 1000}}, 2000), {{800 * rate / 1000, 12}});
  CHECK(keys_of(played) == "57 on, 57 off, 76 on, 76 off", "%s", keys_of(played).c_str());
  CHECK(hex_of(played.with_command(0xB0)) == "B0 65 00, B0 64 00, B0 06 03, B0 26 00, B0 65 7F, B0 64 7F, B0 78 00",
        "the controllers");
}

static void a_stomp_during_a_bent_note_moves_it_at_once() {
  const Performance played = transposed(sound_of({risen_by_a_tone()}, 2000), {{30001, -12}, {40001, -12}, {50001, 25}});
  CHECK(played.hex_at(30001) == "80 39 40, 90 2D 5E", "%s", played.hex_at(30001).c_str());
  CHECK(keys_of(played) == "57 on, 57 off, 45 on, 45 off", "%s", keys_of(played).c_str());
}

static void legato_overlaps_transposed_keys() {
  Pluck stepping{57, 0};
  stepping.bend = step_of(200, 300);
  MidiSettings midi = default_midi_settings();
  midi.legato = true;
  const std::string keys = keys_of(transposed(sound_of({stepping}, 2000), {{0, -24}}, midi));
  CHECK(keys == "33 on, 35 on, 33 off, 35 off", "%s", keys.c_str());
}

static void the_farthest_keys_are_on_the_keyboard() {
  CHECK(keys_of(transposed(sound_of({{96, 0}}, 2000), {{0, 24}})) == "120 on, 120 off", "the highest");

  Settings settings = default_settings(rate);
  settings.lowest_note = 30;
  CHECK(keys_of(transposed(sound_of({{30, 0}}, 2000), {{0, -24}}, default_midi_settings(), settings)) == "6 on, 6 off",
        "the lowest");
}

static void a_transposition_outlasts_refusals_and_flushes() {
  Performance played{default_settings(rate), default_midi_settings()};
  MidiFollower follower(played.settings, played.midi);
  auto ignore = [](const Event&) {};
  auto keep = [&](const Message& message) { played.messages.push_back(message); };
  CHECK(follower.set_transposition(3, keep) && follower.set_transposition(5, keep), "3 and 5");
  for (int64_t semitones : {int64_t(25), int64_t(-25), int64_t(1) << 32, INT64_MIN}) {
    CHECK(!follower.set_transposition(semitones, keep), "%ld", long(semitones));
  }

  for (const char* keys : {"62 on, 62 off", "62 on, 62 off, 62 on, 62 off"}) {
    CHECK(follower.push(sound_of({{57, 0, 500}}, 2000), ignore, keep), "the sound");
    follower.flush(ignore, keep);
    CHECK(keys_of(played) == keys, "%s", keys_of(played).c_str());
  }
}

// Some stomps are refused, some repeat the last value, and some come together or just as a note starts or ends.
static bool drawn_stomps_move_only_the_keys(Dice& dice) {
  MidiSettings midi = on_channel(dice.from(1, 16));
  midi.legato = dice.from(0, 1);
  midi.loudness = dice.from(0, 1);
  const std::vector<float> sound = draw_phrase(dice, rate);
  const Performance plain = perform(sound, midi);

  std::vector<size_t> times;
  for (int i = 0; i < 20; i++) times.insert(times.end(), dice.from(1, 2), dice.from(0, sound.size() - 1));
  for (const Event& event : plain.events) {
    const size_t at = event.decided_at - dice.from(0, 1);
    if (event.kind != follower_Kind_bend && at < sound.size()) times.push_back(at);
  }
  std::ranges::sort(times);

  std::vector<Stomp> stomps;
  for (size_t at : times) stomps.push_back({at, dice.from(0, 1) ? dice.from(-27, 27) : dice.from(-1, 1)});
  const Performance played = perform(sound, midi, plain.settings, dice.from(1, 300), stomps);
  return are_same(played.messages, moved_by(stomps, plain.messages));
}

int main() {
  a_muted_note();
  a_bend_on_channel_16();
  legato_overlaps_a_jump_and_not_a_pick();
  legato_never_holds_one_key_twice();
  a_note_that_rings_through_a_flush_is_set_up_again();
  legato_with_no_bend_range_slurs_each_semitone();
  bad_input_is_refused();
  check_rate("Drawn phrases", 0, 200, a_drawn_phrase_gives_its_events_messages);
  an_octave_down_changes_only_the_key();
  a_transposed_note_bends_as_far();
  a_transposed_note_is_released_at_its_bend();
  a_stomp_between_notes_needs_no_new_setup();
  a_stomp_during_a_bent_note_moves_it_at_once();
  legato_overlaps_transposed_keys();
  the_farthest_keys_are_on_the_keyboard();
  a_transposition_outlasts_refusals_and_flushes();
  check_rate("Drawn stomps", 0, 200, drawn_stomps_move_only_the_keys);
  return exit_code();
}
