// Plays a modeled string into the built library, over the whole neck.
#include "events.hpp"
#include "string_model.hpp"

static void every_fret_is_one_prompt_note() {
  for (int sample_rate : {22050, 44100, 48000, 96000, 384000}) {
    for (double pickup : {0.05, 0.25}) {
      for (int note = 38; note <= 88; note++) {
        StringModel string(sample_rate, note);
        string.pickup_position = pickup;
        string.ring(20 + note * 0.1);
        const long picked_at = string.pick(note);
        string.ring(200);
        string.mute();

        const Events events = follow(string.sound, default_settings(sample_rate));
        CHECK(notes_of(events) == Notes{note}, "note %d at %d Hz, pickup %g", note, sample_rate, pickup);
        if (events.empty()) continue;

        const double took = ms(events[0].decided_at - picked_at, sample_rate);
        CHECK(took <= (note >= 52 ? 25 : 42), "note %d at %d Hz in %g ms", note, sample_rate, took);
        CHECK(std::abs(ms(events[0].delay, sample_rate) - took) <= 4, "note %d at %d Hz", note, sample_rate);
        CHECK(std::abs(events[0].bend_cents) <= 8, "note %d at %d Hz", note, sample_rate);
        CHECK(events.back().cause == follower_Cause_silence, "note %d at %d Hz", note, sample_rate);
      }
    }
  }
}

static void a_note_left_to_die_away_is_one_note() {
  for (int note = 40; note <= 88; note += 6) {
    StringModel string(rate);
    string.pick(note);
    string.ring(6000);
    const Events events = follow(string.sound);
    CHECK(notes_of(events) == Notes{note} && events.back().cause == follower_Cause_silence, "note %d", note);
  }
}

static void a_bend_and_release_is_one_note() {
  for (int note = 38; note <= 88; note++) {
    for (double semitones : {-2.0, 0.5, 1.0, 1.5, 2.0}) {
      for (double time : {80, 110, 250}) {
        StringModel string(rate, note);
        string.pick(note);
        string.ring(60 + note * 0.3);
        string.bend(note + semitones, time);
        string.ring(70);
        const long held_until = string.sound.size();
        string.bend(note, time);
        string.ring(70);

        const Events events = follow(string.sound);
        CHECK(notes_of(events) == Notes{note}, "note %d by %g in %g ms", note, semitones, time);
        long cents = 0;
        for (const Event& event : events) {
          if (event.decided_at <= held_until) cents = event.bend_cents;
        }
        CHECK(std::abs(cents - 100 * semitones) <= 5, "note %d by %g in %g ms", note, semitones, time);
      }
    }
  }
}

// Near the bridge a low string's wave is one pulse, so its readings move in steps, a cycle apart.
static void a_quick_bend_of_a_bright_low_string_is_one_note() {
  for (double wait = 130; wait < 145; wait++) {
    StringModel string(rate);
    string.pickup_position = 0.06;
    string.pick_position = 0.15;
    string.pick(40);
    string.ring(wait);
    string.bend(38.13, 85);
    string.ring(80);
    CHECK(notes_of(follow(string.sound)) == Notes{40}, "after %g ms", wait);
  }
}

static void an_octave_of_whammy_is_one_note_if_the_range_allows() {
  Settings settings = default_settings(rate);
  settings.bend_range_cents = 1200;
  settings.gate_db = -70;  // The highest notes fade below the usual gate before they arrive.
  for (int note = 38; note <= 88; note++) {
    for (int semitones : {-12, 12}) {
      StringModel string(rate, note);
      string.pick(note, 0.5);
      string.ring(60);
      string.bend(note + semitones, 6 * 80);
      string.ring(70);

      const Events events = follow(string.sound, settings);
      CHECK(notes_of(events) == Notes{note}, "note %d by %d", note, semitones);
      CHECK(std::abs(events.back().bend_cents - 100 * semitones) <= 5, "note %d by %d", note, semitones);
    }
  }
}

static void wide_vibrato_is_one_note() {
  for (int note = 38; note <= 88; note++) {
    StringModel string(rate, note);
    string.pick(note);
    string.ring(50);
    for (int swing = 0; swing < 8; swing++) string.bend(note + (swing % 2 ? -0.5 : 0.5), 70);
    CHECK(notes_of(follow(string.sound)) == Notes{note}, "note %d", note);
  }
}

static void hammer_ons_and_pull_offs_are_new_notes() {
  for (int note = 40; note <= 88; note++) {
    for (int step : {-12, -7, -5, -3, -2, -1, 1, 2, 3, 5, 7, 12}) {
      if (note + step < 40 || note + step > 88) continue;
      StringModel string(rate, note);
      string.pick(note);
      string.ring(100 + note * 0.7);
      const long fretted_at = string.fret(note + step);
      string.ring(120);

      const Events starts = starts_of(follow(string.sound));
      CHECK(notes_of(starts) == (Notes{note, note + step}), "note %d by %d", note, step);
      if (starts.size() != 2) continue;

      const double took = ms(starts[1].decided_at - fretted_at);
      CHECK(took <= (std::abs(step) < 12 ? 45 : 65), "note %d by %d in %g ms", note, step, took);

      // A pull-off that sounds like a pick may be timed from its second cycle.
      const double cycle = cycle_of(note + step);
      const double tolerance = starts[1].cause == follower_Cause_pick ? 10 + cycle : 10;
      CHECK(std::abs(ms(starts[1].delay) - took) <= tolerance, "note %d by %d", note, step);
    }
  }
}

static void fast_picking_on_one_fret_is_a_note_per_pick() {
  for (int note = 38; note <= 88; note++) {
    for (double touch_ms : {8, 20}) {
      StringModel string(rate, note);
      for (double force : {0.3, 0.3, 0.2, 0.35, 0.25}) {
        string.pick(note, force, touch_ms);
        string.ring(70 + note * 0.1);
      }

      const Events starts = starts_of(follow(string.sound));
      CHECK(notes_of(starts) == Notes(5, note), "note %d, touched for %g ms", note, touch_ms);
      for (const Event& start : starts) CHECK(start.cause == follower_Cause_pick, "note %d", note);
    }
  }
}

static bool random_melodies_are_followed(Dice& dice) {
  const int sample_rate = dice.seed % 2 ? 44100 : 48000;
  StringModel string(sample_rate, dice.seed);
  string.pickup_position = dice.between(0.05, 0.25);

  Notes melody;
  for (int i = 0; i < 12; i++) {
    melody.push_back(dice.from(40, 84));
    string.pick_position = dice.between(0.08, 0.3);
    const double pitch = melody.back() + dice.between(-0.25, 0.25), force = dice.between(0.15, 0.5);
    string.pick(pitch, force, dice.between(8, 25));
    string.ring(dice.between(70, 200));
    if (dice.from(0, 3) == 0) string.bend(pitch + 2, dice.between(80, 200));
    if (dice.from(0, 3) == 0) string.mute(dice.between(10, 100));
  }
  return notes_of(follow(string.sound, default_settings(sample_rate))) == melody;
}

static void clicks_during_vibrato_start_nothing() {
  for (int note = 38; note <= 88; note++) {
    StringModel string(rate, note);
    string.pick(note);
    for (int swing = 0; swing < 8; swing++) string.bend(note + (swing % 2 ? 0 : 0.3), 90);
    for (int click = 1; click <= 4; click++) {
      for (int i = 0; i < 24; i++) string.sound[click * 6100 + note * 37 + i] += 0.3f;
    }
    CHECK(notes_of(follow(string.sound)) == Notes{note}, "note %d", note);
  }
}

static void a_slide_ends_on_its_last_fret() {
  for (int note = 45; note <= 80; note++) {
    for (int step : {-1, 1}) {
      for (double ms_per_fret : {10, 25, 60}) {
        StringModel string(rate, note);
        string.pick(note);
        string.ring(100);
        for (int fret = 1; fret <= 5; fret++) {
          string.bend(note + step * fret, 2);
          string.ring(ms_per_fret);
        }
        string.ring(100);

        const Events events = follow(string.sound);
        const Event& last = events.back();
        CHECK(std::abs(100 * (last.note - note - 5 * step) + last.bend_cents) <= 5, "note %d by %d", note, step);
        if (ms_per_fret == 60) CHECK(notes_of(events).size() == 6, "note %d by %d", note, step);
      }
    }
  }
}

// A string's sound is spiky, so its peaks are far above its level, and a short look at it misleads.
static void a_steady_buzz_just_under_the_gate_starts_nothing() {
  for (double note = 38; note <= 70; note += 0.37) {
    const double hz = hz_of(note);
    std::vector<float> sound(rate / 4);
    for (size_t i = 0; i < sound.size(); i++) {
      for (int harmonic = 1; harmonic <= 18; harmonic++) {
        sound[i] += 0.97 * gate / 3 * std::cos(2 * std::numbers::pi * hz * harmonic * i / rate);
      }
    }
    CHECK(follow(sound).empty(), "note %g", note);

    for (float& sample : sound) sample *= 1.5f;
    CHECK(starts_of(follow(sound)).size() == 1, "note %g", note);
  }
}

static bool wild_sound_makes_whole_notes_in_blocks_of_any_size(Dice& dice) {
  auto either = [&](auto a, auto b) { return dice.from(0, 1) ? a : b; };
  const Settings settings = {
      .sample_rate = either(either(22050, 44099), either(48000, 384000)),
      .gate_db = either(either(-120.0, 0.0), -50.0),
      .bend_range_cents = either(0, 1200),
      .lowest_note = either(30, 64),
      .tuning_hz = either(400.0, 480.0),
  };

  std::vector<float> sound;
  for (int burst = 0; burst < 12; burst++) {
    const float amplitude = either(either(0.0f, 1e-40f), either(0.2f, follower_max_sample));
    const double glide = std::exp2(double(dice.from(-20, 20)) / settings.sample_rate);
    double cycles = 0, hz = 15 * std::exp2(dice.from(0, 999) / 100.0);
    const bool is_noise = dice.from(0, 4) == 0;
    for (long left = dice.from(0, settings.sample_rate / 8 - 1); left > 0; left--) {
      cycles += (hz *= glide) / settings.sample_rate;
      sound.push_back((is_noise ? dice.from(0, 1) : long(2 * cycles) % 2) ? amplitude : -amplitude);
    }
  }

  const Events whole = follow(sound, settings, sound.size());
  return std::ranges::equal(whole, follow(sound, settings, either(1, 777)), are_same);
}

int main() {
  every_fret_is_one_prompt_note();
  a_note_left_to_die_away_is_one_note();
  a_bend_and_release_is_one_note();
  a_quick_bend_of_a_bright_low_string_is_one_note();
  an_octave_of_whammy_is_one_note_if_the_range_allows();
  wide_vibrato_is_one_note();
  hammer_ons_and_pull_offs_are_new_notes();
  fast_picking_on_one_fret_is_a_note_per_pick();
  check_rate("a melody", 0, 60, random_melodies_are_followed);
  clicks_during_vibrato_start_nothing();
  a_slide_ends_on_its_last_fret();
  a_steady_buzz_just_under_the_gate_starts_nothing();
  check_rate("wild sound", 0, 96, wild_sound_makes_whole_notes_in_blocks_of_any_size);
  return exit_code();
}
