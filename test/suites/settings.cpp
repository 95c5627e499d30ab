// Plays one string with settings that aren't the defaults.
#include "events.hpp"
#include "plucks.hpp"

static void notes_and_bends_are_measured_from_the_tuning() {
  struct Tuning {
    double hz;
    long note, cents;
  };
  for (auto [hz, note, cents] : {Tuning{432, 57, 32}, {415, 58, 1}}) {
    Settings settings = default_settings(rate);
    settings.tuning_hz = hz;
    const Events events = follow(sound_of({{57, 0}}, 2000), settings);
    CHECK(notes_of(events) == Notes{note} && std::abs(events.front().bend_cents - cents) <= 5 &&
              std::abs(events.back().bend_cents - cents) <= 5,
          "%g Hz", hz);
  }
}

static void a_higher_gate_shuts_out_a_soft_note_and_ends_a_loud_one_sooner() {
  Settings settings = default_settings(rate);
  settings.gate_db = -30;
  CHECK(follow(sound_of({pluck_of(57, 0.02)}, 2000), settings).empty(), "a level of 0.02");

  const Events events = follow(sound_of({pluck_of(57, 0.2)}, 2000), settings);
  CHECK(notes_of(events) == Notes{57}, "a level of 0.2");
  if (events.empty()) return;

  const long strength = events.front().strength;
  const double ended_at = ms(events.back().decided_at);
  CHECK(65 <= strength && strength <= 73, "a strength of %ld", strength);
  CHECK(events.back().cause == follower_Cause_silence && 1750 <= ended_at && ended_at <= 1950, "%g ms", ended_at);
}

int main() {
  notes_and_bends_are_measured_from_the_tuning();
  a_higher_gate_shuts_out_a_soft_note_and_ends_a_loud_one_sooner();
  return exit_code();
}
