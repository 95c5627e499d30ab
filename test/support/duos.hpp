// A note that has a quiet string ringing beside it.
#pragma once

#include <algorithm>
#include <array>

#include "bends.hpp"
#include "dice.hpp"
#include "events.hpp"
#include "plucks.hpp"
#include "units.hpp"

// A note, and a string that stays `under` decibels below it until `length`.
struct Duo {
  Pluck loud, quiet;
  double length;
  int sample_rate = rate;

  void set_quiet(double under) {
    double most = 0;
    for (double time = loud.picked_at; time <= length; time += 20) {
      most = std::max(most, quiet.level_at(time) / loud.level_at(time));
    }
    quiet.gain *= gain_of(-under) / most;
  }

  Events events() const { return follow(sound_of({loud, quiet}, length, sample_rate), default_settings(sample_rate)); }

  // Whether the pick starts one prompt note, which lasts until `end` and follows the loud string.
  bool is_one_note(const Events& events, double end) const {
    Events starts = starts_of(events);
    std::erase_if(starts, [&](const Event& start) {
      return ms(start.decided_at, sample_rate) <= loud.picked_at + 4 || ms(start.decided_at, sample_rate) > end;
    });
    if (starts.size() != 1 || ms(starts[0].decided_at, sample_rate) > loud.picked_at + 80) return false;

    const long note = std::lround(loud.note), other = std::lround(quiet.note);
    if (starts[0].note != note && !(starts[0].note == other && are_harmonic(note, other))) return false;
    for (const Event& event : events) {
      const bool is_its_end = event.kind == follower_Kind_end && event.note_id == starts[0].note_id;
      if (is_its_end && ms(event.decided_at, sample_rate) < end - 1) return false;
    }

    // A bend is where the string was at some time in the last 30 ms, to within a quarter of a fret.
    for (double age = 90; loud.picked_at + age < end; age += 10) {
      const double cents = bend_at(loud.picked_at + age, events, sample_rate) - 100 * (loud.note - note);
      double error = INFINITY;
      for (double ago = 0; ago <= 30; ago++) error = std::min(error, std::abs(cents - loud.bend(age - ago)));
      if (error > 25) return false;
    }
    return true;
  }
};

// The quiet string is brushed by the same stroke, or has been ringing. The note may bend or shake.
inline Duo draw_duo(Dice& dice, double most_under) {
  Duo duo{pluck_of(dice.from(40, 88) + dice.between(-0.1, 0.1), dice.between(0.2, 0.4)),
          pluck_of(dice.from(0, 2) ? open_strings[dice.from(0, 5)] : dice.from(40, 80), 0.2), 0};
  duo.sample_rate = draw_rate(dice);
  duo.loud.dulling = duo.quiet.dulling = dice.from(0, 1);
  duo.loud.picked_at = dice.from(0, 2) ? 20 : dice.between(80, 300);
  duo.quiet.picked_at = dice.from(0, 1) ? 20 : dice.between(10, 35);
  duo.length = duo.loud.picked_at + 800;
  duo.set_quiet(dice.between(15, most_under));

  const double from = dice.between(90, 250), length = dice.between(80, 250), depth = dice.between(15, 50);
  const long move = dice.from(0, 5);
  if (move < 4) duo.loud.bend = bend_of(std::array{200, 200, 100, -200}[move], from, length, 80);
  if (move == 4) duo.loud.bend = vibrato_of(depth, from, 6);
  return duo;
}
