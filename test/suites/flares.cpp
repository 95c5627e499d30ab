// Picks hard after a soft note. Controller 11 mustn't make the old note flare up before the new one starts.
#include "events.hpp"
#include "expression.hpp"
#include "plucks.hpp"
#include "string_model.hpp"
#include "synth.hpp"

// Whether controller 11 stays within 3 of where it stood at a pick, until a note starts, if one does.
static bool has_no_flare(double picked_at, const Performance& played) {
  const int before = expression_at(picked_at, played);
  for (const Event& start : starts_of(played.events)) {
    const double started_at = ms(start.decided_at, played.settings.sample_rate);
    if (started_at <= picked_at) continue;
    for (double time = picked_at; time < started_at - 0.5; time++) {
      if (expression_at(time, played) > before + 3) return false;
    }
    break;
  }
  return true;
}

static void a_hard_pick_after_a_soft_note() {
  const Performance played = perform_loudly(sound_of({{57, 0, 400, 0.1}, {64, 400, INFINITY, 1.5}}, 2000));
  CHECK(notes_of(played.events) == (Notes{57, 64}) && has_no_flare(400, played), "57 and then 64");
}

// The old string is muted within `overlap` of the pick, and the new one is up to 30 dB louder.
static auto a_change_of_string_has_no_flare(double overlap) {
  return [=](Dice& dice) {
    const Settings settings = draw_settings(dice);
    Pluck first = draw_tone(dice, settings), second = draw_tone(dice, settings);
    first.amplitudes = second.amplitudes = harmonics(0.2);
    first.gain = gain_of(dice.between(-22, -5));
    second.gain = first.gain * gain_of(dice.between(-6, 27));
    second.picked_at = dice.between(120, 400);
    first.muted_at = second.picked_at + dice.between(0, overlap);
    const std::vector<float> sound = sound_of({first, second}, first.muted_at + 150, settings.sample_rate);
    return has_no_flare(second.picked_at, perform_loudly(sound, settings));
  };
}

// It's the same note a third of the time.
static bool a_harder_pick_of_one_string_has_no_flare(Dice& dice) {
  const Settings settings = draw_settings(dice);
  StringModel string(settings.sample_rate, dice.random());
  string.pickup_position = dice.between(0.05, 0.25);
  const double note = draw_tone(dice, settings).note;
  string.pick(note, dice.between(0.03, 0.3));
  string.ring(dice.between(120, 600));

  const double touched_at = ms(string.sound.size(), settings.sample_rate);
  string.pick(dice.from(0, 2) ? draw_tone(dice, settings).note : note, dice.between(0.3, 0.6), dice.between(0, 25));
  string.ring(150);
  return has_no_flare(touched_at, perform_loudly(string.sound, settings));
}

// The few that are allowed to be wrong are README.md's limit: a soft neighbor that beats with the note before it's
// noticed.
int main() {
  a_hard_pick_after_a_soft_note();
  check_rate("Mutes at the pick", 0, 1000, a_change_of_string_has_no_flare(0));
  check_rate("Late mutes", 0, 1000, a_change_of_string_has_no_flare(100));
  check_rate("Long overlaps", 2, 1000, a_change_of_string_has_no_flare(400));
  check_rate("Picks of one string", 0, 1000, a_harder_pick_of_one_string_has_no_flare);
  return exit_code();
}
