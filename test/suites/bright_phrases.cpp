// Picks, hammers on and pulls off low notes on a bright, stiff string, and times them.
#include "bends.hpp"
#include "bright.hpp"
#include "events.hpp"
#include "hum.hpp"
#include "models.hpp"

// Whether there are just these two notes, and the second has started by `due`.
static bool are_heard(const std::vector<Bright>& strings, long first, long second, double due) {
  const Events events = follow(bright_sound_of(strings, 2000));
  return notes_of(events) == Notes{first, second} && sounds_from(due, second, events);
}

static void the_next_note_is_prompt() {
  CHECK(are_heard({{40, 0, 100}, {40, 120}}, 40, 40, 156), "a second pick");
  CHECK(are_heard({{40, 0, 230}, {40, 250, INFINITY, 0.14}}, 40, 40, 286), "a softer pick");
  CHECK(are_heard({{45, 0, 200}, {43, 200}}, 45, 43, 228), "another string");
  CHECK(are_heard({{38, 0, INFINITY, 0.2, step_of(200, 120)}}, 38, 40, 152), "a hammer-on");
}

// Neither shows as a pick, and each makes the level dip as a mute does.
static void a_dip_doesnt_hold_up_the_next_fret() {
  CHECK(are_heard({{44, 0, 147}, {43, 155, INFINITY, 0.11}}, 44, 43, 190), "a soft pick");

  StringModel string(rate);
  string.pick(44);
  string.ring(106);
  const double due = ms(string.fret(43)) + 18;
  string.ring(200);
  CHECK(sounds_from(due, 43, follow(string.sound)), "a pull-off");
}

// With no room to bend, a new fret may start its note by leaving the range.
static void a_palm_mute_doesnt_lose_a_fret_with_no_bend_range() {
  Bright string{46, 0, 245.2, 0.2, step_of(100, 364.3)};
  string.mute_time = 55;
  Settings settings = default_settings(rate);
  settings.bend_range_cents = 0;
  CHECK(notes_of(follow(bright_sound_of({string}, 600), settings)) == (Notes{46, 47}), "a hammer-on");
}

namespace {

// What was played and when, and what was heard.
struct Phrase {
  Notes notes;
  std::vector<double> times;
  Events events;
};

}  // namespace

// Checks how many phrases have a note that's lost or stray, and how long the others' notes take on average.
static void check_phrases(const char* title, size_t allowed, double allowed_ms, unsigned draws,
                          std::function<Phrase(Dice&)> draw) {
  std::atomic<long> count = 0, samples = 0;
  check_rate(title, allowed, draws, [&](Dice& dice) {
    const Phrase phrase = draw(dice);
    const Events starts = starts_of(phrase.events);
    if (notes_of(starts) != phrase.notes) return false;
    for (size_t i = 1; i < starts.size(); i++, count++) {
      samples += starts[i].decided_at - std::lround(phrase.times[i] * rate / 1000);
    }
    return true;
  });

  const double mean = ms(samples) / count;
  std::printf("  a note takes %.2f ms\n", mean);
  CHECK(mean <= allowed_ms, "%s", title);
}

struct Style {
  long lowest, highest;
  // How many frets a pick may be from the last note.
  long reach = 5;
  bool is_palm_muted = false, is_muted_gently = false, has_hum = false;
};

// Six notes. Unless they're all the same, about a third are hammered on or pulled off.
static Phrase play(Dice& dice, const Style& style) {
  Bright string = draw_bright(dice, style.lowest, style.highest);
  if (style.is_palm_muted) string.fade_time = dice.between(80, 200);

  std::vector<Bright> strings{string};
  Phrase phrase{{long(string.note)}, {0}, {}};
  auto later = [&] { return phrase.times.back() + dice.between(style.lowest < 38 ? 130 : 100, 220); };
  for (bool is_fretted = false; phrase.notes.size() < 6;) {
    const double time = later();
    Bright& last = strings.back();
    is_fretted = style.reach > 0 && !is_fretted && dice.from(0, 1);
    if (is_fretted) {
      const long frets = dice.from(1, 3) * (last.note - 3 < style.lowest || dice.from(0, 1) ? 1 : -1);
      last.bend = step_of(100 * frets, time - last.picked_at);
      phrase.notes.push_back(last.note + frets);
    } else {
      if (style.is_muted_gently) last.mute_time = dice.between(10, 60);
      last.muted_at = time - dice.between(0, 40);
      string.note = std::clamp(phrase.notes.back() + dice.from(-style.reach, style.reach), style.lowest, style.highest);
      string.picked_at = time;
      string.level = 0.2 * std::exp2(dice.between(-0.5, 0.5));
      strings.push_back(string);
      phrase.notes.push_back(string.note);
    }
    phrase.times.push_back(time);
  }

  const std::vector<float> sound = bright_sound_of(strings, later());
  if (style.has_hum) {
    const Noise hum = hum_of(draw_mains(dice), {2}, sound.size());
    phrase.events = follow(with_noise(sound, hum, 0.7 * gate));
  } else {
    phrase.events = follow_down_to(std::min(style.lowest, drop_d), sound);
  }
  return phrase;
}

static auto in(Style style) {
  return [=](Dice& dice) { return play(dice, style); };
}

// A string is damped for a moment, and the next fret is picked too softly to make it any brighter.
static Phrase pick_softly(Dice& dice) {
  Bright first = draw_bright(dice, 39, 50), second = first;
  second.note += dice.from(0, 1) ? 1 : -1;
  second.picked_at = dice.between(100, 200);
  second.level *= dice.between(0.3, 0.6);
  first.muted_at = second.picked_at - dice.between(0, 15);
  return {{long(first.note), long(second.note)},
          {0, second.picked_at},
          follow(bright_sound_of({first, second}, second.picked_at + 120))};
}

// A finger deadens the string a little as it frets it.
static Phrase fret_a_modeled_string(Dice& dice) {
  StringModel string = draw_model(dice);
  const long from = dice.from(39, 50), to = from + (dice.from(0, 1) ? 1 : -1);
  string.pick(from);
  string.ring(dice.between(100, 200));
  const double time = ms(string.fret(to));
  string.ring(120);
  return {{from, to}, {0, time}, follow(string.sound)};
}

// Each line has how many phrases may go wrong, the mean time that a note may take, and how many are drawn. The limits
// are two phrases and about 0.3 ms over today's figures, since another processor may round differently. When a figure
// falls, lower its limit.
int main() {
  the_next_note_is_prompt();
  a_dip_doesnt_hold_up_the_next_fret();
  a_palm_mute_doesnt_lose_a_fret_with_no_bend_range();
  check_phrases("one note", 108, 31.8, 300, in({38, 43, 0}));
  check_phrases("a melody", 8, 28.8, 300, in({38, 50}));
  check_phrases("a melody under drop D", 10, 47.3, 150, in({30, 37}));
  check_phrases("a palm-muted riff", 26, 29.2, 200, in({.lowest = 38, .highest = 50, .is_palm_muted = true}));
  check_phrases("gentle mutes", 12, 32.9, 150, in({.lowest = 38, .highest = 50, .is_muted_gently = true}));
  check_phrases("over hum", 5, 26.1, 150, in({.lowest = 38, .highest = 64, .has_hum = true}));
  check_phrases("a soft pick", 31, 32.0, 600, pick_softly);
  check_phrases("a modeled string", 6, 20.5, 600, fret_a_modeled_string);
  return exit_code();
}
