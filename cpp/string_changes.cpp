// Moves from one string to another while the first still rings, and plays that into the built library.
#include <complex>
#include <cstdlib>
#include <numbers>

#include "checks.hpp"

// A string that has six harmonics. It fades by a factor of e each second, and once it's muted, also
// each 10 ms. Times are in milliseconds.
struct Pluck {
  double note, picked_at, muted_at = INFINITY;
};

static std::vector<float> sound_of(const std::vector<Pluck>& plucks, double length) {
  std::vector<float> sound(std::lround(length * rate / 1000));
  for (const Pluck& pluck : plucks) {
    const double hz = 440 * std::exp2((pluck.note - 69) / 12);
    for (size_t i = std::lround(pluck.picked_at * rate / 1000); i < sound.size(); i++) {
      const double age = (ms(i) - pluck.picked_at) / 1000;
      const auto turn = std::polar(1.0, 2 * std::numbers::pi * hz * age);
      std::complex<double> wave = std::exp(-age - std::max(ms(i) - pluck.muted_at, 0.0) / 10);
      for (int harmonic = 1; harmonic <= 6; harmonic++) sound[i] += 0.2 / harmonic * (wave *= turn).imag();
    }
  }
  return sound;
}

// Whether `note` has started by `time`, and sounds until the flush.
static bool sounds_from(double time, long note, const Events& events) {
  const Events starts = starts_of(events);
  return !starts.empty() && starts.back().note == note && ms(starts.back().decided_at) <= time &&
         events.back().cause == follower_Cause_flush;
}

static void a_string_that_is_muted_late_adds_no_note() {
  struct Change {
    long from, to;
    double muted_at;
  };
  for (auto [from, to, muted_at] :
       {Change{64, 59, 280}, {74, 70, 280}, {64, 57, 280}, {55, 53, 350}, {59, 64, 350}, {59, 40, 280}}) {
    const Events events = follow(sound_of({{double(from), 0, muted_at}, {double(to), 250}}, 700));
    CHECK(notes_of(events) == (Notes{from, to}), "%ld to %ld", from, to);
    CHECK(sounds_from(muted_at + 80, to, events), "%ld to %ld", from, to);
    CHECK(std::abs(events.back().bend_cents) <= 5, "%ld to %ld", from, to);
  }

  CHECK(sounds_from(630, 59, follow(sound_of({{64, 0, 550}, {59, 250}}, 900))), "a long overlap");
  CHECK(sounds_from(360, 69, follow(sound_of({{57, 0, 280}, {69, 250}}, 700))), "an octave");
}

int main() {
  a_string_that_is_muted_late_adds_no_note();
  return failures == 0 ? EXIT_SUCCESS : EXIT_FAILURE;
}
