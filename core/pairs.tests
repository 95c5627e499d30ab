import ./settings { defaults }
import ./sound { Remainder, SoundBuffer }
import ./strings { hiss, mixed, muted, picked, tone }

const config = defaults(strings.rate).checked()

fn buffer_of(sound: [F32]) -> SoundBuffer {
  var buffer = SoundBuffer.new(config)
  for sample in sound { buffer.add(F64(sample)) }
  buffer
}

fn pair_in(sound: [F32], known: Int) -> Pair? {
  var pairs = Pairs.new()
  pairs.search(buffer_of(sound).latest(), 100 * known)
}

test "a second string is found at any interval that isn't a harmonic" {
  known = each(45, 64)
  other = known + each(-5, -4, -2, -1, 1, 2, 3, 7, 11, 13, 16)
  expect pair_in(mixed(picked(F64(known), 150), picked(F64(other), 60)), known) is some(pair)
    and pair.is_sure
    and (pair.known.pitch - 100 * known).abs() <= 3
    and (pair.other.pitch - 100 * other).abs() <= 3
    and not pair.known.is_muted
    and not pair.other.is_muted
}

test "one string is never a pair, whatever was known before" {
  note = each(40, 47, 60)
  amplitudes = each([0.2, 0.1, 0.07, 0.05, 0.04, 0.03], [0.03, 0.2, 0.03, 0.08, 0.0, 0.02])
  sound = tone(80, _ => F64(note), (_, harmonic) => amplitudes[harmonic - 1])
  expect pair_in(sound, note + each(-1, 0, 2, 7, 12, 19, 24)) is none
  expect pair_in(mixed(sound, hiss(80, 0.02, 1)), note) is none
}

test "a string and its octave are told apart only once the lower is muted" {
  expect pair_in(mixed(picked(57.0, 150), picked(69.0, 80)), 57) is none

  var pairs = Pairs.new()
  buffer = buffer_of(mixed(muted(57.0, 150, 125.0), picked(69.0, 80)))
  expect pairs.near(buffer.latest(), 5700, 6900) is some(pair)
    and pair.is_sure
    and pair.known.is_muted
}

test "the low note that two strings share isn't taken for one of them" {
  var pairs = Pairs.new()
  buffer = buffer_of(mixed(muted(64.0, 150, each(120.0, 150.0)), picked(59.0, 80)))
  expect pairs.near(buffer.latest(), 6400, 4000) is none
  expect pairs.near(buffer.latest(), 6400, 5900)?.is_sure == true
}

test "a low neighbor is read two cycles after its pick" {
  buffer = buffer_of(mixed(picked(43.0, each(130..135)), picked(41.0, 28)))
  var pairs = Pairs.new()
  expect pairs.read_beside(buffer.latest(), 4300, 14) is some(reading)
    and (reading.pitch - 4100).abs() <= 12
}

fn reading_in(sound: [F32], note: Int) -> Reading {
  candidates = scan(buffer_of(sound).latest(), config.lowest_pitch())
  found = candidates.items().min_by(one => (one.pitch - 100 * note).abs()) else panic("no period")
  Reading { pitch: found.pitch, span: found.span, mismatch: found.mismatch }
}

fn brushed(note: F64, ms: Int) -> List<F32> { picked(note, ms).map(sample => 0.17 * sample) }

test "a pair is found before a usual stretch of it has been heard" {
  var pairs = Pairs.new()
  buffer = buffer_of(mixed(picked(58.0, 60), brushed(40.0, 26)))
  expect pairs.near(buffer.latest(), 5800, 4000, 12) is some(pair)
    and (pair.other.pitch - 4000).abs() < 30
  expect pairs.near(buffer.latest(), 5800, 4000, 10) is none
}

test "a bending string is read exactly beside one that holds still" {
  ms = each(100, 110, 120)
  sound = mixed(tone(ms, time => 50.0 + time / 200.0, strings.fading), brushed(47.0, ms))
  var pairs = Pairs.new()
  expect pairs.fit_beside(buffer_of(sound).latest(), reading_in(sound, 50).pitch, 4700)
      is some(fitted)
    and (fitted.part.pitch - (5000 + (ms - 10) / 2)).abs() <= 4
    and fitted.mismatch < 0.002
}

test "one string fits while it swells, and two don't" {
  swell = tone(50, _ => 45.0, (time, harmonic) => time / 250.0 / F64(harmonic))
  both = mixed(picked(45.0, 50), brushed(52.0, 50))
  var pairs = Pairs.new()
  expect pairs.misfit(buffer_of(swell).latest(), reading_in(swell, 45)) is some(one) and one < 0.003
  expect pairs.misfit(buffer_of(both).latest(), reading_in(both, 45)) is some(two) and two > 0.01
}

test "a quiet string is read under a note whose pitch is only roughly known" {
  buffer = buffer_of(mixed(picked(57.0, 100), brushed(50.0, 100)))
  var pairs = Pairs.new()
  expect pairs.read_under(buffer.latest(), each(5690, 5700, 5710)) is some(under)
    and (under.pitch - 5000).abs() <= 5
}

test "two strings are a pair once a quiet third is left out" {
  buffer = buffer_of(mixed(mixed(picked(56.0, 150), brushed(45.0, 150)), picked(58.0, 80)))
  var pairs = Pairs.new()
  expect pairs.near(buffer.latest(), 5600, 5800)?.is_sure != true

  var remainder = Remainder.new()
  expect remainder.fill(buffer.latest(), 4500)
  expect pairs.search(remainder.of(buffer.latest()), 5600) is some(pair)
    and pair.is_sure
    and (pair.other.pitch - 5800).abs() <= 3
}

// A string of 20 harmonics, which are sharper the higher they are.
fn stiff(note: F64, ms: Int) -> List<F32> {
  var sound = strings.silence(ms)
  for harmonic in 1..=20 {
    k = F64(harmonic)
    pitch = note + 12.0 * (k * (1.0 + 0.0001 * k * k).sqrt()).log2()
    sound = mixed(sound, tone(ms, _ => pitch, (_, own) => if own == 1 { 0.1 / k } else { 0.0 }))
  }

  sound
}

test "a string is found under a stiff one, whose own harmonics aren't taken for one" {
  var pairs = Pairs.new()
  other = each(42, 45, 55)
  both = mixed(stiff(40.0, 150), brushed(F64(other), 150))
  expect pairs.look_under(buffer_of(both).latest(), 4005, 100 * other) is :string(_)
  expect pairs.look_under(buffer_of(stiff(40.0, 150)).latest(), 4005, each(4128, 4200)) is :nothing
}

test "hum isn't a string" {
  var pairs = Pairs.new()
  hum = tone(150, _ => 46.5, (_, harmonic) => if harmonic == 1 { 0.002 } else { 0.0 })
  expect pairs.look_under(buffer_of(mixed(picked(57.0, 150), hum)).latest(), 5700, 4650) is :nothing
}
