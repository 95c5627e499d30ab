import ./settings { defaults }
import ./sound { SoundBuffer }
import ./strings

fn candidates_in(sound: [F32]) -> List<Candidate> {
  var buffer = SoundBuffer.new(defaults(strings.rate).checked())
  for sample in sound { buffer.add(F64(sample)) }
  copy scan(buffer.latest(), 3750).items()
}

test "every fret's pitch is the first close match, to within 4 cents" {
  note = each(38..=88)
  candidates = candidates_in(strings.picked(F64(note), 60))
  expect candidates.first_where(candidate => candidate.mismatch < 0.05) is some(first)
    and (first.pitch - 100 * note).abs() <= 4
}

test "a note with no fundamental still repeats at its own period" {
  sound = strings.tone(60, _ => 45.0, (_, harmonic) => if harmonic == 1 { 0.0 } else { 0.1 })
  expect candidates_in(sound).filter(found => found.mismatch < 0.05).map(found => found.pitch)
    == [4500]
}

test "hiss and silence have no close match" (seed: u64) {
  expect candidates_in(strings.hiss(60, 0.1, seed)).all(candidate => candidate.mismatch > 0.15)
  expect candidates_in(strings.silence(60)).is_empty()
}

fn plain_mismatch(pairs: [(i8, i8)]) -> F64 {
  difference = pairs.sum(((a, b)) => (Int(a) - Int(b)).pow(2))
  energy = pairs.sum(((a, b)) => Int(a).pow(2) + Int(b).pow(2))
  if energy == 0 { 1.0 } else { F64(difference) / F64(energy) }
}

test "the vector loop agrees with the definition" (pairs: List<(i8, i8)>) {
  tripled = pairs + pairs + pairs
  fast = mismatch_of(tripled.map(pair => F32(pair.0)), tripled.map(pair => F32(pair.1)))
  expect F64(fast).is_near(plain_mismatch(tripled), 1e-5)
}
