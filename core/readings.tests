fn at(pitch: Pitch, mismatch: F32, span: Frames = 100) -> Candidate {
  Candidate { pitch, mismatch, span }
}

test "a multiple of the period doesn't win by fitting a little better" {
  expect fresh_reading([at(5200, 0.015), at(4000, 0.001)], 100)?.pitch == 5200
}

test "a strong harmonic loses to a period that fits much better" {
  expect fresh_reading([at(5200, 0.08), at(4000, 0.005)], 100)?.pitch == 4000
}

test "a period that was measured on sound from before the note is ignored" {
  expect fresh_reading([at(5200, 0.08), at(4000, 0.005, span: 101)], 100)?.pitch == 5200
}

test "there's no reading if nothing fits well" {
  expect fresh_reading([at(5200, 0.3), at(4000, 0.2)], 100) is none
  expect fresh_reading([], 100) is none
}
