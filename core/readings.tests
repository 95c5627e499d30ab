fn at(pitch: Pitch, mismatch: F32, span: Frames = 100) -> Candidate {
  Candidate { pitch, mismatch, span }
}

test "a multiple of the period doesn't win by fitting a little better" {
  expect fresh_reading([at(5200, 0.015), at(4000, 0.001)], 100)?.pitch == 5200
}

test "a strong harmonic loses to a period that fits much better" {
  expect fresh_reading([at(5200, 0.08), at(4000, 0.005)], 100)?.pitch == 4000
}

test "a period that was measured on sound from before the note is ignored" {
  expect fresh_reading([at(5200, 0.08), at(4000, 0.005, span: 101)], 100)?.pitch == 5200
}

test "there's no reading if nothing fits well" {
  expect fresh_reading([at(5200, 0.3), at(4000, 0.2)], 100) is none
  expect fresh_reading([], 100) is none
}

test "a sounding note keeps its octave when the one below fits better" {
  var history = History.new()
  candidates = [at(5200, 0.2), at(4000, 0.01)]
  expect fresh_reading(candidates, 100)?.pitch == 4000
  expect history.read(candidates, 5200)?.pitch == 5200
}

test "a sounding note gives way once its own period stops fitting" {
  var history = History.new()
  expect history.read([at(5200, 0.4), at(4000, 0.01)], 5200)?.pitch == 4000
}

test "an octave that appears slowly is the same note, and one that appears at once isn't" {
  var slow = History.new(), sudden = History.new(), mismatch: F32 = 0.49
  for _ in 0..150 {
    expect slow.read([at(5200, mismatch), at(4000, 0.001)], 4000)?.pitch == 4000
    mismatch *= 0.96
  }

  expect sudden.read([at(5200, 0.49), at(4000, 0.001)], 4000)?.pitch == 4000
  for _ in 0..150 {
    expect sudden.read([at(5200, 0.001), at(4000, 0.001)], 4000)?.pitch == 5200
  }
}

test "an octave below that appears at once is a new note" {
  var history = History.new()
  expect history.read([at(5200, 0.001), at(4000, 0.001)], 5200)?.pitch == 5200
  expect history.read([at(5200, 0.2), at(4000, 0.001)], 5200)?.pitch == 4000
}

test "a faint lower string that's muted gives way to its harmonic, and one that fades doesn't" {
  (fade, pitch) = each((F32(0.67), 5200), (F32(0.93), 4000))
  var history = History.new(), mismatch: F32 = 0.15, reading: Reading? = none
  for _ in 0..60 {
    reading = history.read([at(5200, mismatch), at(4000, 0.001)], 4000)
    mismatch *= fade
  }

  expect reading?.pitch == pitch
}

test "the leads are the higher pitches that account for most of the sound" {
  candidates = [at(7500, 0.4), at(6300, 0.05), at(5100, 0.005), at(4400, 0.06)]
  leads = leads_above(fresh_reading(candidates, 100), candidates, 100)
  expect leads.filter_map(lead => lead?.pitch) == [6300]
}

test "a lower string that's muted gently gives way to its harmonic, but only after a pick" {
  (is_picked, fade, pitch) =
    each((true, F32(0.935), 5200), (false, F32(0.935), 4000), (true, F32(0.98), 4000))
  var history = History.new(), mismatch: F32 = 0.45, reading: Reading? = none
  if is_picked { history.hear_pick() }
  for _ in 0..300 {
    reading = history.read([at(5200, mismatch), at(4000, 0.001)], 4000)
    mismatch *= fade
  }

  expect reading?.pitch == pitch
}
