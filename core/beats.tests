// Takes a note through some levels, each of which it reaches evenly in 200 ms.
fn beats_after(levels: [F64]) -> Beats {
  var beats = Beats.new(), past = List.filled(25, levels[0])
  for at in 1..levels.size {
    for frame in 1..=100 {
      past.push(levels[at - 1] + (levels[at] - levels[at - 1]) * F64(frame) / 100.0)
      beats.measure(Levels { now: past[past.size - 1], earlier: past[past.size - 26] }, 0.0)
    }
  }

  beats
}

test "a dip can come back as far as the level before it" {
  beats = beats_after([4.0, 4.0, 1.0, 3.0])
  expect beats.explain(3.9) and not beats.explain(4.1)
}

test "a level that's long gone, or 15 dB over the dip, is no beat" {
  expect not beats_after([4.0, 4.0, 1.0, 1.0, 1.0, 1.0, 2.0]).explain(2.0)
  expect not beats_after([40.0, 40.0, 1.0]).explain(6.1)
}

test "a steady climb of 9 dB can be a beat, and one of 11 dB can't" {
  (level, is_beat) = each((2.9, true), (3.6, false))
  var beats = beats_after([4.0, 4.0, 1.0])
  beats.measure(Levels { now: level, earlier: 1.0 }, 0.0)
  expect beats.explain(level) == is_beat
}

test "a sudden rise is no beat, and nor is a sound that has outgrown the note" {
  var beats = beats_after([4.0, 4.0, 1.0])
  beats.measure(Levels { now: 3.0, earlier: 1.0, has_stepped: true }, 0.0)
  expect not beats.explain(3.0)
  expect not beats_after([4.0, 4.0, 1.0, 5.0, 4.5]).explain(4.5)
}

test "a tail can come back to about its note's level, and to 15 dB over its lowest" {
  tail = beats_after([4.0, 4.0, 0.9]).tail(4500)
  expect tail.explains(4.9) and not tail.explains(5.1)
  expect tail.aged(Levels { now: 0.4 }, 1.0, Beats.new()) is some(lower)
    and lower.explains(2.9)
    and not lower.explains(3.1)
}

test "a tail is forgotten after 3 s under the gate, but not while it's over it" {
  level = each(0.9, 1.05)
  var tail: Tail? = beats_after([4.0, 4.0, 0.9]).tail(4500)
  for _ in 0..=3000 / frame_ms { tail = tail?.aged(Levels { now: level }, 1.0, Beats.new()) }
  expect (tail is none) == (level < 1.0)
}
