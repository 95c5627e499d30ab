import ./settings { defaults }

const config = defaults(48_000).checked() catch _ { panic("the defaults are valid") }

fn frame_at(pitch: Pitch, attack: Attack? = none) -> Frame {
  reading = Reading { pitch, span: 10, mismatch: 0.0 }
  Frame {
    loudness: :above_gate,
    strength: 90,
    cycle: 8,
    reading,
    is_reading_loud: true,
    age: 20,
    attack,
  }
}

// A tracker whose note has been at A2 for a while.
fn holding() -> Tracker {
  var tracker = Tracker.new(config)
  for _ in 0..10 { _ = tracker.step(frame_at(4500)) }
  tracker
}

// These show that the claims' conditions are ones that a tracker really meets.
test "a small move is smooth" {
  var tracker = holding()
  claim tracker.holds_steadily(45) and tracker.finds_smooth(frame_at(4530))
  expect tracker.step(frame_at(4530))?.action == :bend(4530)
}

test "a pick that has lasted is due, and a click isn't" {
  claim holding().finds_due(frame_at(4500, Attack { age: 20, has_lasted: true })) == :pick
  claim holding().finds_due(frame_at(4500, Attack { age: 20, has_lasted: false })) is none
}

test "a step of a fret or more is a jump" {
  pitch = each(4400, 4600, 5700)
  frame = frame_at(pitch)
  claim frame.reading is some(reading) and holding().is_a_step(frame, reading)
  expect a_step_is_a_jump(holding(), frame)?.action == :start(pitch, 90)
}

test "a mute keeps the note's bend, and doesn't hold up a jump" {
  var tracker = holding()
  expect tracker.step(Frame { ..frame_at(4530), kept_at: 4500 })?.action == :bend(4500)

  frame = Frame { ..frame_at(4600), kept_at: 4500 }
  expect a_step_is_a_jump(holding(), frame)?.action == :start(4600, 90)
}
