const gate = 0.003

fn moment_with(gain: F64) -> Moment {
  Moment { pitch: 4300, gain, levels: Levels { now: 0.1, earlier: 0.1 }, unheard: 0, blur: 0 }
}

// A note that has had one gain for a while, and then has another.
fn after(usual: F64, latest: F64) -> Mutes {
  var mutes = Mutes.new()
  for _ in 0..50 { mutes.follow(moment_with(usual), 6, gate) }
  mutes.follow(moment_with(latest), 6, gate)
  mutes
}

fn at(pitch: Pitch, mismatch: F32) -> Reading { Reading { pitch, span: 11, mismatch } }

fn Mutes.kept_for(edit self, heard: Reading, alone: Reading?) -> Pitch? {
  @keep_in_tune(heard, alone)
  @kept_at()
}

test "a note is held once it fades faster than it did, which a palm-muted one doesn't" {
  expect after(0.99, 0.85).is_holding()
  expect not after(0.85, 0.85).is_holding()
  expect after(0.85, 0.6).is_holding()
}

test "a far louder string's pick isn't a mute" {
  var mutes = after(0.99, 0.99)
  mutes.follow(Moment { ..moment_with(0.5), levels: Levels { now: 1.0, earlier: 0.1 } }, 6, gate)
  expect not mutes.is_holding()
}

test "a held note moves only if the string alone has moved" {
  var mutes = after(0.99, 0.5)
  expect mutes.kept_for(at(4380, 0.2), at(4302, 0.0)) == 4300
  expect mutes.kept_for(at(4380, 0.2), at(4380, 0.05)) == 4300
  expect mutes.kept_for(at(4380, 0.2), none) == 4300
  expect mutes.kept_for(at(4330, 0.02), at(4330, 0.0)) is none and not mutes.is_holding()
}

test "a note whose string is dead isn't bent to its neighbor" {
  var mutes = after(0.99, 0.5)
  mutes.follow(Moment { ..moment_with(0.5), levels: Levels { now: 0.01, earlier: 0.1 } }, 6, gate)
  expect mutes.kept_for(at(4400, 0.0), at(4400, 0.0)) == 4300
}
