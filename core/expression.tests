import ./settings { defaults }

const config = defaults(48_000).checked() catch _ { panic("the defaults are valid") }

// When the controller changes, in milliseconds, and to what, in the 200 ms after a start at 64.
fn changes(volume_at: fn(Int) -> Volume) -> List<(Int, Int)> {
  var expression = Expression.new(config, 64, 0), sent = List<(Int, Int)>()
  for ms in 2..=200 by 2 {
    if expression.step(volume_at(ms), 48 * ms) is some(value) { sent.push((ms, value)) }
  }

  sent
}

fn volume_of(strength: Strength, unheard: Frames = 0) -> Volume {
  Volume { level: level_for(strength, config.gate), span: 8, unheard }
}

test "a rise waits 30 ms and a fall 16, and then each takes steps 10 ms apart" {
  expect changes(_ => volume_of(100)) == [(30, 79), (40, 97), (50, 100)]
  expect changes(_ => volume_of(30)) == [(16, 63), (26, 50), (36, 30)]
}

test "a ripple changes nothing" {
  expect changes(ms => volume_of(if ms % 16 < 8 { 62 } else { 66 })).is_empty()
}

test "while the note's own sound is unheard, the controller falls but doesn't rise" {
  expect changes(ms => volume_of(100, unheard: ms / 2)).is_empty()
  expect changes(ms => volume_of(30, unheard: ms / 2)) == changes(_ => volume_of(30))
}

test "a false alarm that's over within 30 ms delays nothing" {
  expect changes(ms => volume_of(100, unheard: ms / 2 % 15)) == changes(_ => volume_of(100))
}
