test "the background falls at once, and a pick hardly raises it" {
  var background = Background.new()
  background.limit(0.001)
  for _ in 0..10 {
    background.grow()
    background.limit(0.1)
  }

  expect 0.001 < background.mismatch < 0.002
}
