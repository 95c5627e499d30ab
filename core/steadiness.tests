fn after(pitches: [Pitch]) -> Steadiness {
  var steadiness = Steadiness.new(10)
  for pitch in pitches { steadiness.follow(pitch) }
  steadiness
}

test "a wobble is steady, and a slow drift isn't" {
  expect after([4500, 4510, 4490, 4505]).frames == 4
  expect after([4500, 4506, 4512, 4518]).frames == 2
}

test "an interruption starts the count again" {
  var steadiness = after([4500, 4500])
  steadiness.interrupt()
  steadiness.follow(4500)
  expect steadiness.frames == 1
}
