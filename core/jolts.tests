// Takes a note through some frames, each of which is a mismatch and a level.
fn jolts_after(frames: [(F32, F64)]) -> Jolts {
  var jolts = Jolts.new()
  for (mismatch, level) in frames { jolts.measure(mismatch, level) }
  jolts
}

fn held(ms: Int, mismatch: F32) -> List<(F32, F64)> { List.filled(ms / frame_ms, (mismatch, 1.0)) }

test "a dip is no jolt, though the wave fits far worse in it" {
  expect not jolts_after(held(100, 0.004) + [(0.1, 0.2)]).confirm(1)
}

test "a sudden misfit is a jolt, for a pick that's about as old" {
  jolts = jolts_after(held(100, 0.004) + held(2, 0.1) + held(40, 0.004))
  expect jolts.confirm(20) and not jolts.confirm(5)
}

test "one pick doesn't hide the next, and nor does a scratch" {
  before = each(held(10, 0.1) + held(30, 0.004), held(200, 0.9))
  expect jolts_after(held(100, 0.004) + before + held(6, 0.05)).confirm(3)
}
