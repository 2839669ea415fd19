// The side that a boat is on after each tick, from a start with this vane.
fn sides(start: i16, ticks: [(Lean, i16)]) -> List<Side> {
  var tack = Tack(start), seen = List<Side>()
  for (lean, vane) in ticks {
    tack = tack.after(lean, vane)
    seen.push(tack.side)
  }

  seen
}

test "a boat starts on port with the wind dead astern, and on starboard with it dead ahead" {
  expect Tack(-0x8000).side is :port and Tack(0).side is :starboard
}

test "a slow gybe counts once, however the vane flickers" {
  seen = sides(-32_760, [(-6, 32_760), (1, 32_760), (8, -32_768), (15, 32_750), (15, -32_768)])
  expect seen == [:port, :starboard, :starboard, :starboard, :starboard]
}

test "a gybe that the vane hasn't shown counts once the wind is past the margin" {
  expect sides(-32_768, [(45, -32_768), (45, 32_700), (46, -32_768)]) == [:port, :port, :starboard]
}

test "a quick tack counts as soon as the vane shows it" {
  expect sides(600, [(10, -3), (-590, -400)]) == [:port, :port]
  expect sides(600, [(-10, 3), (-590, -400)]) == [:starboard, :port]
}
