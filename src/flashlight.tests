import ./helpers { at }

expect reveals(at("d4"), 90, at(each("h4", "h2", "l4")), false)
expect not reveals(at("d4"), 90, at(each("h1", "b4", "d8")), false)

test "the beam reaches eight squares, and so never the burrow" {
  expect reveals(at("c13"), 90, at("k13"), false)
  expect not reveals(at("c13"), 90, at("l13"), false)
  tent = each(ground.pitches).tent
  expect not reveals(tent, ground.bearing(tent, ground.burrow), ground.burrow, false)
}

test "a tree, a wall or a bush gives cover" {
  expect not reveals(at("w13"), 240, at("t15"), false)
  expect not reveals(at("w3"), 270, at("p3"), false)
  expect not reveals(at("d4"), 225, at("b6"), false)
}

test "curling up works, except right beside the tent" {
  expect not reveals(at("d4"), 90, at("f4"), true)
  expect reveals(at("d4"), 90, at("e4"), true)
}
