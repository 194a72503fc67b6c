// Otherwise a hedgehog could take a stride without scurrying, by being sent home between two
// rustles.
test "no camper can hear a rustle at the burrow" {
  expect sound.loudness(
    sound.rustle_on(ground.burrow.terrain()),
    ground.burrow,
    each(ground.pitches).tent,
  ) == 0
}
