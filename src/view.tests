import ./helpers { camp_with, play }

test "the map shows you, the others and the burrow" {
  var game = camp_with(["ann", "bo"])
  _ = play(edit game, "ann", "w 2")
  _ = play(edit game, "bo", "e")
  expect look(game, "ann").contains(" 8 Y . . . . . . . . . @ . O & . . . . . . . . % % . .")
  expect look(game, "ann").contains("You're at k8, on soft grass")
  expect who(game).contains("bo is at n8")
}
