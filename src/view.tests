import ./helpers { camp_with, give, play, run }

test "the map shows you, the others and the burrow" {
  var game = camp_with(["ann", "bo"])
  _ = play(edit game, "ann", "w 2")
  _ = play(edit game, "bo", "e")
  expect look(game, "ann").contains(" 8 Y . . . . . . . . . @ . O & . . . . . . . . % % . .")
  expect look(game, "ann").contains("You're at k8, on soft grass")
  expect who(game).contains("bo is at n8")
}

test "the hint for newcomers gets them fed, whichever pitch Priya has" {
  var game = camp_with(["ann"])
  for _ in 0..each(0..4) {
    _ = game.obey("ann", :sleep)
    _ = run(edit game, 21)
  }

  give(edit game, "ann", hint(game).cut_text("Try: ").1 else panic("a hint has a plan"))
  _ = run(edit game, 70)
  expect game.campers[0].snacks_left() == 0
}
