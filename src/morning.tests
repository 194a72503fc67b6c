import ./camp { Camp }
import ./helpers { camp_with, give, place, play, run }

fn sleep_until_morning(edit game: Camp) -> Report {
  for name in game.hedgehogs.keys() { _ = game.obey(name, :sleep) }
  _ = game.tick()
  (game.last_report else panic("morning has come")).value
}

test "the log tells what each camper heard, who it really was, and who ate what" {
  var game = camp_with(["ann", "bo"])
  give(edit game, "bo", "go g7, go e6, go priya, eat")
  _ = play(edit game, "ann", "go k5, wear, go h4, snuffle, rustle, go priya, eat")
  game.leave("bo")
  report = sleep_until_morning(edit game)
  expect report.in_full(:priya) == """
    Priya is missing 20 of 20 marshmallows (ann 10, bo 10).
      Heard a wild boar and a mouse.
      23:06 heavy steps, a great crashing and a deep growl to the east.
            Took it for a wild boar, and fled. It was ann and bo.
      23:08 pattering to the southeast.
            Took it for a mouse, and rolled over. It was bo.

    """
  expect report.summary().contains(report.in_full(:priya))
  expect report.summary().contains("In all, 20 of 80 snacks disappeared (ann 10, bo 10).\n")
}

test "the summary counts every animal and tells of the three largest" {
  var game = camp_with(["ann"])
  place(edit game, "ann", "go h4, w")  // A step in the leaves is taken for a hedgehog.
  _ = play(edit game, "ann", "snuffle, wait 2, snuffle, wait 2, snuffle, wait 2, snuffle, rustle")
  report = sleep_until_morning(edit game)
  expect report.summary().contains("Heard 2 hedgehogs and 3 mice.")
  expect report.summary().count("Took it for a hedgehog") == 2
  expect report.summary().count("Took it for a mouse") == 1
  expect report.in_full(:priya).count("Took it for a mouse") == 3
}

test "a quiet night has a short log" {
  var game = camp_with(["ann"])
  report = sleep_until_morning(edit game)
  expect report.in_full(:dot) == "Dot is missing 0 of 20 brownies.\n  Heard nothing.\n"
  expect report.summary().contains("In all, 0 of 80 snacks disappeared.\n")
}
