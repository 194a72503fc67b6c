import ./narrate
import ./helpers { at, camp_with, give, morning_log, place, play, run }

test "the log tells what each camper heard, who it really was, and who ate what" {
  var game = camp_with(["ann", "bo"])
  give(edit game, "bo", "go g7, go e6, go priya, eat")
  _ = play(edit game, "ann", "go k5, wear, go h4, snuffle, rustle, go priya, eat")
  game.leave("bo")
  report = morning_log(edit game)
  expect report.in_full(:priya) == """
    Priya is missing 20 of 20 marshmallows (ann 10, bo 10).
      Heard a wild boar and a mouse.
      23:06 heavy steps, a great crashing and a deep growl to the east.
            Took it for a wild boar, and fled. It was ann and bo.
      23:08 pattering to the southeast.
            Took it for a mouse, and rolled over. It was bo.

    """
  expect report.summary().contains(report.in_full(:priya))
  expect report.summary().contains("In all, 20 of 80 snacks disappeared (ann 10, bo 10).\n")
}

test "the summary counts every animal and tells of the three largest" {
  var game = camp_with(["ann"])
  place(edit game, "ann", "go h4, w")  // A step in the leaves is taken for a hedgehog.
  _ = play(edit game, "ann", "snuffle, wait 2, snuffle, wait 2, snuffle, wait 2, snuffle, rustle")
  report = morning_log(edit game)
  expect report.summary().contains("Heard 2 hedgehogs and 3 mice.")
  expect report.summary().count("Took it for a hedgehog") == 2
  expect report.summary().count("Took it for a mouse") == 1
  expect report.in_full(:priya).count("Took it for a mouse") == 3
}

test "each camper's losses are their own" {
  report = Report {
    night: 3,
    entries: [],
    eaten_by: [["ann"], ["ann", "bo", "bo"], [], ["cy", "cy"]],
  }

  expect report.summary() == """
    === THE MORNING LOG, NIGHT 3 ===
    Priya is missing 1 of 20 marshmallows (ann 1).
      Heard nothing.
    Gus is missing 3 of 20 sausages (bo 2, ann 1).
      Heard nothing.
    Marge is missing 0 of 20 crackers.
      Heard nothing.
    Dot is missing 2 of 20 brownies (cy 2).
      Heard nothing.
    In all, 6 of 80 snacks disappeared (ann 2, bo 2, cy 2).
    For everything that one camper heard, try: log gus
    """
}

test "the log gives an animal's first minute and its last direction, and keeps one that was ignored" {
  var game = camp_with(["ann", "bo", "cy"])
  for (name, spot) in [("ann", "h4"), ("bo", "g6"), ("cy", "d2")] {
    game.hedgehog(name).spot = at(spot)
  }

  _ = run(edit game, 129)
  give(edit game, "ann", "rustle")
  give(edit game, "bo", "wait, snuffle")
  give(edit game, "cy", "wait 2, snuffle")
  news = run(edit game, 5).filter_map(narrate.notice).map(told => told.text)
  expect news.any(
    text => text.contains("Priya hears a great crashing and snuffling to the southeast.")
  )
  expect morning_log(edit game).in_full(:priya) == """
    Priya is missing 0 of 20 marshmallows.
      Heard a badger and a mouse.
      01:10 a great crashing and snuffling to the southeast.
            Took it for a badger, and hid. It was ann and bo.
      01:12 snuffling to the north.
            Took it for a mouse. It was cy.

    """
}

test "a quiet night has a short log" {
  var game = camp_with(["ann"])
  report = morning_log(edit game)
  expect report.in_full(:dot) == "Dot is missing 0 of 20 brownies.\n  Heard nothing.\n"
  expect report.summary().contains("In all, 0 of 80 snacks disappeared.\n")
}
