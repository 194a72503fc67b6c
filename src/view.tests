import ./helpers { camp_with, give, place, play, run, sleep_until_morning, sleep_until_night }

// The plan that a newcomer would be given, if any.
fn raid(game: Camp) -> Text? { copy (try hint(game).cut_text("Try: ").1) }

test "the map shows you, the others and the burrow" {
  var game = camp_with(["ann", "bo"])
  _ = play(edit game, "ann", "w 2")
  _ = play(edit game, "bo", "e")
  expect look(game, "ann").contains(" 8 Y . . . . . . . . . @ . O & . . . . . . . . % % . .")
  expect look(game, "ann").contains("You're at k8, on soft grass")
  expect who(game).contains("bo is at n8")
}

test "the hint for newcomers gets them fed, whichever pitch Priya has" {
  var game = camp_with(["ann"])
  sleep_until_night(edit game, each(1..=4))
  give(edit game, "ann", raid(game) else panic("a hint has a plan"))
  _ = run(edit game, 70)
  expect game.campers[0].snacks_left() == 0
}

test "a flight raises a camper's nerve until the stay ends, and the hint still gets a newcomer fed" {
  var game = camp_with(["ann"])
  _ = play(edit game, "ann", "go k5, wear, go h4, snuffle, rustle, wait 4")
  night = each(2..=5)
  sleep_until_night(edit game, night)
  expect look(game, "ann")
    .contains("marshmallows. Hides at size 4, flees at {if night == 5 { 6 } else { 7 }}.\n")
  give(edit game, "ann", raid(game) else panic("there are snacks"))
  _ = run(edit game, 70)
  expect game.campers[0].eaten_by.has("ann")
}

test "a look tells how long a scare lasts, how you'd sound, and where the buckets are" {
  var game = camp_with(["ann"])
  _ = play(edit game, "ann", "go k5, wear, go j4, drop, go h4, rustle, snuffle, w, wait 4")
  screen = look(game, "ann")
  expect screen.contains("""
    Priya is hiding for 12 beats, with 20/20 marshmallows. Hides at size 4, flees at 6.
          From here (bearing 90), a rustle is tread 1 and a bucket is voice 3.
          Wise to: size 4 at bearing 90.
    Gus   is listening, with 20/20 sausages. Hides at size 6, flees at 8.
    Marge is listening
    """)
  expect screen.contains(" 4 . . . P $ . @ % % U . Y ")
  expect screen.contains(" 5 . . . . . . . % % . . . ")
}

test "a look lists a camper's scares, oldest first, even out of earshot and only until dawn" {
  var game = camp_with(["ann"])
  _ = play(edit game, "ann", "go h5, wait 9, snuffle, rustle, wait 2")
  _ = play(edit game, "ann", "go k5, wear, go h4, wait 9, snuffle, rustle, wait 2, go r7")
  expect look(game, "ann")
    .contains(".\n      Wise to: size 4 at bearing 104, size 6 at bearing 90.\nGus ")
  expect look(game, "ann").count("Wise to") == 1
  sleep_until_night(edit game, 2)
  expect not look(game, "ann").contains("Wise to")
}

test "a newcomer is told of Priya's scare, unless her snacks are gone" {
  var game = camp_with(["ann"])
  _ = play(edit game, "ann", "go k5, wear, go h4, snuffle, rustle, go priya, wait 2")
  expect hint(game) == "Priya has had a scare tonight, so try something new. See look.\n"
  _ = play(edit game, "ann", "eat")
  expect hint(game).starts_with("Priya's snacks are gone")
}

test "a look in the morning tells how long it is until night" {
  var game = camp_with(["ann"])
  _ = sleep_until_morning(edit game)
  _ = run(edit game, 5)
  expect look(game, "ann") == "It's morning, and you're in the burrow. Night falls in 15 beats.\n"
}

test "a hint that's given in the morning is for the coming night" {
  var game = camp_with(["ann"])
  _ = sleep_until_morning(edit game)
  plan = raid(game) else panic("a hint has a plan")
  _ = run(edit game, 20)
  give(edit game, "ann", plan)
  _ = run(edit game, 70)
  expect game.campers[0].snacks_left() == 0
}

// What earlier players have done by the time that a newcomer joins.
type Past = nothing | scared_priya | ate_priyas_snacks | wore_every_bucket

test "a newcomer is given a raid just when Priya will have snacks and no scare, and it gets them fed" {
  (night, past, is_morning) = (each(1..=4), each(Past.all), each(false, true))
  earlier = ["ann", "bo", "cy"]
  var game = camp_with(earlier)
  sleep_until_night(edit game, night)
  match past {
    :nothing => {}
    :scared_priya =>
      place(edit game, "ann", (raid(game) else panic("there are snacks")).cut_text(", go priya").0)
    :ate_priyas_snacks => place(edit game, "ann", raid(game) else panic("there are snacks"))
    :wore_every_bucket => for name in earlier { place(edit game, name, "go bucket, wear") }
  }

  if is_morning { _ = sleep_until_morning(edit game) }
  game.join("new")
  suggested = raid(game)
  if is_morning { sleep_until_night(edit game, night + 1) }
  expect (suggested is not none) == (is_morning or past is :nothing | :wore_every_bucket)
  give(edit game, "new", suggested else return)
  _ = run(edit game, 70)
  expect game.campers[0].eaten_by.has("new")
}

test "help teaches old tricks, bolder campers and the score" {
  expect help.contains(
    each("\n  score ", "old trick", "45 degrees", "four nights", "10 for a flight")
  )
}

test "help teaches scurrying, and how far it gets a hedgehog alone" {
  expect help.contains(each("\n  scurry DIRECTION ", "never more than size 7"))
}

test "help warns that footsteps can spoil an act, and says how long to keep quiet" {
  expect help.contains(
    each("count toward an animal's eight beats", "keep quiet for two beats before a cue")
  )
}
