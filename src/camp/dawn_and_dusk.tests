import ../helpers {
  camp_with, give, guesses, place, play, run, sleep_until_morning, sleep_until_night, stage_near,
}

test "a night runs its length, and the next begins afresh with the tents swapped" {
  var game = camp_with(["ann"])
  _ = play(edit game, "ann", "go k5, wear, go h4, wait 3, snuffle, rustle, go priya, eat")
  expect not run(edit game, 359 - game.beat).any(event => event is :dawn(_, _))
  expect game.tick() is [:dawn(_, _)]
  expect game.obey("ann", :add_to_plan([:rustle])) == [:refused("ann", :daylight)]
  expect run(edit game, 20) == [:dusk(2)]
  expect game.hedgehog("ann") == Hedgehog {} and game.buckets == ground.buckets
  expect game.campers.all(camper => camper.snacks_left() == 20 and camper.mood is :listening)
  expect game.campers.map(camper => camper.pitch.tent.label()) == ["w3", "c13", "w13", "d4"]
}

test "morning comes early only when everyone is asleep" {
  var game = camp_with(["ann", "bo"])
  _ = game.obey("ann", :sleep)
  expect game.tick() == []
  _ = game.obey("ann", :stop)
  _ = game.obey("bo", :sleep)
  expect game.tick() == []
  _ = game.obey("ann", :sleep)
  expect game.tick() is [:dawn(_, _)]
}

test "a sleeper who is shooed home still votes for morning" {
  var game = camp_with(["ann", "bo"])
  place(edit game, "ann", "go priya")
  _ = game.obey("ann", :sleep)
  expect play(edit game, "bo", "go h4, rustle, e 2, wait 12").has(:spotted("ann", :priya))
  _ = game.obey("bo", :sleep)
  expect game.tick() is [:dawn(_, _)]
}

test "a noise just before dawn still gets its guess" {
  var game = camp_with(["ann"])
  place(edit game, "ann", "go g4")
  _ = play(edit game, "ann", "snuffle")
  expect guesses(sleep_until_morning(edit game), :priya) == [(:mouse, :shrug)]
}

test "a scare at dawn earns its points, and a flight then makes its camper bolder" {
  var game = camp_with(["ann"])
  place(edit game, "ann", "go k5, wear, go h4")
  _ = play(edit game, "ann", "snuffle, rustle")
  expect guesses(sleep_until_morning(edit game), :priya) == [(:boar, :flee)]
  _ = run(edit game, 20)
  expect game.night == 2 and game.campers[0].flees_at == 7
  expect game.scores.of("ann") == score.Tally { flights: 1 }
}

// Plays until everyone has arrived and curled up, and the campers have calmed down.
fn gather(edit game: Camp) {
  while game.hedgehogs.any((_, hedgehog) => not hedgehog.plan.is_empty()) {
    for event in game.tick() {
      if event is :finished(name, _) { _ = game.obey(name, :curl) }
    }
  }

  _ = run(edit game, 12)
}

test "three hedgehogs can rout every camper on every pitch, which ends the night" {
  cast = ["ann", "bo", "cy"]
  var game = camp_with(cast)
  sleep_until_night(edit game, each(1..=4))
  var routed = Set<Person>()
  for person in Person.all {
    stage = stage_near(game, person)
    give(edit game, "ann", "go bucket, wear")
    for index, name in cast { give(edit game, name, "go {stage[index]}") }
    gather(edit game)
    give(edit game, "ann", "rustle, snuffle")
    give(edit game, "bo", "wait, rustle")
    give(edit game, "cy", "wait 2, rustle")
    events = run(edit game, 5)

    // The act by w3 routs the camper at w13 too, who then only hides from another of that size.
    expect guesses(events, person) == [(:enormous, if routed.has(person) { :hide } else { :flee })]
    routed.extend(Person.all.filter(other => guesses(events, other).has((:enormous, :flee))))
    for name in cast { give(edit game, name, "go {person.name}, eat") }
    _ = run(edit game, 16)
  }

  expect routed.size == 4
  expect game.phase is :morning(_) and game.beat < night_length
}
