import ../helpers { at, camp_with, give, guesses, place, play, run }

test "three hedgehogs who rustle in turn are a long stride, and all at once are not" {
  var game = camp_with(["ann", "bo", "cy"])
  for (name, spot) in [("ann", "h3"), ("bo", "h4"), ("cy", "h5")] {
    place(edit game, name, "go {spot}")
  }

  for name in ["ann", "bo", "cy"] { give(edit game, name, "rustle") }
  expect guesses(run(edit game, 3), :priya) == [(:raccoon, :search)]
  for name in ["ann", "bo", "cy"] { _ = game.obey(name, :curl) }
  _ = run(edit game, 12)

  give(edit game, "ann", "rustle, snuffle")
  give(edit game, "bo", "wait, rustle")
  give(edit game, "cy", "wait 2, rustle")
  events = run(edit game, 5)
  expect guesses(events, :priya) == [(:bear, :flee)]
  expect events.any(event => event is :guessed(:priya, _, ["ann", "bo", "cy"]))
  expect guesses(events, :marge) == [(:mouse, :shrug)]  // from ten squares away
  expect guesses(events, each(Person.gus, Person.dot)) == []
}

test "noises from two sides of a tent are two small animals" {
  var game = camp_with(["ann", "bo"])
  place(edit game, "ann", "go h4")
  place(edit game, "bo", "go d7")
  give(edit game, "ann", "rustle")
  give(edit game, "bo", "snuffle")
  expect guesses(run(edit game, 3), :priya) == [(:raccoon, :search), (:mouse, :carry_on)]
}

fn sizes(events: [Event]) -> List<Size> {
  events.filter_map(event => if event is :guessed(:priya, verdict, _) {
    some(verdict.guess.size())
  } else {
    none
  })
}

// What Priya makes of an act by ann at h4, and by bo on the given square. Both wear buckets.
fn sizes_of_act(anns_plan: Str, bos_spot: Str, bos_plan: Str) -> List<Size> {
  var game = camp_with(["ann", "bo"])
  for (name, spot, actions) in [("ann", "h4", anns_plan), ("bo", bos_spot, bos_plan)] {
    game.hedgehog(name) = Hedgehog { spot: at(spot), wears_bucket: true }
    give(edit game, name, actions)
  }

  sizes(run(edit game, 8))
}

test "a hedgehog can take strides alone, but they never make it a bear" {
  (actions, size) = each(
    ("rustle, scurry s", 5),
    ("rustle, scurry s 2", 7),
    ("rustle, scurry s 3", 7),
    ("snuffle, rustle, scurry s", 7),
    ("rustle, scurry s, snuffle", 7),
    ("snuffle, scurry s 3", 7),
    ("snuffle, n, scurry s 2, s", 7),
  )
  expect sizes_of_act(actions, "m8", "wait") == [size]
}

test "friends who scurry make a bear, unless they sound like one hedgehog" {
  (anns_plan, bos_spot, bos_plan, size) = each(
    ("snuffle, rustle", "h4", "wait 2, scurry s", 8),
    ("snuffle, rustle", "h3", "wait, s, scurry s", 8),
    ("snuffle, rustle", "h4", "wait 2, scurry s 2", 10),
    ("snuffle, rustle, scurry s", "h6", "wait 3, rustle", 10),
    ("rustle, scurry s", "h4", "snuffle", 8),
    ("wait, rustle, scurry s", "h3", "snuffle", 8),
    ("wait, scurry s 2", "h4", "snuffle", 8),
    ("rustle, scurry s", "h4", "wait 2, snuffle", 8),
    ("wait, rustle, scurry s", "h4", "snuffle", 7),
  )
  expect sizes_of_act(anns_plan, bos_spot, bos_plan) == [size]
}

test "the README's act is size 10 after two or more quiet beats, and footsteps cut it short before" {
  var game = camp_with(["ann", "bo"])
  give(edit game, "bo", "go h4")
  _ = play(edit game, "ann", "go k5, wear, go h3")
  quiet_beats = each(1..=12)
  _ = run(edit game, quiet_beats)
  _ = game.obey("ann", :ready(plan.parse("snuffle, rustle, s, scurry s")))
  _ = game.obey("bo", :ready(plan.parse("wait 2, rustle")))
  _ = game.obey("ann", :cue)
  events = run(edit game, 6)
  expect sizes(events).first() == if quiet_beats >= 2 { 10 } else { 8 }
  expect guesses(events, :priya).first()?.1 == :flee
}

test "a hedgehog can't pass for its own friend by turning up at the burrow" {
  var game = camp_with(["ann"])
  place(edit game, "ann", "go k5, wear, go burrow, drop, go h4")
  _ = play(edit game, "ann", "rustle, scurry s 2")
  game.leave("ann")
  game.join("ann")
  expect sizes(play(edit game, "ann", "snuffle, wait 2")) == [7]  // Its parts add up to 9.
}

test "one who leaves and comes back within a scare, and leaves again, is paid for it once" {
  var game = camp_with(["ann"])
  for action in ["rustle", "snuffle"] {
    game.hedgehog("ann").spot = at("h4")
    _ = play(edit game, "ann", action)
    game.leave("ann")
    game.join("ann")
  }

  game.leave("ann")
  expect guesses(run(edit game, 2), :priya) == [(:badger, :hide)]
  expect game.scores.of("ann") == score.Tally { hidings: 1 }
}

test "four beats after a warning, the flashlight finds whoever hasn't curled up" {
  var game = camp_with(["ann", "bo"])
  place(edit game, "ann", "go h4")
  place(edit game, "bo", "go k5, wear, go h5")
  expect guesses(play(edit game, "bo", "rustle, wait 2"), :priya) == [(:raccoon, :search)]
  give(edit game, "bo", "wait 20")
  expect run(edit game, 3) == []
  expect run(edit game, 1) == [:lit_up(:priya, 104), :spotted("bo", :priya)]
  expect game.hedgehog("bo") == Hedgehog { spot: ground.burrow, plan: [], wears_bucket: false }
  expect game.buckets.has(at("h5"))

  // Moving uncurls a hedgehog.
  expect play(edit game, "ann", "w").has(:spotted("ann", :priya))
}

test "the flashlight stays on for four beats, and finds whoever uncurls before it's off" {
  var game = camp_with(["ann"])
  place(edit game, "ann", "go h4")
  _ = play(edit game, "ann", "rustle, wait 2")
  _ = game.obey("ann", :curl)
  beat = each(1..=8)  // since the warning
  events = run(edit game, beat - 1) + play(edit game, "ann", "drop")
  _ = game.obey("ann", :curl)
  expect events.has(:spotted("ann", :priya)) == (4 <= beat <= 7)
}
