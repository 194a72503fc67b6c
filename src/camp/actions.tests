import ../helpers { at, camp_with, give, guesses, place, play, run }
import ../narrate

test "hedgehogs each take one action a beat, in the order given" {
  var game = camp_with(["ann", "bo"])
  give(edit game, "ann", "e 2")
  give(edit game, "ann", "wait, n")
  give(edit game, "bo", "go m10")
  expect run(edit game, 2) == [:finished("bo", at("m10"))]
  expect game.hedgehog("ann").spot == at("o8")
  expect run(edit game, 2) == [:finished("ann", at("o7"))]
}

test "a hedgehog finds the nearest leaves, and its way home" {
  var game = camp_with(["ann"])
  expect play(edit game, "ann", "go u9, go leaves") == [:finished("ann", at("v7"))]
  place(edit game, "ann", "wait")  // The campers heard that step into the leaves.
  expect play(edit game, "ann", "go burrow, go burrow") == [:finished("ann", ground.burrow)]
}

test "a hedgehog finds the nearest bush" {
  var game = camp_with(["ann"])
  expect play(edit game, "ann", "n, go bush") == [:finished("ann", at("n6"))]
}

test "a blocked way ends the whole plan" {
  var game = camp_with(["ann"])
  expect play(edit game, "ann", each("s 9, e", "s 4, go a1, e")) == [:snagged("ann", :blocked)]
  expect game.hedgehog("ann").spot == at("m12")
}

test "steps are heavier in dry leaves" {
  var game = camp_with(["ann"])
  place(edit game, "ann", "go g4")
  expect guesses(play(edit game, "ann", "n, s, wait 2"), :priya) == []
  expect guesses(play(edit game, "ann", "e, s, wait 2"), :priya) == [(:hedgehog, :shrug)]
}

test "from every square, a scurry goes where a step would, and makes the noise of a rustle there" {
  heading = each(Heading.all)
  for from in ground.spots().filter(spot => spot.terrain().is_walkable) {
    var game = camp_with(["ann"])
    game.hedgehog("ann") = Hedgehog { spot: from, wears_bucket: true, is_curled: true }
    var stepped = copy game, rustled = copy game
    told = play(edit game, "ann", "scurry {heading.short}")
    told_of_step = play(edit stepped, "ann", heading.short)
    expect game.hedgehog("ann") == stepped.hedgehog("ann")
    expect game.hedgehog("ann").wears_bucket and not game.hedgehog("ann").is_curled
    if told_of_step == [:snagged("ann", :blocked)] {
      expect told == told_of_step and game.history.next_id == 0
    } else {
      rustled.hedgehog("ann").spot = stepped.hedgehog("ann").spot
      expect told == play(edit rustled, "ann", "rustle") + told_of_step
      expect game.history.next_id == 1 and game.campers == rustled.campers
    }
  }
}

test "a bucket deepens a voice, where it lies or wherever it's worn" {
  var game = camp_with(["ann"])
  place(edit game, "ann", "go bucket")
  expect play(edit game, "ann", "snuffle").has(:performed("ann", :bucket_snuffle))
  place(edit game, "ann", "wear, go k5, go h4")
  expect guesses(play(edit game, "ann", "snuffle, rustle, wait 2"), :priya) == [(:boar, :flee)]
  expect play(edit game, "ann", "drop, e, snuffle").has(:performed("ann", :snuffle))
}

test "a bucket on the ground works for all on its square, and a worn one for its wearer alone" {
  var game = camp_with(["ann", "bo"])
  for name in ["ann", "bo"] { place(edit game, name, "go k5") }
  for name in ["ann", "bo"] { give(edit game, name, "snuffle") }
  expect game.tick() == [:performed("ann", :bucket_snuffle), :performed("bo", :bucket_snuffle)]
  _ = play(edit game, "ann", "wear")
  for name in ["ann", "bo"] { give(edit game, name, "snuffle") }
  expect game.tick().first_items(2)
    == [:performed("ann", :bucket_snuffle), :performed("bo", :snuffle)]
}

test "a hedgehog in a bucket doesn't fetch or wear a second" {
  var game = camp_with(["ann"])
  place(edit game, "ann", "go k5, wear")
  expect play(edit game, "ann", "go bucket") == [:finished("ann", at("k5"))]
  _ = play(edit game, "ann", "go l11, wear")
  expect game.buckets == [at("r7"), at("l11")]
}

test "one bucket fits one hedgehog, and stays behind when that one leaves" {
  var game = camp_with(["ann", "bo"])
  for name in ["ann", "bo"] { give(edit game, name, "go k5, wear") }
  expect run(edit game, 4) == [:wore_bucket("ann"), :snagged("bo", :no_bucket_here)]
  _ = play(edit game, "ann", "s")
  game.leave("ann")
  expect play(edit game, "bo", "s, wear").has(:wore_bucket("bo"))
  expect game.buckets.size == 2
}

test "a hedgehog is told when there's no bucket left to go to" {
  var game = camp_with(["ann", "bo", "cy", "di"])
  for name in ["ann", "bo", "cy"] { place(edit game, name, "go bucket, wear") }
  expect play(edit game, "di", "go bucket") == [:snagged("di", :buckets_all_taken)]
}

fn bites(events: [Event], eater: Str) -> Int {
  events.count(event => event is :ate(name, _, _) and name == eater)
}

test "a hedgehog lies in wait, eats while the camper hides, and then waits again" {
  var game = camp_with(["ann", "bo"])
  place(edit game, "bo", "go h4")
  give(edit game, "ann", "go priya, eat")
  events = run(edit game, 40)
  expect events.count(event => event == :found_guarded("ann", :priya, 20)) == 1
  expect bites(events, "ann") == 0

  give(edit game, "bo", "rustle, snuffle")
  expect bites(run(edit game, 40), "ann") == 15
  expect game.campers[0].snacks_left() == 5
  expect play(edit game, "ann", "e").has(:finished("ann", at("f4")))
}

test "three hedgehogs share one hamper, and the last snack goes to only one" {
  var game = camp_with(["ann", "bo", "cy", "di"])
  place(edit game, "di", "go k5, wear, go h4")
  for name in ["ann", "bo", "cy"] { give(edit game, name, "go priya, eat") }
  _ = run(edit game, 30)
  give(edit game, "di", "rustle, snuffle")
  events = run(edit game, 20)
  expect ["ann", "bo", "cy"].map(name => bites(events, name)) == [7, 7, 6]
  expect events.has(:found_empty("cy"))
}

fn times_told_of_nothing(events: [Event], name: Str) -> Int {
  events.filter_map(narrate.notice).count(
    told => told == narrate.Notice { audience: :only([name]), text: "There's nothing to eat here." }
  )
}

// In a crowd of more than 20, the last are still lying in wait when the snacks run out.
test "however many share a hamper, all of them get home" {
  crowd = List.filled_by(each(1..=23), number => "hog{number}")
  var game = camp_with(["ann"])
  place(edit game, "ann", "go k5, wear, go h4")
  for name in crowd {
    game.join(name)
    game.hedgehog(name).spot = at("e4")
    give(edit game, name, "eat")
  }

  expect guesses(play(edit game, "ann", "rustle, snuffle, wait 2"), :priya) == [(:boar, :flee)]
  for name in crowd { give(edit game, name, "go burrow") }
  events = run(edit game, 35)
  expect crowd.sum(name => bites(events, name)) == 20
  for name in crowd {
    expect events.has(:finished(name, ground.burrow))
    expect times_told_of_nothing(events, name) == Int(not events.has(:ate(name, :priya, 0)))
  }
}

test "at an empty hamper, eating takes one silent beat, whether or not its owner is back" {
  var game = camp_with(["ann"])
  _ = play(edit game, "ann", "go k5, wear, go h4, snuffle, rustle, go priya, wait 2, eat, wear")
  is_back = each(false, true)
  if is_back { _ = run(edit game, 40) }
  expect (game.campers[0].mood is :listening) == is_back

  give(edit game, "ann", "eat, e")
  noises = game.history.next_id
  expect times_told_of_nothing(game.tick(), "ann") == 1
  expect game.history.next_id == noises and game.campers[0].eaten_by.size == 20
  expect game.hedgehog("ann")
    == Hedgehog { spot: at("e4"), plan: [:step(:east)], wears_bucket: true }
}

test "a camper who is hiding hears every bite" {
  var game = camp_with(["ann", "bo"])
  place(edit game, "bo", "go h4")
  give(edit game, "ann", "go priya, eat")
  _ = run(edit game, 30)
  give(edit game, "bo", "rustle, snuffle")
  events = run(edit game, 30)
  chewing = events.flat_map(event => match event {
    :guessed(:priya, verdict, ["ann"]) =>
      verdict.animal.sounds.filter(heard => heard.kind is :chewing)
    else => []
  })

  expect chewing.size == 15 and bites(events, "ann") == 15
}

test "snacks are only at a hamper, and a bucket comes off to eat them" {
  var game = camp_with(["ann"])
  expect play(edit game, "ann", "eat") == [:snagged("ann", :no_snacks_here)]
  events = play(edit game, "ann", "go k5, wear, go h4, wait 3, snuffle, rustle, go priya, eat")
  expect bites(events, "ann") == 20
  expect game.buckets.has(at("e4"))
}
