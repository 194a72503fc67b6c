import ./ground { Heading }
import ./narrate
import ./helpers {
  at, camp_with, give, guesses, place, play, run, sleep_until_morning, sleep_until_night,
  stage_near,
}

test "hedgehogs each take one action a beat, in the order given" {
  var game = camp_with(["ann", "bo"])
  give(edit game, "ann", "e 2")
  give(edit game, "ann", "wait, n")
  give(edit game, "bo", "go m10")
  expect run(edit game, 2) == [:finished("bo", at("m10"))]
  expect game.hedgehog("ann").spot == at("o8")
  expect run(edit game, 2) == [:finished("ann", at("o7"))]
}

test "a hedgehog finds the nearest leaves, and its way home" {
  var game = camp_with(["ann"])
  expect play(edit game, "ann", "go u9, go leaves") == [:finished("ann", at("v7"))]
  place(edit game, "ann", "wait")  // The campers heard that step into the leaves.
  expect play(edit game, "ann", "go burrow, go burrow") == [:finished("ann", ground.burrow)]
}

test "a hedgehog finds the nearest bush" {
  var game = camp_with(["ann"])
  expect play(edit game, "ann", "n, go bush") == [:finished("ann", at("n6"))]
}

test "a blocked way ends the whole plan" {
  var game = camp_with(["ann"])
  expect play(edit game, "ann", each("s 9, e", "s 4, go a1, e")) == [:snagged("ann", :blocked)]
  expect game.hedgehog("ann").spot == at("m12")
}

test "a full plan takes no more actions until it's stopped" {
  var game = camp_with(["ann"])
  give(edit game, "ann", "wait 60")
  expect game.obey("ann", :add_to_plan([:wait])) == [:refused("ann", :plan_too_long)]
  expect game.obey("ann", :stop) == [:finished("ann", ground.burrow)]
  give(edit game, "ann", "wait 60")
}

test "steps are heavier in dry leaves" {
  var game = camp_with(["ann"])
  place(edit game, "ann", "go g4")
  expect guesses(play(edit game, "ann", "n, s, wait 2"), :priya) == []
  expect guesses(play(edit game, "ann", "e, s, wait 2"), :priya) == [(:hedgehog, :shrug)]
}

test "three hedgehogs who rustle in turn are a long stride, and all at once are not" {
  var game = camp_with(["ann", "bo", "cy"])
  for (name, spot) in [("ann", "h3"), ("bo", "h4"), ("cy", "h5")] {
    place(edit game, name, "go {spot}")
  }

  for name in ["ann", "bo", "cy"] { give(edit game, name, "rustle") }
  expect guesses(run(edit game, 3), :priya) == [(:raccoon, :search)]
  for name in ["ann", "bo", "cy"] { _ = game.obey(name, :curl) }
  _ = run(edit game, 12)

  give(edit game, "ann", "rustle, snuffle")
  give(edit game, "bo", "wait, rustle")
  give(edit game, "cy", "wait 2, rustle")
  events = run(edit game, 5)
  expect guesses(events, :priya) == [(:bear, :flee)]
  expect events.any(event => event is :guessed(:priya, _, ["ann", "bo", "cy"]))
  expect guesses(events, :marge) == [(:mouse, :shrug)]  // from ten squares away
  expect guesses(events, each(Person.gus, Person.dot)) == []
}

test "from every square, a scurry goes where a step would, and makes the noise of a rustle there" {
  heading = each(Heading.all)
  for from in ground.spots().filter(spot => spot.terrain().is_walkable) {
    var game = camp_with(["ann"])
    game.hedgehog("ann") = Hedgehog { spot: from, wears_bucket: true, is_curled: true }
    var stepped = copy game, rustled = copy game
    told = play(edit game, "ann", "scurry {heading.short}")
    told_of_step = play(edit stepped, "ann", heading.short)
    expect game.hedgehog("ann") == stepped.hedgehog("ann")
    expect game.hedgehog("ann").wears_bucket and not game.hedgehog("ann").is_curled
    if told_of_step == [:snagged("ann", :blocked)] {
      expect told == told_of_step and game.next_noise == 0
    } else {
      rustled.hedgehog("ann").spot = stepped.hedgehog("ann").spot
      expect told == play(edit rustled, "ann", "rustle") + told_of_step
      expect game.next_noise == 1 and game.campers == rustled.campers
    }
  }
}

fn sizes(events: [Event]) -> List<Size> {
  events.filter_map(event => if event is :guessed(:priya, verdict, _) {
    some(verdict.guess.size())
  } else {
    none
  })
}

// What Priya makes of an act by ann at h4, and by bo on the given square. Both wear buckets.
fn sizes_of_act(anns_plan: Str, bos_spot: Str, bos_plan: Str) -> List<Size> {
  var game = camp_with(["ann", "bo"])
  for (name, spot, actions) in [("ann", "h4", anns_plan), ("bo", bos_spot, bos_plan)] {
    game.hedgehog(name) = Hedgehog { spot: at(spot), wears_bucket: true }
    give(edit game, name, actions)
  }

  sizes(run(edit game, 8))
}

test "a hedgehog can take strides alone, but they never make it a bear" {
  (actions, size) = each(
    ("rustle, scurry s", 5),
    ("rustle, scurry s 2", 7),
    ("rustle, scurry s 3", 7),
    ("snuffle, rustle, scurry s", 7),
    ("rustle, scurry s, snuffle", 7),
    ("snuffle, scurry s 3", 7),
    ("snuffle, n, scurry s 2, s", 7),
  )
  expect sizes_of_act(actions, "m8", "wait") == [size]
}

test "friends who scurry make a bear, unless they sound like one hedgehog" {
  (anns_plan, bos_spot, bos_plan, size) = each(
    ("snuffle, rustle", "h4", "wait 2, scurry s", 8),
    ("snuffle, rustle", "h3", "wait, s, scurry s", 8),
    ("snuffle, rustle", "h4", "wait 2, scurry s 2", 10),
    ("snuffle, rustle, scurry s", "h6", "wait 3, rustle", 10),
    ("rustle, scurry s", "h4", "snuffle", 8),
    ("wait, rustle, scurry s", "h3", "snuffle", 8),
    ("wait, scurry s 2", "h4", "snuffle", 8),
    ("rustle, scurry s", "h4", "wait 2, snuffle", 8),
    ("wait, rustle, scurry s", "h4", "snuffle", 7),
  )
  expect sizes_of_act(anns_plan, bos_spot, bos_plan) == [size]
}

test "the README's act is size 10 after two or more quiet beats, and footsteps cut it short before" {
  var game = camp_with(["ann", "bo"])
  give(edit game, "bo", "go h4")
  _ = play(edit game, "ann", "go k5, wear, go h3")
  quiet_beats = each(1..=12)
  _ = run(edit game, quiet_beats)
  _ = game.obey("ann", :ready(plan.parse("snuffle, rustle, s, scurry s")))
  _ = game.obey("bo", :ready(plan.parse("wait 2, rustle")))
  _ = game.obey("ann", :cue)
  events = run(edit game, 6)
  expect sizes(events).first() == if quiet_beats >= 2 { 10 } else { 8 }
  expect guesses(events, :priya).first()?.1 == :flee
}

test "a hedgehog can't pass for its own friend by turning up at the burrow" {
  var game = camp_with(["ann"])
  place(edit game, "ann", "go k5, wear, go burrow, drop, go h4")
  _ = play(edit game, "ann", "rustle, scurry s 2")
  game.leave("ann")
  game.join("ann")
  expect sizes(play(edit game, "ann", "snuffle, wait 2")) == [7]  // Its parts add up to 9.
}

test "noises from two sides of a tent are two small animals" {
  var game = camp_with(["ann", "bo"])
  place(edit game, "ann", "go h4")
  place(edit game, "bo", "go d7")
  give(edit game, "ann", "rustle")
  give(edit game, "bo", "snuffle")
  expect guesses(run(edit game, 3), :priya) == [(:raccoon, :search), (:mouse, :carry_on)]
}

test "a bucket deepens a voice, where it lies or wherever it's worn" {
  var game = camp_with(["ann"])
  place(edit game, "ann", "go bucket")
  expect play(edit game, "ann", "snuffle").has(:performed("ann", :bucket_snuffle))
  place(edit game, "ann", "wear, go k5, go h4")
  expect guesses(play(edit game, "ann", "snuffle, rustle, wait 2"), :priya) == [(:boar, :flee)]
  expect play(edit game, "ann", "drop, e, snuffle").has(:performed("ann", :snuffle))
}

test "a bucket on the ground works for all on its square, and a worn one for its wearer alone" {
  var game = camp_with(["ann", "bo"])
  for name in ["ann", "bo"] { place(edit game, name, "go k5") }
  for name in ["ann", "bo"] { give(edit game, name, "snuffle") }
  expect game.tick() == [:performed("ann", :bucket_snuffle), :performed("bo", :bucket_snuffle)]
  _ = play(edit game, "ann", "wear")
  for name in ["ann", "bo"] { give(edit game, name, "snuffle") }
  expect game.tick().first_items(2)
    == [:performed("ann", :bucket_snuffle), :performed("bo", :snuffle)]
}

test "a hedgehog in a bucket doesn't fetch or wear a second" {
  var game = camp_with(["ann"])
  place(edit game, "ann", "go k5, wear")
  expect play(edit game, "ann", "go bucket") == [:finished("ann", at("k5"))]
  _ = play(edit game, "ann", "go l11, wear")
  expect game.buckets == [at("r7"), at("l11")]
}

test "one bucket fits one hedgehog, and stays behind when that one leaves" {
  var game = camp_with(["ann", "bo"])
  for name in ["ann", "bo"] { give(edit game, name, "go k5, wear") }
  expect run(edit game, 4) == [:wore_bucket("ann"), :snagged("bo", :no_bucket_here)]
  _ = play(edit game, "ann", "s")
  game.leave("ann")
  expect play(edit game, "bo", "s, wear").has(:wore_bucket("bo"))
  expect game.buckets.size == 2
}

test "a hedgehog is told when there's no bucket left to go to" {
  var game = camp_with(["ann", "bo", "cy", "di"])
  for name in ["ann", "bo", "cy"] { place(edit game, name, "go bucket, wear") }
  expect play(edit game, "di", "go bucket") == [:snagged("di", :buckets_all_taken)]
}

fn bites(events: [Event], eater: Str) -> Int {
  events.count(event => event is :ate(name, _, _) and name == eater)
}

test "a hedgehog lies in wait, eats while the camper hides, and then waits again" {
  var game = camp_with(["ann", "bo"])
  place(edit game, "bo", "go h4")
  give(edit game, "ann", "go priya, eat")
  events = run(edit game, 40)
  expect events.count(event => event == :found_guarded("ann", :priya, 20)) == 1
  expect bites(events, "ann") == 0

  give(edit game, "bo", "rustle, snuffle")
  expect bites(run(edit game, 40), "ann") == 15
  expect game.campers[0].snacks_left() == 5
  expect play(edit game, "ann", "e").has(:finished("ann", at("f4")))
}

test "three hedgehogs share one hamper, and the last snack goes to only one" {
  var game = camp_with(["ann", "bo", "cy", "di"])
  place(edit game, "di", "go k5, wear, go h4")
  for name in ["ann", "bo", "cy"] { give(edit game, name, "go priya, eat") }
  _ = run(edit game, 30)
  give(edit game, "di", "rustle, snuffle")
  events = run(edit game, 20)
  expect ["ann", "bo", "cy"].map(name => bites(events, name)) == [7, 7, 6]
  expect events.has(:found_empty("cy"))
}

fn times_told_of_nothing(events: [Event], name: Str) -> Int {
  events.filter_map(narrate.notice).count(
    told => told == narrate.Notice { audience: :only([name]), text: "There's nothing to eat here." }
  )
}

// In a crowd of more than 20, the last are still lying in wait when the snacks run out.
test "however many share a hamper, all of them get home" {
  crowd = List.filled_by(each(1..=23), number => "hog{number}")
  var game = camp_with(["ann"])
  place(edit game, "ann", "go k5, wear, go h4")
  for name in crowd {
    game.join(name)
    game.hedgehog(name).spot = at("e4")
    give(edit game, name, "eat")
  }

  expect guesses(play(edit game, "ann", "rustle, snuffle, wait 2"), :priya) == [(:boar, :flee)]
  for name in crowd { give(edit game, name, "go burrow") }
  events = run(edit game, 35)
  expect crowd.sum(name => bites(events, name)) == 20
  for name in crowd {
    expect events.has(:finished(name, ground.burrow))
    expect times_told_of_nothing(events, name) == Int(not events.has(:ate(name, :priya, 0)))
  }
}

test "at an empty hamper, eating takes one silent beat, whether or not its owner is back" {
  var game = camp_with(["ann"])
  _ = play(edit game, "ann", "go k5, wear, go h4, snuffle, rustle, go priya, wait 2, eat, wear")
  is_back = each(false, true)
  if is_back { _ = run(edit game, 40) }
  expect (game.campers[0].mood is :listening) == is_back

  give(edit game, "ann", "eat, e")
  noises = game.next_noise
  expect times_told_of_nothing(game.tick(), "ann") == 1
  expect game.next_noise == noises and game.campers[0].eaten_by.size == 20
  expect game.hedgehog("ann")
    == Hedgehog { spot: at("e4"), plan: [:step(:east)], wears_bucket: true }
}

test "a camper who is hiding hears every bite" {
  var game = camp_with(["ann", "bo"])
  place(edit game, "bo", "go h4")
  give(edit game, "ann", "go priya, eat")
  _ = run(edit game, 30)
  give(edit game, "bo", "rustle, snuffle")
  events = run(edit game, 30)
  chewing = events.flat_map(event => match event {
    :guessed(:priya, verdict, ["ann"]) =>
      verdict.animal.sounds.filter(heard => heard.kind is :chewing)
    else => []
  })

  expect chewing.size == 15 and bites(events, "ann") == 15
}

test "snacks are only at a hamper, and a bucket comes off to eat them" {
  var game = camp_with(["ann"])
  expect play(edit game, "ann", "eat") == [:snagged("ann", :no_snacks_here)]
  events = play(edit game, "ann", "go k5, wear, go h4, wait 3, snuffle, rustle, go priya, eat")
  expect bites(events, "ann") == 20
  expect game.buckets.has(at("e4"))
}

test "four beats after a warning, the flashlight finds whoever hasn't curled up" {
  var game = camp_with(["ann", "bo"])
  place(edit game, "ann", "go h4")
  place(edit game, "bo", "go k5, wear, go h5")
  expect guesses(play(edit game, "bo", "rustle, wait 2"), :priya) == [(:raccoon, :search)]
  give(edit game, "bo", "wait 20")
  expect run(edit game, 3) == []
  expect run(edit game, 1) == [:lit_up(:priya, 104), :spotted("bo", :priya)]
  expect game.hedgehog("bo") == Hedgehog { spot: ground.burrow, plan: [], wears_bucket: false }
  expect game.buckets.has(at("h5"))

  // Moving uncurls a hedgehog.
  expect play(edit game, "ann", "w").has(:spotted("ann", :priya))
}

test "the flashlight stays on for four beats, and finds whoever uncurls before it's off" {
  var game = camp_with(["ann"])
  place(edit game, "ann", "go h4")
  _ = play(edit game, "ann", "rustle, wait 2")
  _ = game.obey("ann", :curl)
  beat = each(1..=8)  // since the warning
  events = run(edit game, beat - 1) + play(edit game, "ann", "drop")
  _ = game.obey("ann", :curl)
  expect events.has(:spotted("ann", :priya)) == (4 <= beat <= 7)
}

test "a cue replaces the plans of those who are ready, once" {
  var game = camp_with(["ann", "bo", "cy"])
  for name in ["ann", "bo", "cy"] { give(edit game, name, "wait 9") }
  for name in ["ann", "bo"] {
    expect game.obey(name, :ready([:rustle])) == [:got_ready(name)]
  }

  _ = game.obey("bo", :stop)
  expect game.obey("cy", :cue) == [:cued("cy", ["ann"])]
  expect game.hedgehog("ann").plan == [:rustle] and game.hedgehog("cy").plan.size == 9
  expect game.obey("cy", :cue) == [:refused("cy", :nobody_ready)]
}

test "a night runs its length, and the next begins afresh with the tents swapped" {
  var game = camp_with(["ann"])
  _ = play(edit game, "ann", "go k5, wear, go h4, wait 3, snuffle, rustle, go priya, eat")
  expect not run(edit game, 359 - game.beat).any(event => event is :dawn(_, _))
  expect game.tick() is [:dawn(_, _)]
  expect game.obey("ann", :add_to_plan([:rustle])) == [:refused("ann", :daylight)]
  expect run(edit game, 20) == [:dusk(2)]
  expect game.hedgehog("ann") == Hedgehog {} and game.buckets == ground.buckets
  expect game.campers.all(camper => camper.snacks_left() == 20 and camper.mood is :listening)
  expect game.campers.map(camper => camper.pitch.tent.label()) == ["w3", "c13", "w13", "d4"]
}

test "morning comes early only when everyone is asleep" {
  var game = camp_with(["ann", "bo"])
  _ = game.obey("ann", :sleep)
  expect game.tick() == []
  _ = game.obey("ann", :stop)
  _ = game.obey("bo", :sleep)
  expect game.tick() == []
  _ = game.obey("ann", :sleep)
  expect game.tick() is [:dawn(_, _)]
}

test "a sleeper who is shooed home still votes for morning" {
  var game = camp_with(["ann", "bo"])
  place(edit game, "ann", "go priya")
  _ = game.obey("ann", :sleep)
  expect play(edit game, "bo", "go h4, rustle, e 2, wait 12").has(:spotted("ann", :priya))
  _ = game.obey("bo", :sleep)
  expect game.tick() is [:dawn(_, _)]
}

test "a noise just before dawn still gets its guess" {
  var game = camp_with(["ann"])
  place(edit game, "ann", "go g4")
  _ = play(edit game, "ann", "snuffle")
  expect guesses(sleep_until_morning(edit game), :priya) == [(:mouse, :shrug)]
}

test "a scare at dawn earns its points, and a flight then makes its camper bolder" {
  var game = camp_with(["ann"])
  place(edit game, "ann", "go k5, wear, go h4")
  _ = play(edit game, "ann", "snuffle, rustle")
  expect guesses(sleep_until_morning(edit game), :priya) == [(:boar, :flee)]
  _ = run(edit game, 20)
  expect game.night == 2 and game.campers[0].flees_at == 7
  expect game.scores.of("ann") == score.Tally { flights: 1 }
}

test "one who leaves and comes back within a scare, and leaves again, is paid for it once" {
  var game = camp_with(["ann"])
  for action in ["rustle", "snuffle"] {
    game.hedgehog("ann").spot = at("h4")
    _ = play(edit game, "ann", action)
    game.leave("ann")
    game.join("ann")
  }

  game.leave("ann")
  expect guesses(run(edit game, 2), :priya) == [(:badger, :hide)]
  expect game.scores.of("ann") == score.Tally { hidings: 1 }
}

// Plays until everyone has arrived and curled up, and the campers have calmed down.
fn gather(edit game: Camp) {
  while game.hedgehogs.any((_, hedgehog) => not hedgehog.plan.is_empty()) {
    for event in game.tick() {
      if event is :finished(name, _) { _ = game.obey(name, :curl) }
    }
  }

  _ = run(edit game, 12)
}

test "three hedgehogs can rout every camper on every pitch, which ends the night" {
  cast = ["ann", "bo", "cy"]
  var game = camp_with(cast)
  sleep_until_night(edit game, each(1..=4))
  var routed = Set<Person>()
  for person in Person.all {
    stage = stage_near(game, person)
    give(edit game, "ann", "go bucket, wear")
    for index, name in cast { give(edit game, name, "go {stage[index]}") }
    gather(edit game)
    give(edit game, "ann", "rustle, snuffle")
    give(edit game, "bo", "wait, rustle")
    give(edit game, "cy", "wait 2, rustle")
    events = run(edit game, 5)

    // The act by w3 routs the camper at w13 too, who then only hides from another of that size.
    expect guesses(events, person) == [(:enormous, if routed.has(person) { :hide } else { :flee })]
    routed.extend(Person.all.filter(other => guesses(events, other).has((:enormous, :flee))))
    for name in cast { give(edit game, name, "go {person.name}, eat") }
    _ = run(edit game, 16)
  }

  expect routed.size == 4
  expect game.phase is :morning(_) and game.beat < night_length
}

// Otherwise a hedgehog could take a stride without scurrying, by being sent home between two
// rustles.
test "no camper can hear a rustle at the burrow" {
  expect sound.loudness(
    sound.rustle_on(ground.burrow.terrain()),
    ground.burrow,
    each(ground.pitches).tent,
  ) == 0
}
