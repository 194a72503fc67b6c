import ./helpers { at, camp_with, give, play, run }

test "hedgehogs each take one action a beat, in the order given" {
  var game = camp_with(["ann", "bo"])
  give(edit game, "ann", "e 2")
  give(edit game, "ann", "wait, n")
  give(edit game, "bo", "go m10")
  expect run(edit game, 2) == [:finished("bo", at("m10"))]
  expect game.hedgehog("ann").spot == at("o8")
  expect run(edit game, 2) == [:finished("ann", at("o7"))]
}

test "a hedgehog finds the nearest leaves, and its way home" {
  var game = camp_with(["ann"])
  expect play(edit game, "ann", "go u9, go leaves") == [:finished("ann", at("v7"))]
  expect play(edit game, "ann", "go burrow, go burrow") == [:finished("ann", ground.burrow)]
}

test "a blocked way ends the whole plan" {
  var game = camp_with(["ann"])
  expect play(edit game, "ann", each("s 9, e", "s 4, go a1, e")) == [:snagged("ann", :blocked)]
  expect game.hedgehog("ann").spot == at("m12")
}

test "a full plan takes no more actions until it's stopped" {
  var game = camp_with(["ann"])
  give(edit game, "ann", "wait 60")
  expect game.obey("ann", :add_to_plan([:wait])) == [:snagged("ann", :plan_too_long)]
  expect game.obey("ann", :stop) == [:finished("ann", ground.burrow)]
  give(edit game, "ann", "wait 60")
}
