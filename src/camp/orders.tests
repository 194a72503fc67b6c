import ../helpers { camp_with, give }

test "a full plan takes no more actions until it's stopped" {
  var game = camp_with(["ann"])
  give(edit game, "ann", "wait 60")
  expect game.obey("ann", :add_to_plan([:wait])) == [:refused("ann", :plan_too_long)]
  expect game.obey("ann", :stop) == [:finished("ann", ground.burrow)]
  give(edit game, "ann", "wait 60")
}

test "a cue replaces the plans of those who are ready, once" {
  var game = camp_with(["ann", "bo", "cy"])
  for name in ["ann", "bo", "cy"] { give(edit game, name, "wait 9") }
  for name in ["ann", "bo"] {
    expect game.obey(name, :ready([:rustle])) == [:got_ready(name)]
  }

  _ = game.obey("bo", :stop)
  expect game.obey("cy", :cue) == [:cued("cy", ["ann"])]
  expect game.hedgehog("ann").plan == [:rustle] and game.hedgehog("cy").plan.size == 9
  expect game.obey("cy", :cue) == [:refused("cy", :nobody_ready)]
}
