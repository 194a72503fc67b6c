import ./helpers { camp_with, place, play, run }

test "everyone hears of a scare, and only those who made it hear of a shrug" {
  var game = camp_with(["ann", "bo"])
  _ = play(edit game, "ann", "go g4, wait 9, snuffle")
  expect run(edit game, 2).filter_map(notice) == [
    Notice {
      audience: :only(["ann"]),
      text: "* Priya hears snuffling to the east. [size 1: voice 1 + tread 0]\n  \"Only a mouse.\" Priya rolls over.",
    },
  ]

  _ = play(edit game, "ann", "e, rustle, snuffle")
  expect run(edit game, 2).filter_map(notice) == [
    Notice {
      audience: :only(["ann"]),
      text: "* Marge hears a light rustle to the northeast. [size 1: voice 0 + tread 1]\n  \"Only a mouse.\" Marge rolls over.",
    },
    Notice {
      audience: :everyone,
      text: "* Priya hears heavy steps, a great crashing and snuffling to the east. [size 4: voice 1 + tread 3]\n  \"That's a badger, at least.\" Priya hides in the sleeping bag!",
    },
  ]
}

test "a meal is told when it starts and when it stops, and not bite by bite" {
  var game = camp_with(["ann"])
  events = play(edit game, "ann", "go h4, snuffle, rustle, go priya, wait 2, eat, e")
  expect events.filter_map(notice)
      .map(told => told.text)
      .filter(text => text.contains("marshmallows") or text.contains("hamper"))
    == [
      "You tuck into Priya's marshmallows. Munch, munch, munch...",
      "Priya has a hand on the hamper, with 6 left. You need a scare.",
    ]
}

fn told_to_all(events: [Event]) -> List<Text> {
  events.filter_map(notice).filter(told => told.audience is :everyone).map(told => told.text)
}

test "everyone is told where a flashlight points, whom it finds, and when it's off" {
  var game = camp_with(["ann"])
  place(edit game, "ann", "go h4")
  _ = play(edit game, "ann", "rustle, wait 2")
  expect told_to_all(run(edit game, 8)) == [
    "* Priya's flashlight sweeps the east.",
    "* \"Oh, it's only a hedgehog. Shoo!\" Priya sends ann back to the burrow.",
    "* Priya clicks off the flashlight.",
  ]
}

test "everyone is told who has the last snack, and when its owner is back" {
  var game = camp_with(["ann"])
  _ = play(edit game, "ann", "go k5, wear, go h4, snuffle, rustle, go priya, wait 2")
  expect told_to_all(play(edit game, "ann", "eat") + run(edit game, 20)) == [
    "* ann eats the last of Priya's marshmallows!",
    "* Priya creeps back from the car, and listens.",
  ]
}

test "everyone hears of an old trick's flashlight, and only its makers hear of other worries" {
  var game = camp_with(["ann", "bo"])
  _ = play(edit game, "ann", "go h4, wait 20, snuffle, rustle, wait 2")
  heard = "* Priya hears a great crashing and snuffling to the east. [size 4: voice 1 + tread 3]"
  expect play(edit game, "ann", "snuffle, rustle, wait 2").filter_map(notice).has(Notice {
    audience: :only(["ann"]),
    text: "{heard}\n  \"Not that again.\" Priya has other worries.",
  })

  expect play(edit game, "ann", "wait 15, snuffle, rustle, wait 2").filter_map(notice).has(Notice {
    audience: :everyone,
    text: "{heard}\n  \"Not that again.\" Priya gropes for the flashlight! Curl up or get clear.",
  })
}

test "a stay's last morning names its bears as the log names makers" {
  (count, bear) = each((0, "nobody"), (5, "a, b, c, d and e"), (12, "a, b, c, d and 8 others"))
  var scores = Scores.new()
  scores.add_scare(:flee, List.filled_by(count, number => "{Char(u8(97 + number))}").reversed())
  report = Report { night: 8, entries: [], eaten_by: [[], [], [], []] }
  expect daybreak(report, scores).ends_with(
    "try: log gus\n{scores.standings(8)}\n* The campers pack up. Bear of the stay: {bear}."
  )
}
