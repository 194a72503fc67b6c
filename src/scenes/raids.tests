// Plans, cues and snacks, and the log of what came of them.
import tasks
import server/scenarios { close, wait }
import ./players {
  act, receive, receive_until, send, sleep_until_morning, take_places, with_players,
}

test "a plan takes a beat for each action, and others see where it led" with scenarios {
  with_players(["ann", "bo"], () => {
    expect send("bo", "e 3\n") == ""
    wait(1s)
    expect receive("bo") == ""
    wait(2s)
    expect receive("bo") == "You're at p8, on soft grass.\n"
    expect send("ann", "look\n").contains(" @ . . & ")
  })
}

test "a player's orders move no other hedgehog, and only that player is told" with scenarios {
  with_players(["ann", "bo"], () => {
    _ = send("bo", "e, snuffle\n")
    wait(3s)
    expect receive("bo") == "You snuffle. Snf, snf.\n"
    expect send("ann", "who\n") == "ann is at m8.\nbo is at n8.\n"
  })
}

test "a camper's guess can outlast the hedgehog who caused it" with scenarios {
  with_players(["ann", "bo"], () => {
    _ = send("bo", "go g4, wait 5, snuffle\n")
    _ = receive_until("bo", "You snuffle")
    close("bo")
    wait(5s)
    expect send("ann", "who\n").ends_with("bo wanders off into the night.\nann is at m8.\n")
  })
}

test "two players who give the cue at once make one bear" with scenarios {
  cast = ["ann", "bo"]
  with_players(cast, () => {
    _ = send("ann", "go k5, wear, go h4\nready snuffle, rustle\n")
    _ = send("bo", "wait 15, go h5\nready wait 2, rustle\n")
    wait(45s)
    for name in cast { _ = receive(name) }
    replies = simulate(only: [], () => tasks.map(cast, name => send(name, "cue\n")))
    expect replies.count(reply => reply.contains("Nobody is waiting")) == 1
    wait(6s)
    for name in cast {
      expect receive(name).count("\"Surely that was a bear.\" Priya bolts") == 1
    }
  })
}

test "two hedgehogs who share a hamper both get home" with scenarios {
  with_players(["ann", "bo", "pest"], () => {
    take_places([("ann", "go k5, wear, go h4"), ("bo", "go h5")])
    _ = send("ann", "ready snuffle, rustle, wait 3, go priya, eat, go burrow\n")
    _ = send("bo", "ready wait 2, rustle, wait 2, go priya, eat, go burrow\n")
    _ = send("ann", "cue\n")
    wait(40s)
    (nothing, home) = ("There's nothing to eat here.\n", "You're at m8, on soft grass.\n")
    last_snack = "* bo eats the last of Priya's marshmallows!\n"
    (to_ann, to_bo) = (receive("ann"), receive("bo"))
    expect to_ann.contains("Priya bolts for the car!")
    expect to_ann.count(nothing) == 1 and to_ann.ends_with(last_snack + nothing + home)
    expect to_bo.count(nothing) == 0 and to_bo.ends_with(last_snack + home)

    // One who comes later gets home too, and keeps its bucket on.
    _ = send("ann", "go r7, wear, go priya, eat, go burrow\n")
    wait(60s)
    later = receive("ann")
    expect later.count(nothing) == 1 and later.contains(home)
    expect send("ann", "look\n").ends_with("You're at m8, on soft grass, wearing a bucket.\n")

    // Where there's no hamper at all, the plan ends.
    _ = receive("bo")
    _ = send("bo", "eat, n\n")
    wait(3s)
    expect send("bo", "who\n").ends_with("{nothing}ann is at m8.\nbo is at m8.\npest is at m8.\n")

    for name in ["ann", "bo", "pest"] { _ = send(name, "sleep\n") }
    wait(2s)
    expect receive("ann").contains("Priya is missing 20 of 20 marshmallows (ann 10, bo 10).\n")
  })
}

test "the log arrives at dawn, and can be read again the next night" with scenarios {
  with_players(["ann"], () => {
    expect send("ann", "log\n") == "There's no log until the first morning.\n"
    _ = send("ann", "go h4, snuffle, rustle, go priya, eat\n")
    wait(370s)
    losses = "Priya is missing 15 of 20 marshmallows (ann 15).\n"  // one for each beat of hiding
    expect receive("ann").contains("=== THE MORNING LOG, NIGHT 1 ===\n{losses}")
    wait(20s)
    expect receive("ann").starts_with("* Night 2 falls.")
    expect send("ann", "log Priya\n").starts_with(losses)
    expect send("ann", "log ann\n") == "The campers are Priya, Gus, Marge and Dot.\n"
  })
}

test "everyone is told who is ready and who is asleep, and `who` shows it" with scenarios {
  with_players(["ann", "bo"], () => {
    ready = "* ann is ready, and waiting for a cue.\n"
    expect send("ann", "ready rustle\n") == ready and receive("bo") == ready
    asleep = "* bo dozes off. Morning comes early once everyone is asleep.\n"
    expect send("bo", "sleep\n") == asleep and receive("ann") == asleep
    expect send("ann", "who\n") == "ann is at m8, ready for a cue.\nbo is at m8, asleep.\n"
  })
}

test "a player is told of a bucket that goes on or off or isn't there, and of a bush overhead"
    with scenarios {
  with_players(["ann", "bo"], () => {
    expect act("ann", "drop, n") == "What bucket? Try: go bucket, wear\n"
    expect send("ann", "who\n").starts_with("ann is at m8.\n")
    expect act("ann", "go k5, wear, drop")
      == "You wear the bucket like a very large hat.\nYou back out of the bucket.\n"
    expect act("bo", "n, go bush") == "You're at n6, under a bush.\n"
  })
}

test "a player who curls up at the warning isn't found by the flashlight" with scenarios {
  with_players(["ann", "bo"], () => {
    _ = send("ann", "go h4, wait 10, rustle\n")
    _ = receive_until("ann", "Priya gropes for the flashlight!")
    expect send("ann", "curl\n") == "You curl up and think pine cone thoughts.\n"
    expect send("ann", "look\n").contains(
      "\nPriya has a flashlight, pointing east, with 20/20 marshmallows. Hides at size 4, flees at 6.\n"
    )
    _ = receive_until("ann", "Priya clicks off the flashlight.")
    expect send("ann", "who\n").starts_with("ann is at h4.\n")
  })
}

test "in the morning nobody can act, and a newcomer's raid is for the coming night" with scenarios {
  with_players(["ann", "bo"], () => {
    _ = sleep_until_morning()
    expect send("ann", "n\n") == "Not in broad daylight. Night will fall soon.\n"
    expect send("cy", "cy\n").ends_with(
      "\nPriya scares easily, once night falls. Try: go bucket, wear, go v7, snuffle, rustle, go priya, eat\n"
    )
    for name in ["ann", "bo"] { _ = receive(name) }
    wait(20s)
    for name in ["ann", "bo", "cy"] {
      expect receive(name)
        == "* Night 2 falls. The campers have swapped pitches and restocked. Try: look\n"
    }
  })
}
