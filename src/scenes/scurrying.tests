// What a scurry does, alone and with a friend.
import server/scenarios
import ./players {
  act, both_paid_for_a_flight, expect_of_priya, expect_scores, play_parts, receive, send,
  sleep_until_morning, take_places, with_players,
}

test "a scurry is a move and a rustle, and only its player is told" with scenarios {
  with_players(["ann", "bo"], () => {
    expect act("ann", "scurry e") == "You rustle. Swish, swish.\nYou're at n8, on soft grass.\n"
    expect receive("bo") == ""
  })
}

test "a scurry into leaves is a great crashing, and a bucket stays on" with scenarios {
  with_players(["ann", "bo"], () => {
    to_ann = act("ann", "go k5, wear, go j4, wait 10, snuffle, scurry west")
    expect to_ann.contains(
      "You thrash about in the dry leaves. CRASH, CRACKLE.\nYou're at i4, in dry leaves.\n"
    )
    for told in [to_ann, receive("bo")] {
      expect told.contains(
        "* Priya hears a great crashing and a deep growl to the east. [size 6: voice 3 + tread 3]\n"
      )
      expect told.contains("Priya bolts for the car!")
    }

    expect send("ann", "look\n").ends_with("You're at i4, in dry leaves, wearing a bucket.\n")
  })
}

test "a scurry out of leaves is a light rustle" with scenarios {
  with_players(["ann", "bo"], () => {
    expect act("ann", "go h4, wait 10, scurry w").ends_with("""
      You're at g4, on soft grass.
      * Priya hears a light rustle to the east. [size 1: voice 0 + tread 1]
        "Only a mouse." Priya rolls over.

      """)
    expect receive("bo") == ""
  })
}

test "a scurry can begin a stride" with scenarios {
  with_players(["ann", "bo"], () => {
    take_places([("ann", "go k5, wear, go i4"), ("bo", "go h5")])
    told = play_parts([("ann", "snuffle, scurry w"), ("bo", "wait 2, rustle")])
    expect told.contains("[size 8: voice 3 + tread 3 + strides 2]")
    expect told.contains("Priya bolts for the car!")
    expect_scores(1, both_paid_for_a_flight)
  })
}

test "a hedgehog can run past a friend, and add the next stride with a scurry" with scenarios {
  with_players(["ann", "bo"], () => {
    take_places([("ann", "go k5, wear, go h3"), ("bo", "go h4")])
    told = play_parts([("ann", "snuffle, rustle, s, scurry s"), ("bo", "wait 2, rustle")])
    expect told.contains("You're at h5, in dry leaves.\n")
    expect told.contains("[size 10: voice 3 + tread 3 + strides 4]")
    expect told.contains("Priya bolts for the car!")
    expect_of_priya(11, "size 10 at bearing 104")
  })
}

test "a blocked scurry makes no noise, and ends the plan" with scenarios {
  with_players(["ann", "bo"], () => {
    told = act("ann", "go e4, wait 10, scurry w, snuffle")
    expect told.ends_with("There's no way through, so you stop.\n")
    expect not told.contains("You rustle") and not told.contains("You snuffle")
    expect send("ann", "who\n").starts_with("ann is at e4.\n")
    _ = sleep_until_morning()
    log = send("ann", "log priya\n")
    expect log.contains("  Heard a mouse.\n") and log.count("Took it for") == 1
    expect log.contains(" pattering to the east.\n")
  })
}

test "a scurry with no direction, or too many, has its whole line refused" with scenarios {
  with_players(["ann", "bo"], () => {
    expect act("ann", "scurry") == "Hedgehogs don't know how to \"scurry\". Try: help\n"
    expect act("ann", "n, scurry h4") == "Hedgehogs don't know how to \"scurry h4\". Try: help\n"
    expect act("ann", "scurry e 61") == "A plan has 1 to 60 actions.\n"
    expect send("ann", "who\n").starts_with("ann is at m8.\n")
  })
}
