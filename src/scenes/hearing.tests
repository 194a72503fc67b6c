// What a camper makes of sounds at once, of unheard noises, and of what sounds like one hedgehog.
import server/scenarios
import ../main { with_server }
import ./players {
  act, both_paid_for_a_flight, expect_of_priya, expect_scores, join, old_trick, play_parts, receive,
  receive_until, send, sleep_until_morning, take_places, with_players,
}

test "a sound between two others joins the one with the lower bearing, whoever joined first"
    with scenarios {
  order = each("ann bo cy", "ann cy bo", "bo ann cy", "bo cy ann", "cy ann bo", "cy bo ann")
  with_server(() => {
    for name in order.words() { join(name) }
    take_places([("ann", "go k5, wear, go f2"), ("bo", "go h4"), ("cy", "go f6")])
    to_ann = play_parts([("ann", "snuffle"), ("bo", "rustle"), ("cy", "rustle")])
    for told in [to_ann, receive("bo"), receive("cy")] {
      expect told.contains(
        "* Priya hears a great crashing and a deep growl to the east. [size 6: voice 3 + tread 3]\n"
      )
      expect told.contains("Priya bolts for the car!")
    }

    expect_scores(1, both_paid_for_a_flight)
    expect_of_priya(7, "size 6 at bearing 90")
  })
}

test "a camper remembers the higher bearing of two sounds at once, whoever made which"
    with scenarios {
  (voice, tread) = each(("ann", "bo"), ("bo", "ann"))
  with_players(["ann", "bo"], () => {
    take_places([(voice, "go k5, wear, go h3"), (tread, "go h5")])
    first = play_parts([(voice, "snuffle"), (tread, "rustle")])
    expect first.contains("[size 6: ") and first.contains("Priya bolts for the car!")
    expect_of_priya(7, "size 6 at bearing 104")

    _ = receive_until(voice, "Priya creeps back")
    expect act(voice, "go f6, wait 10, snuffle, rustle")
      .contains("[size 4: voice 3 + tread 1]\n  {old_trick}")
  })
}

test "a rustle that doesn't reach the tent can't cost friends their bear" with scenarios {
  (walk, part) = each(
    ("go q15", "wait 2, scurry ne"),
    ("go q15", "wait, rustle, scurry ne"),
    ("go p15", "wait, scurry e, scurry ne"),
  )
  with_players(["ann", "bo"], () => {
    take_places([("ann", "go r7, wear, go r13"), ("bo", walk)])
    expect play_parts([("ann", "snuffle, rustle"), ("bo", part)])
      .contains("[size 8: voice 3 + tread 3 + strides 2]\n  \"Surely that was a bear.\" Dot hides")
    expect_scores(1, [
      "1. ann 3 (snacks 0, hidings 1, flights 0)",
      "1. bo 3 (snacks 0, hidings 1, flights 0)",
    ])
  })
}

test "a lone hedgehog in a bucket keeps its strides, and is told why it's only size 7"
    with scenarios {
  with_players(["ann", "bo"], () => {
    heard = "a great crashing, a deep growl and 2 long strides to the east."
    sum = "[size 7: voice 3 + tread 3 + strides 4, but it sounds like one hedgehog]"
    to_ann = act("ann", "go k5, wear, go h3, wait 10, snuffle, rustle, scurry s, scurry s")
    for told in [to_ann, receive("bo")] {
      expect told.contains("* Priya hears {heard} {sum}\n")
      expect told.contains("Priya bolts for the car!")
    }

    expect_of_priya(8, "size 7 at bearing 104")
    _ = sleep_until_morning()
    expect send("ann", "log priya\n")
      .contains("{heard}\n        Took it for a wild boar, and fled.")
  })
}

test "a lone act that adds up to 7 needs no excuse" with scenarios {
  with_players(["ann", "bo"], () => {
    expect act("ann", "go h3, wait 10, rustle, scurry s, scurry s")
      .contains(" [size 7: voice 0 + tread 3 + strides 4]\n")
  })
}

test "friends who sound like one hedgehog keep their stride, and are capped at size 7"
    with scenarios {
  with_players(["ann", "bo"], () => {
    take_places([("ann", "go k5, wear, go h4"), ("bo", "go h4")])
    told = play_parts([("ann", "snuffle"), ("bo", "wait, rustle, scurry s")])
    expect told.contains("[size 7: voice 3 + tread 3 + strides 2, but it sounds like one hedgehog]")
    expect told.contains("Priya bolts for the car!")
    expect_scores(1, both_paid_for_a_flight)
  })
}

test "the log names the makers of one beat's sounds in order of bearing" with scenarios {
  with_players(["ann", "bo"], () => {
    take_places([("ann", "go h5"), ("bo", "go k5, wear, go h3")])
    _ = play_parts([("ann", "rustle"), ("bo", "snuffle")])
    _ = sleep_until_morning()
    expect send("ann", "log priya\n")
      .contains("Took it for a wild boar, and fled. It was bo and ann.\n")
  })
}
