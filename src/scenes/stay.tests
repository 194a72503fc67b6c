// What the campers learn over a stay, and what the players score.
import tasks
import server/scenarios { close, wait }
import ../main { with_server }
import ./players {
  act, both_paid_for_a_flight, expect_of_priya, expect_scores, join, old_trick, play_parts, receive,
  receive_until, send, sleep_until_morning, take_places, with_players,
}

test "the score comes at once, by night or morning, and wakes no sleeper" with scenarios {
  with_players(["ann", "bo"], () => {
    _ = send("ann", "sleep\n")
    nobody = "Scores, night 1 of 4:\nNobody has scored.\n"
    expect send("ann", "score\n") == nobody
    _ = send("bo", "sleep\n")
    wait(2s)
    expect receive("ann").contains("THE MORNING LOG")
    expect send("ann", "score\n") == nobody
  })
}

test "of twelve who tie, ten are listed, and the others each see their own row" with scenarios {
  with_server(() => {
    names = "lkjihgfedcba".bytes.map(letter => "{Char(letter)}")
    for name in names { join(name) }
    for name in names {
      _ = send(name, if name == "a" { "go k5, wear, go h4\n" } else { "go h4\n" })
    }

    wait(30s)
    _ = tasks.map(names, name => send(name, "ready snuffle, rustle\n"))
    told = act("a", "cue")
    expect told.contains("[size 6: ") and told.contains("Priya bolts for the car!")

    rows = names.reversed().map(name => "1. {name} 10 (snacks 0, hidings 0, flights 1)\n")
    first_ten = "Scores, night 1 of 4:\n{rows[..10].join("")}"
    for name in names { _ = receive(name) }
    replies = tasks.map(names, name => send(name, "score\n"))
    expect replies == [first_ten + rows[11], first_ten + rows[10]] + List.filled(10, first_ten)
  })
}

const bos_row = "2. bo 20 (snacks 10, hidings 0, flights 1)"

fn play_first_night() {
  expect_scores(1, ["Nobody has scored."])
  take_places([("ann", "go k5, wear, go h4"), ("bo", "go h5")])
  first = act("ann", "snuffle, rustle")
  expect first.contains("[size 6: ") and first.contains("Priya bolts for the car!")
  expect_of_priya(7, "size 6 at bearing 90")
  expect_scores(1, ["1. ann 10 (snacks 0, hidings 0, flights 1)"])
  expect send("cy", "cy\n")
    .ends_with("\nPriya has had a scare tonight, so try something new. See look.\n")
  _ = send("cy", "quit\n")

  for told in [act("ann", "snuffle, rustle"), receive("bo")] {
    expect told.contains(old_trick)
    expect told.contains("sends ann back") and told.contains("sends bo back")
  }

  expect_of_priya(7, "size 6 at bearing 90")
  expect_scores(1, ["1. ann 10 (snacks 0, hidings 0, flights 1)"])

  take_places([("ann", "go h4, wear, wait"), ("bo", "go h5")])
  third = play_parts([
    ("ann", "snuffle, rustle, wait 3, go priya, eat, go burrow"),
    ("bo", "wait 2, rustle, wait 2, go priya, eat, go burrow"),
  ])
  wait(60s)
  expect third.contains("[size 8: ") and third.contains("Priya bolts for the car!")
  expect_of_priya(9, "size 6 at bearing 90, size 8 at bearing 104")
  morning = sleep_until_morning()
  expect morning.contains("Took it for a wild boar again, and brought a flashlight. It was ann.\n")
  expect morning.ends_with(
    "try: log gus\nScores, night 1 of 4:\n1. ann 30 (snacks 10, hidings 0, flights 2)\n{bos_row}\n"
  )
  expect send("ann", "log\n").ends_with("try: log gus\n")
}

fn play_second_night() {
  expect_of_priya(9, none)
  _ = receive("bo")
  _ = send("ann", "go r7, wear, go w7, wait 10, snuffle, rustle, wait 4, snuffle, rustle\n")
  var to_ann = receive_until("ann", "Priya hides")
  scared_at = Clock.monotonic()
  expect to_ann.contains("Marge hides")
  to_ann.add(receive_until("ann", "Priya peeks out"))
  expect to_ann.contains("Marge peeks out")
  expect (Clock.monotonic() - scared_at + 500ms).seconds() == 15
  for camper in ["Priya", "Marge"] {
    expect to_ann.count("\"Not that again.\" {camper} has other worries.\n") == 1
  }

  expect not receive("bo").contains("Not that again")
  expect_scores(2, ["1. ann 36 (snacks 10, hidings 2, flights 2)", bos_row])

  expect act("ann", "go t5, wait 10, snuffle, rustle").contains("Priya hides")
  expect_of_priya(9, "size 6 at bearing 180, size 4 at bearing 236")
  expect act("ann", "go y5, wait 10, snuffle, rustle").contains(old_trick)
  expect_scores(2, ["1. ann 39 (snacks 10, hidings 3, flights 2)", bos_row])
}

test "over a stay the campers learn and the score grows, and the next stay begins afresh"
    with scenarios {
  with_players(["ann", "bo"], () => {
    play_first_night()
    _ = receive_until("ann", " falls. ")
    play_second_night()

    rows = ["1. ann 39 (snacks 10, hidings 3, flights 2)", bos_row]
    _ = send("bo", "quit\n")
    close("bo")
    _ = receive("ann")
    expect_scores(2, rows)
    join("bo")
    expect send("bo", "score\n").ends_with("{bos_row}\n")
    for night in 2..=4 {
      farewell = if night == 4 { "* The campers pack up. Bear of the stay: ann.\n" } else { "" }
      expect sleep_until_morning()
        .ends_with("try: log gus\nScores, night {night} of 4:\n{rows.join("\n")}\n{farewell}")
      expect send("ann", "log marge\n").contains("Took it for a wild boar again. It was ann.\n")
        == (night == 2)
      expect_scores(night, rows)
      _ = receive_until("ann", " falls. ")
    }

    expect_scores(1, ["Nobody has scored."])
    expect_of_priya(6, none)
    take_places([("ann", "go k5, wear, go h4"), ("bo", "go h5")])
    _ = play_parts([("ann", "snuffle, rustle"), ("bo", "wait 2, rustle")])
    expect_scores(1, both_paid_for_a_flight)
    for _ in 5..=7 {
      expect not sleep_until_morning().contains("pack up")
      _ = receive_until("ann", " falls. ")
    }

    last = sleep_until_morning()
    expect last.contains("=== THE MORNING LOG, NIGHT 8 ===")
    expect last.ends_with("\n* The campers pack up. Bear of the stay: ann and bo.\n")
  })
}
