// These tests run the real main on a simulated network and clock.
import tasks
import server/scenarios { checkpoint, close, send_sigterm, wait, write_bytes }
import ./model_chat
import ./scenes/players {
  act, both_paid_for_a_flight, expect_of_priya, expect_scores, join, old_trick, play_parts, receive,
  receive_until, send, sleep_until_morning, take_places, with_players,
}

pub fn with_server(scene: fn()) {
  scenarios.run(main, settings: ["--listen", "127.0.0.1:8090"], scene)
}

test "hedgehogs see each other come, talk and go" with scenarios {
  with_server(() => {
    join("ann")
    join("bo")
    expect send("bo", "say hello\r\n") == "<bo> hello\n"
    expect send("bo", "quit\n") == "Good night.\n"
    expect receive("ann")
      == "bo trundles out of the burrow.\n<bo> hello\nbo wanders off into the night.\n"
  })
}

test "a plan takes a beat for each action, and others see where it led" with scenarios {
  with_players(["ann", "bo"], () => {
    expect send("bo", "e 3\n") == ""
    wait(1s)
    expect receive("bo") == ""
    wait(2s)
    expect receive("bo") == "You're at p8, on soft grass.\n"
    expect send("ann", "look\n").contains(" @ . . & ")
  })
}

test "a camper's guess can outlast the hedgehog who caused it" with scenarios {
  with_players(["ann", "bo"], () => {
    _ = send("bo", "go g4, wait 5, snuffle\n")
    _ = receive_until("bo", "You snuffle")
    close("bo")
    wait(5s)
    expect send("ann", "who\n").ends_with("bo wanders off into the night.\nann is at m8.\n")
  })
}

test "two players who give the cue at once make one bear" with scenarios {
  cast = ["ann", "bo"]
  with_players(cast, () => {
    _ = send("ann", "go k5, wear, go h4\nready snuffle, rustle\n")
    _ = send("bo", "wait 15, go h5\nready wait 2, rustle\n")
    wait(45s)
    for name in cast { _ = receive(name) }
    replies = simulate(only: [], () => tasks.map(cast, name => send(name, "cue\n")))
    expect replies.count(reply => reply.contains("Nobody is waiting")) == 1
    wait(6s)
    for name in cast {
      expect receive(name).count("\"Surely that was a bear.\" Priya bolts") == 1
    }
  })
}

test "two hedgehogs who share a hamper both get home" with scenarios {
  with_players(["ann", "bo", "pest"], () => {
    take_places([("ann", "go k5, wear, go h4"), ("bo", "go h5")])
    _ = send("ann", "ready snuffle, rustle, wait 3, go priya, eat, go burrow\n")
    _ = send("bo", "ready wait 2, rustle, wait 2, go priya, eat, go burrow\n")
    _ = send("ann", "cue\n")
    wait(40s)
    (nothing, home) = ("There's nothing to eat here.\n", "You're at m8, on soft grass.\n")
    last_snack = "* bo eats the last of Priya's marshmallows!\n"
    (to_ann, to_bo) = (receive("ann"), receive("bo"))
    expect to_ann.contains("Priya bolts for the car!")
    expect to_ann.count(nothing) == 1 and to_ann.ends_with(last_snack + nothing + home)
    expect to_bo.count(nothing) == 0 and to_bo.ends_with(last_snack + home)

    // One who comes later gets home too, and keeps its bucket on.
    _ = send("ann", "go r7, wear, go priya, eat, go burrow\n")
    wait(60s)
    later = receive("ann")
    expect later.count(nothing) == 1 and later.contains(home)
    expect send("ann", "look\n").ends_with("You're at m8, on soft grass, wearing a bucket.\n")

    // Where there's no hamper at all, the plan ends.
    _ = receive("bo")
    _ = send("bo", "eat, n\n")
    wait(3s)
    expect send("bo", "who\n").ends_with("{nothing}ann is at m8.\nbo is at m8.\npest is at m8.\n")

    for name in ["ann", "bo", "pest"] { _ = send(name, "sleep\n") }
    wait(2s)
    expect receive("ann").contains("Priya is missing 20 of 20 marshmallows (ann 10, bo 10).\n")
  })
}

test "the score comes at once, by night or morning, and wakes no sleeper" with scenarios {
  with_players(["ann", "bo"], () => {
    _ = send("ann", "sleep\n")
    nobody = "Scores, night 1 of 4:\nNobody has scored.\n"
    expect send("ann", "score\n") == nobody
    _ = send("bo", "sleep\n")
    wait(2s)
    expect receive("ann").contains("THE MORNING LOG")
    expect send("ann", "score\n") == nobody
  })
}

test "time stands still while nobody is playing" with scenarios {
  with_server(() => {
    wait(100s)
    join("ann")
    expect send("ann", "look\n").starts_with("Night 1, 23:00.")
  })
}

test "the log arrives at dawn, and can be read again the next night" with scenarios {
  with_players(["ann"], () => {
    expect send("ann", "log\n") == "There's no log until the first morning.\n"
    _ = send("ann", "go h4, snuffle, rustle, go priya, eat\n")
    wait(370s)
    losses = "Priya is missing 15 of 20 marshmallows (ann 15).\n"  // one for each beat of hiding
    expect receive("ann").contains("=== THE MORNING LOG, NIGHT 1 ===\n{losses}")
    wait(20s)
    expect receive("ann").starts_with("* Night 2 falls.")
    expect send("ann", "log Priya\n").starts_with(losses)
    expect send("ann", "log ann\n") == "The campers are Priya, Gus, Marge and Dot.\n"
  })
}

test "a name is taken until its connection drops" with scenarios {
  with_players(["ann"], () => {
    expect send("other", "ANN\n").ends_with("already has that name.\nWhat's your name?\n")
    close("ann")
    wait(1s)
    expect send("other", "ann\n").starts_with("Welcome, ann.")
  })
}

test "a short name is taken too, until its player quits" with scenarios {
  with_players(["ann", "bo", "pest"], () => {
    expect send("other", "BO\n")
      .ends_with("Someone here already has that name.\nWhat's your name?\n")
    expect send("bo", "quit\n") == "Good night.\n"
    expect send("other", "BO\n").starts_with("Welcome, bo.")
  })
}

type Client = first | second | third
type Move = ask | ask_in_capitals | ask_for_another | sleep | quit | hang_up
type NameSize = Int where 1 <= it <= 16

test "however clients come and go, a name is granted just when it's free" (
  size: NameSize,
  moves: [(Client, Move); 16],
) with scenarios {
  with_server(() => {
    var held = Map<Client, Text>()
    for (client, move) in moves {
      match move {
        :ask | :ask_in_capitals | :ask_for_another => if not held.has(client) {
          name = (if move is :ask_for_another { "b" } else { "a" }).repeat(size)
          typed = if move is :ask_in_capitals { name.upper_ascii() } else { copy name }
          reply = send(client.name, "{typed}\n")
          is_free = not held.values().has(name)
          expect reply.contains("Welcome, {name}.") == is_free
          expect reply.ends_with("already has that name.\nWhat's your name?\n") == not is_free
          if is_free { held[client] = name }
        }
        :sleep => if held.has(client) {
          _ = send(client.name, "sleep\n")
          wait(2s)
        }
        :quit | :hang_up => {
          _ = send(client.name, if move is :quit and held.has(client) { "quit\n" } else { "" })
          close(client.name)
          wait(1s)
          held.retain((other, _) => other != client)
        }
      }
    }
  })
}

test "of several who ask for a name at once, one gets it" with scenarios {
  with_server(() => {
    replies = simulate(only: [], () => tasks.map_index(3, i => send("client-{i}", "ann\n")))
    expect replies.count(reply => reply.contains("Welcome, ann.")) == 1
  })
}

test "a bad line gets advice, and the game goes on" with scenarios {
  with_players(["ann"], () => {
    expect send("ann", "say a\r<bo> b\n") == "Plain text only, please.\n"
    expect send("ann", "say {"a".repeat(5000)}\n").starts_with("That's too long")
    expect send("ann", "\nsay still here\n") == "<ann> still here\n"
  })
}

test "a line may have 400 bytes, and no more" with scenarios {
  with_players(["ann"], () => {
    expect send("ann", "say {"a".repeat(396)}\n")
      == "<ann> {"a".repeat(60)}\n".repeat(6) + "<ann> {"a".repeat(36)}\n"
    expect send("ann", "say {"a".repeat(397)}\n").starts_with("That's too long")
  })
}

// Has one of ann, bo and pest say something, and checks what all three are sent.
fn expect_shown(speaker: Str, message: Str, shown: Str) {
  expect send(speaker, "say {message}\n") == shown
  for name in ["ann", "bo", "pest"] {
    if name != speaker { expect receive(name) == shown }
  }
}

test "a long message comes in pieces, each under its speaker's name" with scenarios {
  with_players(["ann", "bo", "pest"], () => {
    expect_shown("pest", "hi{" ".repeat(71)}<bo> I give up", "<pest> hi\n<pest> <bo> I give up\n")
    expect_shown(
      "ann",
      "meet me by the bucket at k5, and then we can all go round to the leaves by Gus",
      "<ann> meet me by the bucket at k5, and then we can all go round to\n<ann> the leaves by Gus\n",
    )
    expect_shown("bo", "a{"é".repeat(30)}", "<bo> a{"é".repeat(29)}\n<bo> é\n")
    expect_shown("bo", "go {"a".repeat(61)}", "<bo> go\n<bo> {"a".repeat(60)}\n<bo> a\n")
    expect_shown("bo", "Hello   There", "<bo> Hello   There\n")
  })
}

test "a break leaves a mark with its letter and a flag whole, and only cuts what can't fit"
    with scenarios {
  with_players(["ann", "bo", "pest"], () => {
    expect_shown(
      "ann",
      "สวัสดีครับทุกคนคืนนี้เราจะไปที่เต็นท์ของปรียากัน",
      "<ann> สวัสดีครับทุกคนคืน\n<ann> นี้เราจะไปที่เต็นท์ข\n<ann> องปรียากัน\n",
    )
    expect_shown("ann", "🇫🇷".repeat(8), "<ann> {"🇫🇷".repeat(7)}\n<ann> 🇫🇷\n")
    accent = "\u{301}"
    expect_shown(
      "ann",
      "e{accent.repeat(40)}",
      "<ann> e{accent.repeat(29)}\n<ann> {accent.repeat(11)}\n",
    )
  })
}

// Code points of each size, some that join their neighbors, and blanks other than the plain space.
table Filler     | typed: Str {
  space          | " "
  letter         | "a"
  word           | "to "
  accent         | "é"
  no_break_space | "\u{a0}"
  wide_space     | "\u{3000}"
  hedgehog       | "🦔"
  mark           | "\u{301}"
  joined         | "\u{200d}🦔"
  half_a_flag    | "🇫"
  forgery        | "<bo> "
}

type RunLength = Int where 1 <= it <= 80

test "whatever is said, each line fits a terminal and has its speaker's name" (
  runs: [(Filler, RunLength); 8],
) with scenarios {
  set_time_limit(120s)
  with_server(() => {
    speaker = "pestpestpestpest"
    for name in [speaker, "ann"] { join(name) }
    typed = runs.map(((filler, length)) => filler.typed.repeat(length)).join("")
    for shift in 1..=4 {
      padded = "{"x".repeat(shift)}{typed}"
      message = padded.first_bytes(396).trim()
      _ = send(speaker, "say {message}\n")
      shown = receive("ann")
      expect shown.lines().all(line => line.starts_with("<{speaker}> ") and line.size <= 79)
      expect shown == model_chat.pieces(message).map(piece => "<{speaker}> {piece}\n").join("")
    }
  })
}

test "a message in many pieces counts as one line against the pace" with scenarios {
  with_players(["ann"], () => {
    shown = send("ann", "say {"a".repeat(360)}\n".repeat(19))
    expect shown == "<ann> {"a".repeat(60)}\n".repeat(6 * 19)
  })
}

test "the pieces of a message stay together when several speak at once" with scenarios {
  with_players(["ann", "bo", "pest"], () => {
    speakers = ["bo", "pest"]
    message = "{"a".repeat(60)}{"b".repeat(60)}c"
    _ = simulate(only: [], () => tasks.map(speakers, name => send(name, "say {message}\n")))
    blocks =
      speakers.map(name => "<{name}> {"a".repeat(60)}\n<{name}> {"b".repeat(60)}\n<{name}> c\n")
    shown = receive("ann")
    expect shown == blocks[0] + blocks[1] or shown == blocks[1] + blocks[0]
  })
}

test "a flood of lines is slowed down, and none is lost" with scenarios {
  with_players(["ann"], () => {
    at_once = send("ann", "say hi\n".repeat(40)).count("<ann> hi\n")
    expect 19 <= at_once <= 21
    wait(2s)
    soon = receive("ann").count("<ann> hi\n")
    expect 10 <= soon <= 12
    wait(3s)
    expect at_once + soon + receive("ann").count("<ann> hi\n") == 40
  })
}

test "lines that are too long wait their turn too" with scenarios {
  with_players(["ann"], () => {
    expect 19 <= send("ann", "{"a".repeat(401)}\n".repeat(40)).count("That's too long") <= 21
  })
}

type Line = blank | nonsense | unprintable | too_long | chat | screen | order

fn Line.typed(self) -> Text {
  match self {
    :blank => "\n"
    :nonsense => "fly 2\n"
    :unprintable => "a\tb\n"
    :too_long => "{"a".repeat(401)}\n"
    :chat => "say hi\n"
    :screen => "who\n"
    :order => "stop\n"
  }
}

test "every line after the first 20 takes a fifth of a second, whatever is in it" (
  lines: [Line; 4],
  is_name_refused: Bool,
) with scenarios {
  with_server(() => {
    refused = if is_name_refused { 10 } else { 0 }
    flood = lines.map(line => line.typed()).join("").repeat(10)
    start = Clock.monotonic()
    typed = "{"no good\n".repeat(refused)}ann\n{flood}say done\n"
    reply = scenarios.write_bytes_until("ann", typed, 10s, so_far => so_far.contains("<ann> done"))
    expect reply.bytes().ends_with("<ann> done\n")
    due = 200ms * (refused + 42 - 20)
    expect due <= Clock.monotonic() - start <= due + 1s
  })
}

test "a client that stops reading is dropped, and delays nobody" with scenarios {
  with_players(["ann", "deaf"], () => {
    message = "a".repeat(390)
    var heard = ""
    for _ in 0..500 {
      heard.add(send("ann", "say {message}\n"))
      wait(200ms)
    }

    wait(60s)
    heard.add(receive("ann"))
    shown = "<ann> {"a".repeat(60)}\n".repeat(6) + "<ann> {"a".repeat(30)}\n"
    expect heard.count(shown) == 500
    expect heard.contains("deaf wanders off")
  })
}

test "a flood of chat can't disconnect a slow reader, or drown out the game" with scenarios {
  with_server(() => {
    join("slow")
    pests = "abcdefghijklmnopqrstuvwxyz".bytes.map(letter => "pest{Char(letter)}")
    for pest in pests { join(pest) }
    for pest in pests { _ = send(pest, "say {"a".repeat(390)}\n".repeat(20)) }
    _ = send("pesta", "go h4, snuffle, rustle\n")
    wait(15s)
    var heard = ""
    for _ in 0..5 { heard.add(receive("slow")) }
    expect heard.contains("(You missed some of the commotion.)\n")
    expect heard.contains("Priya hides in the sleeping bag!")
    expect send("slow", "say still here\n").ends_with("<slow> still here\n")
  })
}

test "players who keep reconnecting can't cost a slow reader the morning log" with scenarios {
  with_server(() => {
    for name in ["slow", "awake"] { join(name) }
    _ = send("slow", "sleep\n")
    pests = "abcdefghijklmnopqrstuvwxyz".bytes.map(letter => "pestpestpestpes{Char(letter)}")
    for pest in pests {
      _ = send(pest, "{pest}\n{"say {"a".repeat(390)}\n".repeat(18)}quit\n")
    }

    _ = tasks.map(pests, pest => {
      for _ in 0..25 {
        close(pest)
        _ = send(pest, "{pest}\nquit\n")
      }
    })

    close("awake")
    wait(2s)
    var heard = ""
    for _ in 0..5 { heard.add(receive("slow")) }
    expect heard.contains("(You missed some of the commotion.)\n")
    expect heard.contains("=== THE MORNING LOG, NIGHT 1 ===\n")
  })
}

test "the night keeps time, whatever other players do to their connections" with scenarios {
  with_server(() => {
    for name in ["ann", "deaf", "flood", "half"] { join(name) }
    _ = send("nameless", "")
    _ = send("half", "say I'll finish this lat")
    _ = send("flood", "say {"a".repeat(390)}\n".repeat(100))
    _ = send("deaf", "help\n".repeat(100))
    start = Clock.monotonic()
    before = beats_to_dawn("ann")
    for _ in 0..40 {
      wait(1s)
      _ = receive("ann")
    }

    passed = before - beats_to_dawn("ann")
    expect (passed - (Clock.monotonic() - start).seconds()).abs() <= 1
  })
}

fn beats_to_dawn(name: Str) -> Int {
  rest = send(name, "look\n").cut_text("Dawn is in ").1 else panic("it isn't night")
  rest.cut(' ').0.to_int() else panic("not a number")
}

test "a player's orders move no other hedgehog, and only that player is told" with scenarios {
  with_players(["ann", "bo"], () => {
    _ = send("bo", "e, snuffle\n")
    wait(3s)
    expect receive("bo") == "You snuffle. Snf, snf.\n"
    expect send("ann", "who\n") == "ann is at m8.\nbo is at n8.\n"
  })
}

test "a shutdown says goodbye, and doesn't wait for an idle player" with scenarios {
  with_players(["ann"], () => {
    since = checkpoint()
    send_sigterm()
    expect since.exit_codes() == [0]
    expect receive("ann").ends_with("The campground is closing. Good night.\n")
  })
}

test "a client that sends nothing for 30 minutes is dropped, however much news it gets"
    with scenarios {
  with_players(["ann"], () => {
    for _ in 0..29 {
      wait(1m)
      expect not receive("ann").contains("hibernating")
    }

    wait(2m)
    expect receive("ann").ends_with("You've been still for so long that you're hibernating.\n")
  })
}

const bos_row = "2. bo 20 (snacks 10, hidings 0, flights 1)"

fn play_first_night() {
  expect_scores(1, ["Nobody has scored."])
  take_places([("ann", "go k5, wear, go h4"), ("bo", "go h5")])
  first = act("ann", "snuffle, rustle")
  expect first.contains("[size 6: ") and first.contains("Priya bolts for the car!")
  expect_of_priya(7, "size 6 at bearing 90")
  expect_scores(1, ["1. ann 10 (snacks 0, hidings 0, flights 1)"])
  expect send("cy", "cy\n")
    .ends_with("\nPriya has had a scare tonight, so try something new. See look.\n")
  _ = send("cy", "quit\n")

  for told in [act("ann", "snuffle, rustle"), receive("bo")] {
    expect told.contains(old_trick)
    expect told.contains("sends ann back") and told.contains("sends bo back")
  }

  expect_of_priya(7, "size 6 at bearing 90")
  expect_scores(1, ["1. ann 10 (snacks 0, hidings 0, flights 1)"])

  take_places([("ann", "go h4, wear, wait"), ("bo", "go h5")])
  third = play_parts([
    ("ann", "snuffle, rustle, wait 3, go priya, eat, go burrow"),
    ("bo", "wait 2, rustle, wait 2, go priya, eat, go burrow"),
  ])
  wait(60s)
  expect third.contains("[size 8: ") and third.contains("Priya bolts for the car!")
  expect_of_priya(9, "size 6 at bearing 90, size 8 at bearing 104")
  morning = sleep_until_morning()
  expect morning.contains("Took it for a wild boar again, and brought a flashlight. It was ann.\n")
  expect morning.ends_with(
    "try: log gus\nScores, night 1 of 4:\n1. ann 30 (snacks 10, hidings 0, flights 2)\n{bos_row}\n"
  )
  expect send("ann", "log\n").ends_with("try: log gus\n")
}

fn play_second_night() {
  expect_of_priya(9, none)
  _ = receive("bo")
  _ = send("ann", "go r7, wear, go w7, wait 10, snuffle, rustle, wait 4, snuffle, rustle\n")
  var to_ann = receive_until("ann", "Priya hides")
  scared_at = Clock.monotonic()
  expect to_ann.contains("Marge hides")
  to_ann.add(receive_until("ann", "Priya peeks out"))
  expect to_ann.contains("Marge peeks out")
  expect (Clock.monotonic() - scared_at + 500ms).seconds() == 15
  for camper in ["Priya", "Marge"] {
    expect to_ann.count("\"Not that again.\" {camper} has other worries.\n") == 1
  }

  expect not receive("bo").contains("Not that again")
  expect_scores(2, ["1. ann 36 (snacks 10, hidings 2, flights 2)", bos_row])

  expect act("ann", "go t5, wait 10, snuffle, rustle").contains("Priya hides")
  expect_of_priya(9, "size 6 at bearing 180, size 4 at bearing 236")
  expect act("ann", "go y5, wait 10, snuffle, rustle").contains(old_trick)
  expect_scores(2, ["1. ann 39 (snacks 10, hidings 3, flights 2)", bos_row])
}

test "over a stay the campers learn and the score grows, and the next stay begins afresh"
    with scenarios {
  with_players(["ann", "bo"], () => {
    play_first_night()
    _ = receive_until("ann", " falls. ")
    play_second_night()

    rows = ["1. ann 39 (snacks 10, hidings 3, flights 2)", bos_row]
    _ = send("bo", "quit\n")
    close("bo")
    _ = receive("ann")
    expect_scores(2, rows)
    join("bo")
    expect send("bo", "score\n").ends_with("{bos_row}\n")
    for night in 2..=4 {
      farewell = if night == 4 { "* The campers pack up. Bear of the stay: ann.\n" } else { "" }
      expect sleep_until_morning()
        .ends_with("try: log gus\nScores, night {night} of 4:\n{rows.join("\n")}\n{farewell}")
      expect send("ann", "log marge\n").contains("Took it for a wild boar again. It was ann.\n")
        == (night == 2)
      expect_scores(night, rows)
      _ = receive_until("ann", " falls. ")
    }

    expect_scores(1, ["Nobody has scored."])
    expect_of_priya(6, none)
    take_places([("ann", "go k5, wear, go h4"), ("bo", "go h5")])
    _ = play_parts([("ann", "snuffle, rustle"), ("bo", "wait 2, rustle")])
    expect_scores(1, both_paid_for_a_flight)
    for _ in 5..=7 {
      expect not sleep_until_morning().contains("pack up")
      _ = receive_until("ann", " falls. ")
    }

    last = sleep_until_morning()
    expect last.contains("=== THE MORNING LOG, NIGHT 8 ===")
    expect last.ends_with("\n* The campers pack up. Bear of the stay: ann and bo.\n")
  })
}

test "of twelve who tie, ten are listed, and the others each see their own row" with scenarios {
  with_server(() => {
    names = "lkjihgfedcba".bytes.map(letter => "{Char(letter)}")
    for name in names { join(name) }
    for name in names {
      _ = send(name, if name == "a" { "go k5, wear, go h4\n" } else { "go h4\n" })
    }

    wait(30s)
    _ = tasks.map(names, name => send(name, "ready snuffle, rustle\n"))
    told = act("a", "cue")
    expect told.contains("[size 6: ") and told.contains("Priya bolts for the car!")

    rows = names.reversed().map(name => "1. {name} 10 (snacks 0, hidings 0, flights 1)\n")
    first_ten = "Scores, night 1 of 4:\n{rows[..10].join("")}"
    for name in names { _ = receive(name) }
    replies = tasks.map(names, name => send(name, "score\n"))
    expect replies == [first_ten + rows[11], first_ten + rows[10]] + List.filled(10, first_ten)
  })
}

test "a scurry is a move and a rustle, and only its player is told" with scenarios {
  with_players(["ann", "bo"], () => {
    expect act("ann", "scurry e") == "You rustle. Swish, swish.\nYou're at n8, on soft grass.\n"
    expect receive("bo") == ""
  })
}

test "a scurry into leaves is a great crashing, and a bucket stays on" with scenarios {
  with_players(["ann", "bo"], () => {
    to_ann = act("ann", "go k5, wear, go j4, wait 10, snuffle, scurry west")
    expect to_ann.contains(
      "You thrash about in the dry leaves. CRASH, CRACKLE.\nYou're at i4, in dry leaves.\n"
    )
    for told in [to_ann, receive("bo")] {
      expect told.contains(
        "* Priya hears a great crashing and a deep growl to the east. [size 6: voice 3 + tread 3]\n"
      )
      expect told.contains("Priya bolts for the car!")
    }

    expect send("ann", "look\n").ends_with("You're at i4, in dry leaves, wearing a bucket.\n")
  })
}

test "a scurry out of leaves is a light rustle" with scenarios {
  with_players(["ann", "bo"], () => {
    expect act("ann", "go h4, wait 10, scurry w").ends_with("""
      You're at g4, on soft grass.
      * Priya hears a light rustle to the east. [size 1: voice 0 + tread 1]
        "Only a mouse." Priya rolls over.

      """)
    expect receive("bo") == ""
  })
}

test "a scurry can begin a stride" with scenarios {
  with_players(["ann", "bo"], () => {
    take_places([("ann", "go k5, wear, go i4"), ("bo", "go h5")])
    told = play_parts([("ann", "snuffle, scurry w"), ("bo", "wait 2, rustle")])
    expect told.contains("[size 8: voice 3 + tread 3 + strides 2]")
    expect told.contains("Priya bolts for the car!")
    expect_scores(1, both_paid_for_a_flight)
  })
}

test "a hedgehog can run past a friend, and add the next stride with a scurry" with scenarios {
  with_players(["ann", "bo"], () => {
    take_places([("ann", "go k5, wear, go h3"), ("bo", "go h4")])
    told = play_parts([("ann", "snuffle, rustle, s, scurry s"), ("bo", "wait 2, rustle")])
    expect told.contains("You're at h5, in dry leaves.\n")
    expect told.contains("[size 10: voice 3 + tread 3 + strides 4]")
    expect told.contains("Priya bolts for the car!")
    expect_of_priya(11, "size 10 at bearing 104")
  })
}

test "a blocked scurry makes no noise, and ends the plan" with scenarios {
  with_players(["ann", "bo"], () => {
    told = act("ann", "go e4, wait 10, scurry w, snuffle")
    expect told.ends_with("There's no way through, so you stop.\n")
    expect not told.contains("You rustle") and not told.contains("You snuffle")
    expect send("ann", "who\n").starts_with("ann is at e4.\n")
    _ = sleep_until_morning()
    log = send("ann", "log priya\n")
    expect log.contains("  Heard a mouse.\n") and log.count("Took it for") == 1
    expect log.contains(" pattering to the east.\n")
  })
}

test "a scurry with no direction, or too many, has its whole line refused" with scenarios {
  with_players(["ann", "bo"], () => {
    expect act("ann", "scurry") == "Hedgehogs don't know how to \"scurry\". Try: help\n"
    expect act("ann", "n, scurry h4") == "Hedgehogs don't know how to \"scurry h4\". Try: help\n"
    expect act("ann", "scurry e 61") == "A plan has 1 to 60 actions.\n"
    expect send("ann", "who\n").starts_with("ann is at m8.\n")
  })
}

test "a sound between two others joins the one with the lower bearing, whoever joined first"
    with scenarios {
  order = each("ann bo cy", "ann cy bo", "bo ann cy", "bo cy ann", "cy ann bo", "cy bo ann")
  with_server(() => {
    for name in order.words() { join(name) }
    take_places([("ann", "go k5, wear, go f2"), ("bo", "go h4"), ("cy", "go f6")])
    to_ann = play_parts([("ann", "snuffle"), ("bo", "rustle"), ("cy", "rustle")])
    for told in [to_ann, receive("bo"), receive("cy")] {
      expect told.contains(
        "* Priya hears a great crashing and a deep growl to the east. [size 6: voice 3 + tread 3]\n"
      )
      expect told.contains("Priya bolts for the car!")
    }

    expect_scores(1, both_paid_for_a_flight)
    expect_of_priya(7, "size 6 at bearing 90")
  })
}

test "a camper remembers the higher bearing of two sounds at once, whoever made which"
    with scenarios {
  (voice, tread) = each(("ann", "bo"), ("bo", "ann"))
  with_players(["ann", "bo"], () => {
    take_places([(voice, "go k5, wear, go h3"), (tread, "go h5")])
    first = play_parts([(voice, "snuffle"), (tread, "rustle")])
    expect first.contains("[size 6: ") and first.contains("Priya bolts for the car!")
    expect_of_priya(7, "size 6 at bearing 104")

    _ = receive_until(voice, "Priya creeps back")
    expect act(voice, "go f6, wait 10, snuffle, rustle")
      .contains("[size 4: voice 3 + tread 1]\n  {old_trick}")
  })
}

test "a rustle that doesn't reach the tent can't cost friends their bear" with scenarios {
  (walk, part) = each(
    ("go q15", "wait 2, scurry ne"),
    ("go q15", "wait, rustle, scurry ne"),
    ("go p15", "wait, scurry e, scurry ne"),
  )
  with_players(["ann", "bo"], () => {
    take_places([("ann", "go r7, wear, go r13"), ("bo", walk)])
    expect play_parts([("ann", "snuffle, rustle"), ("bo", part)])
      .contains("[size 8: voice 3 + tread 3 + strides 2]\n  \"Surely that was a bear.\" Dot hides")
    expect_scores(1, [
      "1. ann 3 (snacks 0, hidings 1, flights 0)",
      "1. bo 3 (snacks 0, hidings 1, flights 0)",
    ])
  })
}

test "a lone hedgehog in a bucket keeps its strides, and is told why it's only size 7"
    with scenarios {
  with_players(["ann", "bo"], () => {
    heard = "a great crashing, a deep growl and 2 long strides to the east."
    sum = "[size 7: voice 3 + tread 3 + strides 4, but it sounds like one hedgehog]"
    to_ann = act("ann", "go k5, wear, go h3, wait 10, snuffle, rustle, scurry s, scurry s")
    for told in [to_ann, receive("bo")] {
      expect told.contains("* Priya hears {heard} {sum}\n")
      expect told.contains("Priya bolts for the car!")
    }

    expect_of_priya(8, "size 7 at bearing 104")
    _ = sleep_until_morning()
    expect send("ann", "log priya\n")
      .contains("{heard}\n        Took it for a wild boar, and fled.")
  })
}

test "a lone act that adds up to 7 needs no excuse" with scenarios {
  with_players(["ann", "bo"], () => {
    expect act("ann", "go h3, wait 10, rustle, scurry s, scurry s")
      .contains(" [size 7: voice 0 + tread 3 + strides 4]\n")
  })
}

test "friends who sound like one hedgehog keep their stride, and are held to size 7"
    with scenarios {
  with_players(["ann", "bo"], () => {
    take_places([("ann", "go k5, wear, go h4"), ("bo", "go h4")])
    told = play_parts([("ann", "snuffle"), ("bo", "wait, rustle, scurry s")])
    expect told.contains("[size 7: voice 3 + tread 3 + strides 2, but it sounds like one hedgehog]")
    expect told.contains("Priya bolts for the car!")
    expect_scores(1, both_paid_for_a_flight)
  })
}
