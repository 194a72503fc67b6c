// Players who come and go, fall behind or misbehave, and what that may cost the others.
import tasks
import server/scenarios { close, wait }
import ../main { with_server }
import ./players { join, receive, send, with_players }

test "hedgehogs see each other come, talk and go" with scenarios {
  with_server(() => {
    join("ann")
    join("bo")
    expect send("bo", "say hello\r\n") == "<bo> hello\n"
    expect send("bo", "quit\n") == "Good night.\n"
    expect receive("ann")
      == "bo trundles out of the burrow.\n<bo> hello\nbo wanders off into the night.\n"
  })
}

test "a client that stops reading is dropped, and delays nobody" with scenarios {
  with_players(["ann", "deaf"], () => {
    message = "a".repeat(390)
    var heard = ""
    for _ in 0..500 {
      heard.add(send("ann", "say {message}\n"))
      wait(200ms)
    }

    wait(60s)
    heard.add(receive("ann"))
    shown = "<ann> {"a".repeat(60)}\n".repeat(6) + "<ann> {"a".repeat(30)}\n"
    expect heard.count(shown) == 500
    expect heard.contains("deaf wanders off")
  })
}

test "a flood of chat can't disconnect a slow reader, or drown out the game" with scenarios {
  with_server(() => {
    join("slow")
    pests = "abcdefghijklmnopqrstuvwxyz".bytes.map(letter => "pest{Char(letter)}")
    for pest in pests { join(pest) }
    for pest in pests { _ = send(pest, "say {"a".repeat(390)}\n".repeat(20)) }
    _ = send("pesta", "go h4, snuffle, rustle\n")
    wait(15s)
    var heard = ""
    for _ in 0..5 { heard.add(receive("slow")) }
    expect heard.contains("(You missed some of the commotion.)\n")
    expect heard.contains("Priya hides in the sleeping bag!")
    expect send("slow", "say still here\n").ends_with("<slow> still here\n")
  })
}

test "players who keep reconnecting can't cost a slow reader the morning log" with scenarios {
  with_server(() => {
    for name in ["slow", "awake"] { join(name) }
    _ = send("slow", "sleep\n")
    pests = "abcdefghijklmnopqrstuvwxyz".bytes.map(letter => "pestpestpestpes{Char(letter)}")
    for pest in pests {
      _ = send(pest, "{pest}\n{"say {"a".repeat(390)}\n".repeat(18)}quit\n")
    }

    _ = tasks.map(pests, pest => {
      for _ in 0..25 {
        close(pest)
        _ = send(pest, "{pest}\nquit\n")
      }
    })

    close("awake")
    wait(2s)
    var heard = ""
    for _ in 0..5 { heard.add(receive("slow")) }
    expect heard.contains("(You missed some of the commotion.)\n")
    expect heard.contains("=== THE MORNING LOG, NIGHT 1 ===\n")
  })
}

fn beats_to_dawn(name: Str) -> Int {
  rest = send(name, "look\n").cut_text("Dawn is in ").1 else panic("it isn't night")
  rest.cut(' ').0.to_int() else panic("not a number")
}

test "the night keeps time, whatever other players do to their connections" with scenarios {
  with_server(() => {
    for name in ["ann", "deaf", "flood", "half"] { join(name) }
    _ = send("nameless", "")
    _ = send("half", "say I'll finish this lat")
    _ = send("flood", "say {"a".repeat(390)}\n".repeat(100))
    _ = send("deaf", "help\n".repeat(100))
    start = Clock.monotonic()
    before = beats_to_dawn("ann")
    for _ in 0..40 {
      wait(1s)
      _ = receive("ann")
    }

    passed = before - beats_to_dawn("ann")
    expect (passed - (Clock.monotonic() - start).seconds()).abs() <= 1
  })
}

test "a client that sends nothing for 30 minutes is dropped, however much news it gets"
    with scenarios {
  with_players(["ann"], () => {
    for _ in 0..29 {
      wait(1m)
      expect not receive("ann").contains("hibernating")
    }

    wait(2m)
    expect receive("ann").ends_with("You've been still for so long that you're hibernating.\n")
  })
}
