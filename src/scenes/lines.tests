// Which lines the server takes, and how fast.
import server/scenarios { wait }
import ../main { with_server }
import ./players { receive, send, with_players }

test "a bad line gets advice, and the game goes on" with scenarios {
  with_players(["ann"], () => {
    expect send("ann", "say a\r<bo> b\n") == "Plain text only, please.\n"
    expect send("ann", "say {"a".repeat(5000)}\n").starts_with("That's too long")
    expect send("ann", "\nsay still here\n") == "<ann> still here\n"
  })
}

test "a line may have 400 bytes, and no more" with scenarios {
  with_players(["ann"], () => {
    expect send("ann", "say {"a".repeat(396)}\n")
      == "<ann> {"a".repeat(60)}\n".repeat(6) + "<ann> {"a".repeat(36)}\n"
    expect send("ann", "say {"a".repeat(397)}\n").starts_with("That's too long")
  })
}

test "a flood of lines is slowed down, and none is lost" with scenarios {
  with_players(["ann"], () => {
    at_once = send("ann", "say hi\n".repeat(40)).count("<ann> hi\n")
    expect 19 <= at_once <= 21
    wait(2s)
    soon = receive("ann").count("<ann> hi\n")
    expect 10 <= soon <= 12
    wait(3s)
    expect at_once + soon + receive("ann").count("<ann> hi\n") == 40
  })
}

test "lines that are too long wait their turn too" with scenarios {
  with_players(["ann"], () => {
    expect 19 <= send("ann", "{"a".repeat(401)}\n".repeat(40)).count("That's too long") <= 21
  })
}

type Line = blank | nonsense | unprintable | too_long | chat | screen | order

fn Line.typed(self) -> Text {
  match self {
    :blank => "\n"
    :nonsense => "fly 2\n"
    :unprintable => "a\tb\n"
    :too_long => "{"a".repeat(401)}\n"
    :chat => "say hi\n"
    :screen => "who\n"
    :order => "stop\n"
  }
}

test "every line after the first 20 takes a fifth of a second, whatever is in it" (
  lines: [Line; 4],
  is_name_refused: Bool,
) with scenarios {
  with_server(() => {
    refused = if is_name_refused { 10 } else { 0 }
    flood = lines.map(line => line.typed()).join("").repeat(10)
    start = Clock.monotonic()
    typed = "{"no good\n".repeat(refused)}ann\n{flood}say done\n"
    reply = scenarios.write_bytes_until("ann", typed, 10s, so_far => so_far.contains("<ann> done"))
    expect reply.bytes().ends_with("<ann> done\n")
    due = 200ms * (refused + 42 - 20)
    expect due <= Clock.monotonic() - start <= due + 1s
  })
}

test "half a command gets advice, and so does a plan that's too long to remember" with scenarios {
  with_players(["ann", "bo"], () => {
    expect send("ann", "say\n") == "Say what? Try: say meet me by the bucket\n"
    expect send("ann", "ready\n") == "Ready for what? Try: ready wait, rustle\n"
    expect send("ann", "wait 60\nwait 60\n")
      == "You can't remember more than 60 actions. Try: stop\n"
  })
}

test "a question mark asks for help" with scenarios {
  with_players(["ann", "bo"], () => {
    help = send("ann", "help\n")
    expect help.contains("How to be a bear") and send("ann", "?\n") == help
  })
}
