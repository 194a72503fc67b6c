// Who may have a name, and when it's free again.
import tasks
import server/scenarios { close, wait }
import ../main { with_server }
import ./players { receive, send, with_players }

test "a name is taken until its connection drops" with scenarios {
  with_players(["ann"], () => {
    expect send("other", "ANN\n").ends_with("already has that name.\nWhat's your name?\n")
    close("ann")
    wait(1s)
    expect send("other", "ann\n").starts_with("Welcome, ann.")
  })
}

test "a short name is taken too, until its player quits" with scenarios {
  with_players(["ann", "bo", "pest"], () => {
    expect send("other", "BO\n")
      .ends_with("Someone here already has that name.\nWhat's your name?\n")
    expect send("bo", "quit\n") == "Good night.\n"
    expect send("other", "BO\n").starts_with("Welcome, bo.")
  })
}

type Client = first | second | third
type Move = ask | ask_in_capitals | ask_for_another | sleep | quit | hang_up
type NameSize = Int where 1 <= it <= 16

test "however clients come and go, a name is granted just when it's free" (
  size: NameSize,
  moves: [(Client, Move); 16],
) with scenarios {
  with_server(() => {
    var taken = Map<Client, Text>()
    for (client, move) in moves {
      match move {
        :ask | :ask_in_capitals | :ask_for_another => if not taken.has(client) {
          name = (if move is :ask_for_another { "b" } else { "a" }).repeat(size)
          typed = if move is :ask_in_capitals { name.upper_ascii() } else { copy name }
          reply = send(client.name, "{typed}\n")
          is_free = not taken.values().has(name)
          expect reply.contains("Welcome, {name}.") == is_free
          expect reply.ends_with("already has that name.\nWhat's your name?\n") == not is_free
          if is_free { taken[client] = name }
        }
        :sleep => if taken.has(client) {
          _ = send(client.name, "sleep\n")
          wait(2s)
        }
        :quit | :hang_up => {
          _ = send(client.name, if move is :quit and taken.has(client) { "quit\n" } else { "" })
          close(client.name)
          wait(1s)
          taken.retain((other, _) => other != client)
        }
      }
    }
  })
}

test "of several who ask for a name at once, one gets it" with scenarios {
  with_server(() => {
    replies = simulate(only: [], () => tasks.map_index(3, i => send("client-{i}", "ann\n")))
    expect replies.count(reply => reply.contains("Welcome, ann.")) == 1
  })
}

test "a bad name is asked for again, one that's far too long ends the call, and no player is told"
    with scenarios {
  with_players(["ann", "bo"], () => {
    expect send("third", "cy 2\n")
      .ends_with("\nA name is 1 to 16 letters, from a to z.\nWhat's your name?\n")
    reply = scenarios.write_bytes("third", "{"a".repeat(401)}\n", 2s)
    expect reply.bytes().utf8_lossy() == "That's too long for a name. Goodbye.\n"
    expect reply.is_closed()
    expect receive("ann") == "" and receive("bo") == ""
  })
}
