// Handles one connection: it asks for a name, and then reads commands and sends news.
import net
import rate_limit { Bucket, BucketLimit }
import shared_state
import tasks
import server/listener { Connection }
import ./command { Command, max_line_size }
import ./state { Shared }
import ./view

const typing_pace = BucketLimit { n: 5, per: 1s, burst: 20 }  // Faster lines wait their turn.

pub const options: listener.Options = listener.Options {
  max_connections: state.max_players,
  idle_timeout: 30m,
  shutdown_timeout: 4s,
  memory_per_connection: 256 << 10,
}

const greeting = """
  SURELY THAT WAS A BEAR
  It is dark, the campers have snacks, and you are a hedgehog.

  """

// However a connection ends, even in a panic, its Player is dropped, and that frees the name.
unique type Player { name: Text } cleanup leave(name)

fn leave(name: Str) {
  shared_state.change(Shared, (world, tx) => world.leave(edit tx, name))
}

pub fn handle_connection(edit connection: Connection) {
  // A connection only speaks or gives orders in a name that it was granted.
  claim before state.State.say(_, _, speaker, _) { state.State.join(name: speaker) returned true }
  claim before state.State.obey(_, _, actor, _) { state.State.join(name: actor) returned true }

  // It frees only that name, and then has no more use of it.
  claim every name: Text {
    not state.State.leave(name: name) called or state.State.join(name: name) returned true
  }

  claim if succeeds { leave.calls.size == 1 }
  claim before state.State.say(_, _, _, _) { not state.State.leave called }
  claim before state.State.obey(_, _, _, _) { not state.State.leave called }

  // It passes on no name or message that could forge a line.
  claim before state.State.join(_, _, name) { command.is_name(name) }
  claim before state.State.say(_, _, _, message) { command.is_one_line(message) }

  var pace = Bucket.full(typing_pace, Clock.monotonic())
  connection.send(greeting)
  player = sign_in(edit connection, edit pace)
  connection.send("Welcome, {player.name}. Type look for the map, or help.\n")
  connection.send(shared_state.read(Shared, world => view.hint(world.game.value)))
  loop {
    connection.send(shared_state.change(Shared, (world, _) => world.take_outbox(player.name)))
    connection.mark_idle()
    line = connection.read_line_or(
      max_line_size,
      state.doorbell(player.name),
      () => shared_state.read(Shared, world => world.has_output(player.name)),
    ) catch :too_long {
      connection.skip_line()
      wait_for_turn(edit connection, edit pace)
      connection.send("That's too long for a hedgehog to remember.\n")
      continue
    }

    typed = line else continue
    wait_for_turn(edit connection, edit pace)
    if typed.trim().is_empty() { continue }
    request = command.parse(typed) catch mistake {
      connection.send("{mistake.advice}\n")
      continue
    }

    run(edit connection, player.name, request)
    if request is :quit { return }
  }
}

fn sign_in(edit connection: Connection, edit pace: Bucket) -> Player {
  // Nobody is welcomed under a name that wasn't granted, and asking for one frees none.
  claim if succeeds {
    state.State.join(name: result.name) returned true and state.State.leave never called
  }

  loop {
    connection.send("What's your name?\n")
    connection.mark_idle()
    line = connection.read_line(max_line_size)
    wait_for_turn(edit connection, edit pace)
    name = command.parse_name(line) catch mistake {
      connection.send("{mistake.advice}\n")
      continue
    }

    if shared_state.change(Shared, (world, tx) => world.join(edit tx, name)) {
      return Player { name }
    }

    connection.send("Someone here already has that name.\n")
  }
}

fn wait_for_turn(edit connection: Connection, edit pace: Bucket) {
  while pace.try_take(typing_pace, Clock.monotonic()) is :wait(delay) {
    connection.flush()
    if tasks.sleep(delay) is not :woke { fail listener.EndReason.draining }
  }
}

fn run(edit connection: Connection, name: Str, request: Command) {
  match request {
    :order(order) => shared_state.change(Shared, (world, tx) => world.obey(edit tx, name, order))
    :say(message) => shared_state.change(Shared, (world, tx) => world.say(edit tx, name, message))
    :look => connection.send(shared_state.read(Shared, world => view.look(world.game.value, name)))
    :who => connection.send(shared_state.read(Shared, world => view.who(world.game.value)))
    :score =>
      connection.send(shared_state.read(Shared, world => view.score(world.game.value, name)))
    :log(person) =>
      connection.send(shared_state.read(Shared, world => view.log(world.game.value, person)))
    :help => connection.send(view.help)
    :quit => connection.send("Good night.\n")
  }
}

// The listener calls this whenever a connection ends, unless handle_connection returned normally.
pub fn send_goodbye(socket: net.Conn, reason: listener.EndReason) {
  match reason {
    :full => _ = Net.write(socket, "The burrow is full. Try again later.\n")
    :draining => _ = Net.write(socket, "The campground is closing. Good night.\n")
    :idle => _ = Net.write(socket, "You've been still for so long that you're hibernating.\n")
    :too_long => _ = Net.write(socket, "That's too long for a name. Goodbye.\n")
    :stopped(_) | :closed | :aborted => {}
  }
}
