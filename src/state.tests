import ./plan

with Shared = new()

fn join(name: Str) {
  expect shared_state.change(Shared, (world, tx) => world.join(edit tx, name))
}

fn give(name: Str, order: Order) {
  shared_state.change(Shared, (world, tx) => world.obey(edit tx, name, order))
}

fn say(name: Str, message: Str) {
  shared_state.change(Shared, (world, tx) => world.say(edit tx, name, message))
}

fn run(beats: Int) {
  for _ in 0..beats {
    shared_state.change(Shared, (world, tx) => world.tick(edit tx))
  }
}

fn read_news(name: Str) -> Text {
  shared_state.change(Shared, (world, _) => world.take_outbox(name))
}

expect (room_for_chatter, room_for_news) == (152 << 10, 184 << 10)

test "a player who never reads misses news, is told so, and holds up nobody" {
  for name in ["ann", "deaf"] { join(name) }
  for _ in 0..5000 {
    give("ann", :ready([:wait]))
    expect read_news("ann").ends_with("* ann is ready, and waiting for a cue.\n")
  }

  run(7)
  expect shared_state.read(Shared, world => world.game.beat) == 7
  backlog = read_news("deaf")
  expect 151 << 10 < backlog.size < 153 << 10
  expect backlog.ends_with("cue.\n(You missed some of the commotion.)\n")
  give("ann", :cue)
  expect read_news("deaf") == "* ann gives the cue to ann.\n"
}

test "the answers to a player's own orders have more room than chatter, but not without end" {
  join("deaf")
  for _ in 0..5000 { give("deaf", :ready([:wait])) }
  backlog = read_news("deaf")
  expect 183 << 10 < backlog.size < 185 << 10
  expect backlog.ends_with("cue.\n(You missed some of the commotion.)\n")
}

test "everyone can say the longest message at once, and none is missed" {
  names = List.filled_by(200, number => "{number}".pad_start(16, 'a'))
  for name in names { join(name) }
  _ = read_news(names[0])

  // Short and long words by turns make many pieces, and characters of 60 bytes make the most.
  (repeated, pieces) = each(("a {"b".repeat(59)} ", 13), ("a bé{"\u{301}".repeat(29)}", 19))
  message = repeated.repeat(7).first_bytes(396)
  for name in names { say(name, message) }
  expect read_news(names[0]).lines().map(line => copy line[1..17])
    == names.flat_map(name => List<Text>.filled(pieces, name))
}

test "a player who is far behind misses whole messages, and never a part of one" {
  for name in ["ann", "deaf"] { join(name) }
  for _ in 0..500 { say("ann", "{"a".repeat(360)}b") }
  whole = "<ann> {"a".repeat(60)}\n".repeat(6) + "<ann> b\n"
  expect read_news("deaf").replace(whole, "") == "(You missed some of the commotion.)\n"
}

test "a shrug is told to all who made the noise, and to nobody else" {
  names = ["ann", "bo", "cy"]
  for name in names { join(name) }
  for name in ["ann", "bo"] {
    give(name, :add_to_plan(plan.parse("go g4, wait 20, snuffle")))
  }

  run(20)
  for name in names { _ = read_news(name) }
  run(12)
  expect names.map(name => read_news(name).count("Priya hears snuffling")) == [1, 1, 0]
}

// All that a connection can do to what the players share.
type Antic = reconnect | chat | order(Order)

fn play_antic(name: Str, antic: Antic) {
  match antic {
    :reconnect => {
      shared_state.change(Shared, (world, tx) => world.leave(edit tx, name))
      join(name)
    }
    :chat => say(name, "a".repeat(396))
    :order(order) => give(name, order)
  }
}

test "whatever another player does, one who is behind gets all of the night's own news" (
  antics: [Antic; 3],
) {
  for name in ["ann", "slow", "pest"] { join(name) }
  give("slow", :sleep)
  give("ann", :add_to_plan(plan.parse("go h4, snuffle, rustle")))
  for _ in 0..350 { play_antic("pest", :chat) }
  for _ in 0..1000 {
    for antic in antics { play_antic("pest", antic) }
  }

  give("pest", :sleep)
  run(20)
  give("ann", :sleep)
  run(1)
  backlog = read_news("slow")
  expect backlog.contains("Priya hides in the sleeping bag!")
  expect backlog.contains("=== THE MORNING LOG, NIGHT 1 ===")
}
