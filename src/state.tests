import ./plan

with Shared = new()

fn join(name: Str) {
  expect shared_state.change(Shared, (world, tx) => world.join(edit tx, name))
}

fn give(name: Str, order: Order) {
  shared_state.change(Shared, (world, tx) => world.obey(edit tx, name, order))
}

fn run(beats: Int) {
  for _ in 0..beats {
    shared_state.change(Shared, (world, tx) => world.tick(edit tx))
  }
}

fn read_news(name: Str) -> Text {
  shared_state.change(Shared, (world, _) => world.take_outbox(name))
}

test "a player who never reads misses news, is told so, and holds up nobody" {
  for name in ["ann", "deaf"] { join(name) }
  for _ in 0..5000 {
    give("ann", :ready([:wait]))
    expect read_news("ann").ends_with("* ann is ready, and waiting for a cue.\n")
  }

  run(7)
  expect shared_state.read(Shared, world => world.game.beat) == 7
  backlog = read_news("deaf")
  expect 127 << 10 < backlog.size < 129 << 10
  expect backlog.ends_with("cue.\n(You missed some of the commotion.)\n")
  give("ann", :cue)
  expect read_news("deaf") == "* ann gives the cue to ann.\n"
}

test "a shrug is told to all who made the noise, and to nobody else" {
  names = ["ann", "bo", "cy"]
  for name in names { join(name) }
  for name in ["ann", "bo"] {
    give(name, :add_to_plan(plan.parse("go g4, wait 20, snuffle")))
  }

  run(20)
  for name in names { _ = read_news(name) }
  run(12)
  expect names.map(name => read_news(name).count("Priya hears snuffling")) == [1, 1, 0]
}
