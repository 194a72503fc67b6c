// What the players in a scene can do, and what they can check. A scene runs the real main on a
// simulated network and clock, and each player's connection has that player's name.
import server/scenarios { wait, write_bytes }
import ../main { with_server }

// Plays a scene on a fresh server, which these players have joined in this order. None of them has
// anything left to read.
pub fn with_players(names: [Str], scene: fn()) {
  with_server(() => {
    for name in names { join(name) }
    for name in names[..names.size - 1] { _ = receive(name) }
    scene()
  })
}

// Sends text on the named connection, and returns what arrives at once.
pub fn send(connection: Str, text: Str) -> Text {
  write_bytes(connection, text, 200ms).bytes().utf8_lossy()
}

pub fn receive(connection: Str) -> Text { send(connection, "") }

pub fn join(name: Str) { expect send(name, "{name}\n").contains("Welcome, {name}.") }

// Reads until the player has been told this, which has to be within a minute. Returns all of it.
pub fn receive_until(name: Str, news: Str) -> Text {
  var told = ""
  deadline = Clock.monotonic() + 1m
  while not told.contains(news) {
    expect Clock.monotonic() < deadline
    told.add(receive(name))
  }

  told
}

// Gives a plan, and returns all that its player is told while it's played out.
pub fn act(name: Str, plan: Str) -> Text {
  told = send(name, "{plan}\n")
  wait(70s)
  told + receive(name)
}

// Gives each player a walk, and waits until ten beats after all have arrived.
pub fn take_places(walks: [(Str, Str)]) {
  for (name, walk) in walks { _ = send(name, "{walk}\n") }
  for (name, _) in walks { _ = receive_until(name, "You're at ") }
  wait(10s)
}

// Gives each player a part, and has ann give the cue. Returns what she's told in the next ten
// beats.
pub fn play_parts(parts: [(Str, Str)]) -> Text {
  for (name, part) in parts { _ = send(name, "ready {part}\n") }
  _ = send("ann", "cue\n")
  wait(10s)
  receive("ann")
}

// Has ann and bo go to sleep, and returns what ann is told from now until the morning.
pub fn sleep_until_morning() -> Text {
  for name in ["ann", "bo"] { _ = receive(name) }
  told = send("ann", "sleep\n")
  _ = send("bo", "sleep\n")
  wait(2s)
  told + receive("ann")
}

pub fn expect_scores(night: Int, rows: [Str]) {
  expect send("ann", "score\n") == "Scores, night {night} of 4:\n{rows.join("\n")}\n"
}

// Checks what `look` says of her nerve, and of tonight's scares.
pub fn expect_of_priya(flees_at: Int, wise_to: Str?) {
  screen = send("ann", "look\n")
  priya = (screen.cut_text("\nPriya ").1 else panic("no Priya")).cut_text("\nGus ").0
  expect priya.lines()[0].ends_with("Hides at size 4, flees at {flees_at}.")
  if wise_to is some(scares) {
    expect priya.ends_with("\n      Wise to: {scares}.")
  } else {
    expect not screen.contains("Wise to")
  }
}

pub const both_paid_for_a_flight = [
  "1. ann 10 (snacks 0, hidings 0, flights 1)",
  "1. bo 10 (snacks 0, hidings 0, flights 1)",
]

pub const old_trick = "\"Not that again.\" Priya gropes for the flashlight! Curl up or get clear.\n"
