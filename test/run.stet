// Fills the built server with a noisy crowd for a whole night, on real sockets. The program's path
// is in PROGRAM, and a free port is in PORT.
import exec
import net
import settings
import tasks

const crowd_size = 200
const stages: List<Text> = ["h4", "w7", "i13", "s13"]  // dry leaves near each tent
const campers: List<Text> = ["priya", "gus", "marge", "dot"]

const acts: List<Text> = [
  "rustle 59",
  "snuffle 59",
  "scurry e, scurry w, ".repeat(19) + "rustle 21",
]

fn name_of(number: Int) -> Text {
  "longesthogname{Char(u8(97 + number / 26))}{Char(u8(97 + number % 26))}"
}

// Reads until `wanted` has arrived, and returns all that was read.
fn read_until(client: net.Conn, wanted: Str) -> Text {
  var bytes = List<u8>()
  loop {
    searched = max(bytes.size - wanted.size, 0)
    bytes.extend(client.next() else panic("closed before \"{wanted}\""))
    if bytes[searched..].contains(wanted) { return bytes.utf8_lossy() }
  }
}

// Everyone says the longest line there is, in the most pieces, and gives a long plan. The last few
// go for the snacks, three to a hamper, since the crowd's trick only works once.
fn play(client: net.Conn, number: Int) -> Text {
  plan = if number < crowd_size - 12 {
    "go {stages[number % 4]}, {acts[number / 4 % acts.size]}"
  } else {
    "go {campers[number % 4]}, eat"
  }

  message = "z zź{"\u{301}".repeat(29)}".repeat(7).first_bytes(396)
  client.add("stop\n{plan}\nlook\nwho\nscore\nsay {message}\n".bytes)
  night = read_until(client, "* Night 2 falls.")
  copy night.cut_text("* Night 2 falls.").0
}

fn main() {
  program = Env.get("PROGRAM") else panic("PROGRAM isn't set")
  port = settings.port("PORT") else panic("PORT isn't set")
  command = exec.any_program(program, ["--listen", "127.0.0.1:{port}", "--beat", "40ms"])
  :started(server) = exec.start(command, exec.Start { output: :pipe, error: :inherit })
    else panic("the server didn't start")
  if Exec.stream(server, :output)?.next() is none { panic("the server didn't start") }

  var clients = List<net.Conn>()
  for number in 0..crowd_size {
    client = net.connect("127.0.0.1", port)
    client.add("{name_of(number)}\n".bytes)
    _ = read_until(client, "Welcome")
    clients.push(client)
  }

  _ = read_until(net.connect("127.0.0.1", port), "The burrow is full")
  nights = tasks.map_index(crowd_size, number => play(clients[number], number))
  logs = nights.map(night => copy (night.cut_text("THE MORNING LOG").1 else panic("no log")))
  if not logs.all(log => log == logs[0]) { panic("players were given different logs") }
  if not logs[0].contains("Priya is missing 20 of 20") {
    panic("Priya kept some snacks: {logs[0]}")
  }

  standings = logs[0].cut_text("Scores, night 1 of 4:\n").1 else panic("no scores")
  if standings.lines().size != 10 { panic("the table doesn't have ten rows: {standings}") }

  if nights.any(night => night.count("> z") + night.count("> ź") != 19 * crowd_size) {
    panic("a piece was lost")
  }

  clients[0].add("log priya\nquit\n".bytes)
  if not read_until(clients[0], "Good night").contains("Took it for") { panic("the log is empty") }
  if exec.stop(server, :term, 10s) is not :exited(0) { panic("the server didn't stop cleanly") }
}
