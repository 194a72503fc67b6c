// Runs the built server on real sockets. Its path is in PROGRAM, and a free port is in PORT.
import exec
import net
import settings

const crowd_size = 200

fn name_of(number: Int) -> Text {
  "hog{Char(u8(97 + number / 26))}{Char(u8(97 + number % 26))}"
}

// Reads until `wanted` has arrived, and returns all that was read.
fn read_until(client: net.Conn, wanted: Str) -> Text {
  var text = ""
  while not text.contains(wanted) {
    text.add((client.next() else panic("closed before \"{wanted}\"")).utf8_lossy())
  }

  text
}

fn main() {
  program = Env.get("PROGRAM") else panic("PROGRAM isn't set")
  port = settings.port("PORT") else panic("PORT isn't set")
  command = exec.any_program(program, ["--listen", "127.0.0.1:{port}"])
  :started(server) = exec.start(command, exec.Start { output: :pipe, error: :inherit })
    else panic("the server didn't start")
  if Exec.stream(server, :output)?.next() is none { panic("the server didn't start") }

  var clients = List<net.Conn>()
  for number in 0..crowd_size {
    client = net.connect("127.0.0.1", port)
    client.add("{name_of(number)}\n".bytes)
    _ = read_until(client, "Welcome")
    clients.push(client)
  }

  _ = read_until(net.connect("127.0.0.1", port), "The burrow is full")
  clients[0].add("say all here\n".bytes)
  for client in clients { _ = read_until(client, "<hogaa> all here\n") }

  if exec.stop(server, :term, 10s) is not :exited(0) { panic("the server didn't stop cleanly") }
}
