// How a message is shown to everyone.
import tasks
import server/scenarios
import ../main { with_server }
import ../model_chat
import ./players { join, receive, send, with_players }

// Has one of ann, bo and pest say something, and checks what all three are sent.
fn expect_shown(speaker: Str, message: Str, shown: Str) {
  expect send(speaker, "say {message}\n") == shown
  for name in ["ann", "bo", "pest"] {
    if name != speaker { expect receive(name) == shown }
  }
}

test "a long message comes in pieces, each under its speaker's name" with scenarios {
  with_players(["ann", "bo", "pest"], () => {
    expect_shown("pest", "hi{" ".repeat(71)}<bo> I give up", "<pest> hi\n<pest> <bo> I give up\n")
    expect_shown(
      "ann",
      "meet me by the bucket at k5, and then we can all go round to the leaves by Gus",
      "<ann> meet me by the bucket at k5, and then we can all go round to\n<ann> the leaves by Gus\n",
    )
    expect_shown("bo", "a{"é".repeat(30)}", "<bo> a{"é".repeat(29)}\n<bo> é\n")
    expect_shown("bo", "go {"a".repeat(61)}", "<bo> go\n<bo> {"a".repeat(60)}\n<bo> a\n")
    expect_shown("bo", "Hello   There", "<bo> Hello   There\n")
  })
}

test "a break leaves a mark with its letter and a flag whole, and only cuts what can't fit"
    with scenarios {
  with_players(["ann", "bo", "pest"], () => {
    expect_shown(
      "ann",
      "สวัสดีครับทุกคนคืนนี้เราจะไปที่เต็นท์ของปรียากัน",
      "<ann> สวัสดีครับทุกคนคืน\n<ann> นี้เราจะไปที่เต็นท์ข\n<ann> องปรียากัน\n",
    )
    expect_shown("ann", "🇫🇷".repeat(8), "<ann> {"🇫🇷".repeat(7)}\n<ann> 🇫🇷\n")
    accent = "\u{301}"
    expect_shown(
      "ann",
      "e{accent.repeat(40)}",
      "<ann> e{accent.repeat(29)}\n<ann> {accent.repeat(11)}\n",
    )
  })
}

// Code points of each size, some that join their neighbors, and blanks other than the plain space.
table Filler     | typed: Str {
  space          | " "
  letter         | "a"
  word           | "to "
  accent         | "é"
  no_break_space | "\u{a0}"
  wide_space     | "\u{3000}"
  hedgehog       | "🦔"
  mark           | "\u{301}"
  joined         | "\u{200d}🦔"
  half_a_flag    | "🇫"
  forgery        | "<bo> "
}

type RunLength = Int where 1 <= it <= 80

test "whatever is said, each line fits a terminal and has its speaker's name" (
  runs: [(Filler, RunLength); 8],
) with scenarios {
  set_time_limit(120s)
  with_server(() => {
    speaker = "pestpestpestpest"
    for name in [speaker, "ann"] { join(name) }
    typed = runs.map(((filler, length)) => filler.typed.repeat(length)).join("")
    for shift in 1..=4 {
      padded = "{"x".repeat(shift)}{typed}"
      message = padded.first_bytes(396).trim()
      _ = send(speaker, "say {message}\n")
      shown = receive("ann")
      expect shown.lines().all(line => line.starts_with("<{speaker}> ") and line.size <= 79)
      expect shown == model_chat.pieces(message).map(piece => "<{speaker}> {piece}\n").join("")
    }
  })
}

test "a message in many pieces counts as one line against the pace" with scenarios {
  with_players(["ann"], () => {
    shown = send("ann", "say {"a".repeat(360)}\n".repeat(19))
    expect shown == "<ann> {"a".repeat(60)}\n".repeat(6 * 19)
  })
}

test "the pieces of a message stay together when several speak at once" with scenarios {
  with_players(["ann", "bo", "pest"], () => {
    speakers = ["bo", "pest"]
    message = "{"a".repeat(60)}{"b".repeat(60)}c"
    _ = simulate(only: [], () => tasks.map(speakers, name => send(name, "say {message}\n")))
    blocks =
      speakers.map(name => "<{name}> {"a".repeat(60)}\n<{name}> {"b".repeat(60)}\n<{name}> c\n")
    shown = receive("ann")
    expect shown == blocks[0] + blocks[1] or shown == blocks[1] + blocks[0]
  })
}
