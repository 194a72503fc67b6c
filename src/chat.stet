// Lays out a message so that a terminal of 80 columns never wraps it. The part that wrapped could
// pass for another player's line, or for the camp's news.
import unicode
import ./command

const max_piece_size = 60

// A message has the most pieces when it repeats a letter, a space, a letter and a character that
// fills a piece. That makes three pieces out of three bytes more than one of them holds.
const max_pieces = (3 * command.max_message_size).ceil_div(max_piece_size + 3)

// No message takes more bytes than this once it's laid out, with a name and an ending on each line.
pub const max_laid_out_size =
  command.max_message_size + max_pieces * (command.max_name_size + "<> \n".size)

pub fn lines(name: Str, message: Str) -> List<Text> {
  // Every line begins with its speaker's name, and leaves the 80th column free.
  claim every line in result { line.starts_with("<{name}> ") }
  claim if command.is_name(name) {
    every line in result { line.size <= 79 }
  }

  pieces(message).map(piece => "<{name}> {piece}")
}

fn pieces(message: Str) -> List<Str> {
  claim every piece in result { piece.size <= 60 }

  // Nothing but spaces is lost, and the rest stays in order.
  claim result.flat_map(piece => without_spaces(piece)) == without_spaces(message)

  var found = List<Str>(), rest = message
  while not rest.is_empty() {
    invariant found.flat_map(piece => without_spaces(piece)) + without_spaces(rest)
      == without_spaces(message)

    end = next_break(message, rest)
    found.push(rest[..end].trim_end_chars(" "))
    rest = rest[end..].trim_start_chars(" ")
  }

  found
}

spec fn without_spaces(text: [u8]) -> [u8] { text.filter(byte => byte != ' ') }

// Where the first piece of `rest`, which is the end of `message`, stops. That's the last space in
// reach, or else the end of the last whole character that fits, or else that of a code point.
fn next_break(message: Str, rest: Str) -> Size {
  if rest.size <= max_piece_size { return rest.size }
  if rest.bytes[..max_piece_size + 1].find_last(' ') is some(space) { return space }

  // `rest` may begin inside a character, so it takes the whole message to tell where they end.
  start = message.size - rest.size
  end = unicode.grapheme_start(message, start + max_piece_size)
  if end > start { end - start } else { rest.first_bytes(max_piece_size).size }
}
