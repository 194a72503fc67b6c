// A plain way to cut up a message, written from NOTES.md. It tries every place for each break.

pub fn pieces(message: Str) -> List<Text> {
  if message.is_empty() { return [] }
  var ends = List<Int>(), size = 0
  for char in message.chars {
    size += char.utf8_size()
    if size <= 60 { ends.push(size) }
  }

  end = ends.filter(at => at == message.size or message[at] == ' ').max()
    else ends.max()
    else panic("a character fits")
  var piece = copy message[..end], rest = copy message[end..]
  while piece.ends_with(" ") { _ = piece.pop() }
  while rest.starts_with(" ") { rest = copy rest[1..] }
  var all: List<Text> = [piece]
  all.append(pieces(rest))
  all
}
