// A plain way to cut up a message, written from NOTES.md. It tries every place for each break.
import unicode

pub fn pieces(message: Str) -> List<Text> {
  character_ends = ends_of(unicode.graphemes(message).map(character => character.size))
  code_point_ends = ends_of(message.chars.map(char => Size(char.utf8_size())))
  var all = List<Text>(), start = 0
  while start < message.size {
    in_reach = code_point_ends.filter(at => start < at <= start + 60)
    end = in_reach.filter(at => at == message.size or message[at] == ' ').max()
      else in_reach.filter(at => character_ends.has(at)).max()
      else in_reach.max()
      else panic("a code point fits")
    var piece = copy message[start..end]
    while piece.ends_with(" ") { _ = piece.pop() }
    all.push(piece)
    start = end
    while message.get(start) == ' ' { start += 1 }
  }

  all
}

fn ends_of(sizes: [Size]) -> List<Int> {
  var ends = List<Int>()
  for size in sizes { ends.push((ends.last() else 0) + size) }
  ends
}
