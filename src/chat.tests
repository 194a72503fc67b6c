import ./model_chat

// What a reader sees as one character, whatever is beside it.
table Glyph | typed: Text {
  letter    | "a"
  accented  | "e\u{301}"
  thai      | "นี้"
  hangul    | "\u{1112}\u{1161}\u{11ab}"
  conjunct  | "क्षि"
  flag      | "🇫🇷"
  keycap    | "1\u{fe0f}\u{20e3}"
  family    | "👩🏽\u{200d}👩🏽\u{200d}👧🏽"
  widest    | "é{"\u{301}".repeat(29)}"
  too_wide  | "e{"\u{301}".repeat(30)}"
  parade    | "🦔{"\u{200d}🦔".repeat(20)}"
}

type RunLength = Int where 1 <= it <= 12

test "no break falls inside a character that would fit in a piece" (runs: [(Glyph, RunLength); 6]) {
  glyphs = runs.flat_map(((glyph, length)) => List.filled(length, glyph))
  message = glyphs.map(glyph => copy glyph.typed).join("")
  found = pieces(message)
  expect found.join("") == message
  expect found.map(piece => copy piece) == model_chat.pieces(message)

  breaks = List.filled_by(found.size, count => found[..count].sum(piece => piece.size))
  var start = 0
  for glyph in glyphs {
    end = start + glyph.typed.size
    expect glyph.typed.size > 60 or not breaks.any(at => start < at < end)
    start = end
  }
}

test "a character over 60 bytes begins a piece, and fills all of its pieces but the last" {
  (hog, joiner) = ("🦔", "\u{200d}")
  eight = "{joiner}{hog}".repeat(8)
  expect pieces("ab{Glyph.parade.typed}cd").map(piece => copy piece)
    == ["ab", "{hog}{eight}", "{eight}{joiner}", "{hog}{"{joiner}{hog}".repeat(3)}cd"]
}

test "a space is a place to break even with an accent on it, which then sits on the name's space" {
  expect lines("ann", "{"a".repeat(59)} \u{301}b") == ["<ann> {"a".repeat(59)}", "<ann> \u{301}b"]
}

// Lengths that fill a piece, or just miss, leave the most room for short pieces between them.
table Chunk | typed: Text {
  letter    | "a"
  space     | " "
  two_words | "a b"
  nearly    | "e{"\u{301}".repeat(29)}"
  widest    | Glyph.widest.typed
  too_wide  | Glyph.too_wide.typed
  parade    | Glyph.parade.typed
}

test "no message has more pieces or bytes than an outbox allows for" (chunks: [Chunk; 4]) {
  repeated = "a{chunks.map(chunk => copy chunk.typed).join("")}".repeat(command.max_message_size)
  shown = lines("a".repeat(16), repeated.first_bytes(command.max_message_size))
  expect shown.size <= max_pieces and shown.sum(line => line.size + 1) <= max_laid_out_size
}

test "the worst message has just as many pieces as are allowed for" {
  worst = "a b{Glyph.widest.typed}".repeat(7).first_bytes(command.max_message_size)
  expect pieces(worst).size == max_pieces
}
