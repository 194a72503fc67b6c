import ./model_chat

// What a reader sees as one character, whatever is beside it.
table Glyph | typed: Text {
  letter    | "a"
  accented  | "e\u{301}"
  thai      | "นี้"
  hangul    | "\u{1112}\u{1161}\u{11ab}"
  conjunct  | "क्षि"
  flag      | "🇫🇷"
  keycap    | "1\u{fe0f}\u{20e3}"
  family    | "👩🏽\u{200d}👩🏽\u{200d}👧🏽"
  widest    | "é{"\u{301}".repeat(29)}"
  too_wide  | "e{"\u{301}".repeat(30)}"
  parade    | "🦔{"\u{200d}🦔".repeat(20)}"
}

type RunLength = Int where 1 <= it <= 12

test "no break falls inside a character that would fit in a piece" (runs: [(Glyph, RunLength); 6]) {
  glyphs = runs.flat_map(((glyph, length)) => List.filled(length, glyph))
  message = glyphs.map(glyph => copy glyph.typed).join("")
  found = pieces(message)
  expect found.join("") == message
  expect found.map(piece => copy piece) == model_chat.pieces(message)

  breaks = List.filled_by(found.size, count => found[..count].sum(piece => piece.size))
  var start = 0
  for glyph in glyphs {
    end = start + glyph.typed.size
    expect glyph.typed.size > 60 or not breaks.any(at => start < at < end)
    start = end
  }
}

test "a character over 60 bytes begins a piece, and fills all of its pieces but the last" {
  (hog, joiner) = ("🦔", "\u{200d}")
  eight = "{joiner}{hog}".repeat(8)
  expect pieces("ab{Glyph.parade.typed}cd").map(piece => copy piece)
    == ["ab", "{hog}{eight}", "{eight}{joiner}", "{hog}{"{joiner}{hog}".repeat(3)}cd"]
}

test "a space is a place to break even with an accent on it, which then sits on the name's space" {
  expect lines("ann", "{"a".repeat(59)} \u{301}b") == ["<ann> {"a".repeat(59)}", "<ann> \u{301}b"]
}
