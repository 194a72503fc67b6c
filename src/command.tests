test "a name is folded to lower case, and is only letters" {
  expect parse_name(" Ann ") == "ann"
  expect parse_name("a".repeat(16)).size == 16
  expect parse_name(each("", "ann b", "ann:", "änn", "abcdefghijklmnopq")) fails Mistake { .. }
}

test parse {
  "stop"                     => :order(:stop)
  "curl"                     => :order(:curl)
  "CURL UP"                  => :order(:curl)
  "cue"                      => :order(:cue)
  "sleep"                    => :order(:sleep)
  "ready wait, rustle"       => :order(:ready([:wait, :rustle]))
  "snuffle, wear, drop, eat" => :order(:add_to_plan([:snuffle, :wear, :drop, :eat]))
}

test "a command means the same in capitals" {
  line = each(
    "look",
    "l",
    "map",
    "who",
    "score",
    "log",
    "log gus",
    "help",
    "quit",
    "stop",
    "cue",
    "sleep",
    "curl",
    "curl up",
    "ready wait 2, rustle",
    "n, southwest 2, go east",
    "snuffle, wear, drop, eat",
    "go h4, go dot, go bucket, go leaves, go bush, go burrow",
  )
  expect parse(line.upper_ascii()) == parse(line)
}

test "a message keeps its case and its commas" {
  expect parse("SAY  Ready, Bo? ") == :say("Ready, Bo?")
}

test "text that could forge a line is refused" {
  expect parse(
    each("say a\rb", "say \u{1b}[2J", "say \u{202e}olleh", "say a\u{85}b", "say a\u{2028}b")
  ) fails Mistake { .. }
  expect parse(concat(["say ", [u8(0xff)]])) fails Mistake { .. }
}

test "any line is a command or gets advice" (line: List<u8>) {
  _ = parse(line) catch mistake {
    expect not mistake.advice.is_empty()
    return
  }
}
