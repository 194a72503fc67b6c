// Turns what a player types into a name or a command.
import ./camp { Order }
import ./camper { Person }
import ./plan { Mistake }

pub const max_line_size = 400  // in bytes
pub const max_message_size = max_line_size - "say ".size
pub const max_name_size = 16

pub type Command = order(Order) | say(Text) | look | who | score | log(Person?) | help | quit

// Everyone sees a name, so it's only letters, and can't pass for a message or for another name.
pub spec fn is_name(text: Str) -> Bool {
  1 <= text.size <= 16 and every byte in text.bytes { 'a' <= byte <= 'z' }
}

// With no ASCII control character, a message can't end its line and begin another.
pub spec fn is_one_line(text: Str) -> Bool {
  every byte in text.bytes { byte >= ' ' and byte != 127 }
}

pub fn parse_name(line: [u8]) -> Text {
  claim if succeeds { is_name(result) }

  name = printable(line).trim().lower_ascii()
  if not (1 <= name.size <= max_name_size and name.bytes.all(byte => byte is 'a'..='z')) {
    fail Mistake { advice: "A name is 1 to {max_name_size} letters, from a to z." }
  }

  name
}

pub fn parse(line: [u8]) -> Command {
  claim if succeeds and result is :say(message) { is_one_line(message) }

  text = printable(line)
  (verb, rest) = text.trim().cut(' ')
  argument = (rest else "").trim()
  match (verb.lower_ascii()[..], argument.lower_ascii()[..]) {
    ("say", "") => fail Mistake { advice: "Say what? Try: say meet me by the bucket" }
    ("say", _) => :say(argument)
    ("look" | "l" | "map", "") => :look
    ("who", "") => :who
    ("score", "") => :score
    ("log", "") => :log(none)
    ("log", camper) => :log(Person.from_name(camper)
      else fail Mistake { advice: "The campers are Priya, Gus, Marge and Dot." })
    ("help" | "?", "") => :help
    ("quit", "") => :quit
    ("stop", "") => :order(:stop)
    ("ready", "") => fail Mistake { advice: "Ready for what? Try: ready wait, rustle" }
    ("ready", _) => :order(:ready(plan.parse(argument)))
    ("cue", "") => :order(:cue)
    ("sleep", "") => :order(:sleep)
    ("curl", "" | "up") => :order(:curl)
    else => :order(:add_to_plan(plan.parse(text)))
  }
}

// A control character could rewrite another player's screen, and so forge a line.
fn printable(line: [u8]) -> Text {
  claim if succeeds { is_one_line(result) }

  if line.utf8() is some(text) and not text.char_list().any(char => char.is_unsafe_to_print()) {
    prove every at in 0..text.size { text[at] >= ' ' and text[at] != 127 } by {
      ascii_is_a_char(text, at)
    }

    return text
  }

  fail Mistake { advice: "Plain text only, please." }
}

proof fn ascii_is_a_char(text: [u8], at: Int) {
  require is_utf8(text), 0 <= at < text.size
  claim if text[at] < 128 { utf8_chars(text).has(text[at]) }

  if text[at] < 128 { utf8_chars_cut(text, at) }
}
