// What a hedgehog can do, and how a player writes a series of those actions.
import ./camper { Person }
import ./ground { Heading, Spot }

pub const max_actions = 60

pub type Goal = spot(Spot) | hamper(Person) | bucket | leaves | bush | burrow

// An action takes one beat, except for `go` and `eat`, which last until they're done. Nobody types
// `lurk` or `keep_eating`: `eat` turns into them, so that the player isn't told the same thing at
// every beat.
pub type Action =
  | step(Heading)
  | scurry(Heading)
  | go(Goal)
  | wait
  | snuffle
  | rustle
  | wear
  | drop
  | eat
  | lurk
  | keep_eating

// A line that makes no sense, with what to tell the player.
pub data Mistake { advice: Text }

// Reads actions with commas between them, such as "go leaves, wait 2, n".
pub fn parse(text: Str) -> List<Action> {
  var actions = List<Action>()
  for phrase in text.lower_ascii().split(',') {
    (action, times) = parse_phrase(phrase)
      else fail Mistake { advice: "Hedgehogs don't know how to \"{phrase.trim()}\". Try: help" }

    if not (1 <= times <= max_actions - actions.size) {
      fail Mistake { advice: "A plan has 1 to {max_actions} actions." }
    }

    actions.grow_by(times, action)
  }

  actions
}

fn parse_phrase(phrase: Str) -> (Action, Int)? {
  match phrase.words().list() {
    ["go", place] => (
      if parse_heading(place) is some(heading) {
        :step(heading)
      } else {
        :go(try parse_goal(place))
      },
      1,
    )
    ["scurry", way] => (:scurry(try parse_heading(way)), 1)
    ["scurry", way, times] => (:scurry(try parse_heading(way)), try times.to_int())
    [verb] => (try parse_verb(verb), 1)
    [verb, times] => (try parse_verb(verb), try times.to_int())
    else => none
  }
}

fn parse_verb(word: Str) -> Action? {
  match word {
    "wait" => :wait
    "snuffle" => :snuffle
    "rustle" => :rustle
    "wear" => :wear
    "drop" => :drop
    "eat" => :eat
    else => :step(try parse_heading(word))
  }
}

fn parse_heading(word: Str) -> Heading? {
  Heading.all.first_where(heading => word == heading.short or word == heading.name)
}

fn parse_goal(word: Str) -> Goal? {
  if Person.from_name(word) is some(person) { return :hamper(person) }
  match word {
    "bucket" => :bucket
    "leaves" => :leaves
    "bush" => :bush
    "burrow" => :burrow
    else => :spot(try ground.parse_spot(word))
  }
}
