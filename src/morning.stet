// The morning log, which shows what each camper heard and how much food disappeared.
import ./camper { Person, Reaction, Verdict, stock }
import ./guess { Creature }
import ./words

const highlight_count = 3

// One imagined animal, and who it really was.
pub data Entry { person: Person, verdict: Verdict, makers: List<Text> }

pub data Report {
  night: Size,
  entries: List<Frozen<Entry>>,
  eaten_by: List<List<Text>>,  // a name for each snack, in the order of Person.all
}

// Counts all that each camper heard, and spells out the largest few.
pub fn Report.summary(self) -> Text {
  var text = "=== THE MORNING LOG, NIGHT {@night} ===\n"
  for person in Person.all {
    heard = @heard_by(person)
    highlights = heard
      .sorted_by(entry => -entry.verdict.guess.size())
      .first_items(highlight_count)
      .sorted_by(entry => entry.verdict.animal.first().beat)
    text.add(@section(person, heard, highlights))
  }

  eaters = @eaten_by.flat_map(names => names)
  text.add(
    "In all, {eaters.size} of {stock * Person.all.size} snacks disappeared{shares(eaters)}.\n"
  )
  text + "For everything that one camper heard, try: log gus"
}

pub fn Report.in_full(self, person: Person) -> Text {
  heard = @heard_by(person)
  @section(person, heard, heard)
}

// One camper's part of the log, which counts all of `heard` and spells out `shown`.
fn Report.section(self, person: Person, heard: [Frozen<Entry>], shown: [Frozen<Entry>]) -> Text {
  "{@losses(person)}  Heard {census(heard)}.\n{shown.map(entry => line(entry.value)).join("")}"
}

fn Report.heard_by(self, person: Person) -> List<Frozen<Entry>> {
  // It has each of this camper's animals once, whatever came of it, from the earliest on.
  claim is_permutation(result, @entries.filter(entry => entry.person == person))
  claim every index in 1..result.size {
    result[index - 1].verdict.animal.first().beat <= result[index].verdict.animal.first().beat
  }

  @entries
    .filter(entry => entry.person == person)
    .sorted_by(entry => entry.verdict.animal.first().beat)
}

fn Report.losses(self, person: Person) -> Text {
  claim @eaten_by.get(Int(person)) is some(lost)
    and result.starts_with("{person.title} is missing {lost.size} of 20 ")

  eaters = @eaten_by[Int(person)]
  "{person.title} is missing {eaters.size} of {stock} {person.snacks}{shares(eaters)}.\n"
}

// Who ate how many, with the greediest first.
fn shares(eaters: [Text]) -> Text {
  if eaters.is_empty() { return "" }
  var counts = Map<Text, Int>()
  for name in eaters { counts.increment(name) }
  ranked = counts.entry_list().sorted_by(share => -share.value)
  " ({ranked.map(share => "{share.key} {share.value}").join(", ")})"
}

fn census(heard: [Frozen<Entry>]) -> Text {
  words.list(
    Creature.all.reversed()
      .filter_map(
        creature => match heard.count(entry => entry.verdict.guess.creature() == creature) {
          0 => none
          1 => some("{creature.title}")
          count => some("{count} {creature.plural}")
        }
      )
  )
}

fn line(entry: Entry) -> Text {
  Verdict { animal, guess, reaction, is_old_trick } = entry.verdict
  heard = words.description(animal, guess)
  again = if is_old_trick { " again" } else { "" }
  thought = "Took it for {guess.creature().title}{again}{deed(reaction)}"
  "  {words.time(animal.first().beat)} {heard}.\n        {thought}. It was {words.names(entry.makers)}.\n"
}

table deed(reaction: Reaction) -> Str {
  :shrug    => ", and rolled over"
  :search   => ", and brought a flashlight"
  :hide     => ", and hid"
  :flee     => ", and fled"
  :carry_on => ""
}
