// Ways for tests to set up a camp and play it.
import ./camp { Camp }
import ./camper { Person, Reaction }
import ./event { Event }
import ./ground { Spot }
import ./guess { Creature }
import ./morning { Report }
import ./plan

pub fn at(label: Str) -> Spot { ground.parse_spot(label) else panic("not a spot") }

pub fn camp_with(names: [Str]) -> Camp {
  var game = Camp.new()
  for name in names { game.join(name) }
  game
}

pub fn give(edit game: Camp, name: Str, actions: Str) {
  expect game.obey(name, :add_to_plan(plan.parse(actions))).is_empty()
}

pub fn run(edit game: Camp, beats: Int) -> List<Event> {
  var events = List<Event>()
  for _ in 0..beats { events.append(game.tick()) }
  events
}

// Gives one hedgehog a plan, and plays until it has no more to do.
pub fn play(edit game: Camp, name: Str, actions: Str) -> List<Event> {
  give(edit game, name, actions)
  var events = List<Event>()
  while not game.hedgehog(name).plan.is_empty() { events.append(game.tick()) }
  events
}

// What one camper took each animal for, and did about it.
pub fn guesses(events: [Event], person: Person) -> List<(Creature, Reaction)> {
  events.filter_map(event => {
    :guessed(who, verdict, _) = event else return none
    if who == person { (verdict.guess.creature(), verdict.reaction) } else { none }
  })
}

// Walks a hedgehog somewhere, and has it lie curled up until every camper has calmed down.
pub fn place(edit game: Camp, name: Str, actions: Str) {
  _ = play(edit game, name, actions)
  _ = game.obey(name, :curl)
  _ = run(edit game, 3)
  while game.campers.any(camper => camper.mood is not :listening) { _ = game.tick() }
}

// Sends everyone to sleep, and plays the beat on which morning comes.
pub fn sleep_until_morning(edit game: Camp) -> List<Event> {
  for name in game.hedgehogs.keys() { _ = game.obey(name, :sleep) }
  game.tick()
}

// Has everyone sleep until this night falls, unless it already has.
pub fn sleep_until_night(edit game: Camp, night: Int) {
  while game.night < night { _ = sleep_until_morning(edit game) }
}

// Ends the night, and returns its log.
pub fn morning_log(edit game: Camp) -> Report {
  _ = sleep_until_morning(edit game)
  (game.last_report else panic("morning has come")).value
}

// Three spots in the leaves near this camper's pitch, in order round the tent.
pub fn stage_near(game: Camp, person: Person) -> List<Text> {
  stages: List<List<Text>> = [
    ["h3", "h4", "h5"],
    ["v7", "w7", "x7"],
    ["i12", "i13", "i14"],
    ["s12", "s13", "s14"],
  ]
  stages[ground.pitches.find(game.campers[Int(person)].pitch) else panic("no pitch")]
}
