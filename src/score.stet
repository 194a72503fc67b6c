// What each name has earned in a stay, and the table that shows it.
import sorted
import ./camper { Reaction }
import ./stay

const table_size = 10

pub data Tally { snacks: Size = 0, hidings: Size = 0, flights: Size = 0 }

fn Tally.points(self) -> Int { @snacks + 3 * @hidings + 10 * @flights }

// A name is here once it has points, whether or not anyone still holds it.
pub type Scores { tallies: Map<Text, Tally> = Map() }

pub fn Scores.new() -> Scores { Scores {} }

pub fn Scores.of(self, name: Str) -> Tally { @tallies.get(name) else Tally {} }

pub fn Scores.add_snack(edit self, eater: Str) {
  claim every name: Text {
    before = (old self).of(name)
    after = @of(name)
    after.snacks == before.snacks + (if name == eater { 1 } else { 0 })
      and (after.hidings, after.flights) == (before.hidings, before.flights)
  }

  @tallies.get_or_insert(eater, Tally {}).snacks += 1
}

pub fn Scores.add_scare(edit self, reaction: Reaction, makers: [Text]) {
  require reaction.is_scare()
  claim every name: Text {
    is_paid((old self).of(name), @of(name), reaction, makers.count(maker => maker == name))
  }

  for done, maker in makers {
    invariant every name: Text {
      is_paid((old self).of(name), @of(name), reaction, makers[..done].count(paid => paid == name))
    }

    edit tally = @tallies.get_or_insert(maker, Tally {})
    if reaction is :flee { tally.flights += 1 } else { tally.hidings += 1 }
  }
}

// True if a tally has gained this many scares of this kind, and nothing else.
spec fn is_paid(before: Tally, after: Tally, reaction: Reaction, times: Int) -> Bool {
  after.snacks == before.snacks
    and after.hidings == before.hidings + (if reaction is :hide { times } else { 0 })
    and after.flights == before.flights + (if reaction is :flee { times } else { 0 })
}

data Row { name: Str, points: Int }

fn Scores.rows(self) -> List<Row> {
  @tallies.map((name, tally) => Row { name, points: tally.points() })
}

fn Row.is_above(self, other: Row) -> Bool {
  @points > other.points or (@points == other.points and @name < other.name)
}

// The first ten rows, and then the asker's own if that's further down. Players who keep changing
// their names can make the list long, so it's never sorted in full.
pub fn Scores.standings(self, night: Size, asker: Str? = none) -> Text {
  heading = "Scores, night {stay.night_within(night)} of {stay.length}:"
  if @tallies.is_empty() { return "{heading}\nNobody has scored." }
  rows = @rows()
  leaders = sorted.smallest(rows, table_size, (one, other) => one.is_above(other))
  var lines = leaders.map(row => @line(row.name, leaders))
  if asker is some(name) and @tallies.has(name) and not leaders.any(row => row.name == name) {
    lines.push(@line(name, rows))
  }

  "{heading}\n{lines.join("\n")}"
}

// `rivals` has to include everyone with more points.
fn Scores.line(self, name: Str, rivals: [Row]) -> Text {
  tally = @of(name)
  place = 1 + rivals.count(rival => rival.points > tally.points())
  "{place}. {name} {tally.points()} (snacks {tally.snacks}, hidings {tally.hidings}, flights {tally.flights})"
}

// All who are in first place, alphabetically.
pub fn Scores.winners(self) -> List<Text> {
  rows = @rows()
  most = rows.map(row => row.points).max() else return []
  rows.filter(row => row.points == most).map(row => copy row.name).sorted()
}
