// What really happened in a night, in terms for the camp's claims. None of this runs.
import ./camper { Camper, Mood, Person, Reaction, Verdict }
import ./ground { Spot }
import ./morning { Entry }
import ./score { Tally }
import ./sound { Noise, Sound }

// A noise as it was really made, and what each camper was doing just then.
pub spec data Fact { noise: Noise, maker: Text, moods: List<Mood> }

// How many of these noises came to the camper's tent as this sound, while the camper was in it.
pub spec fn times_arrived(facts: [Fact], person: Person, tent: Spot, heard: Sound) -> Int {
  facts.count(
    fact => fact.moods.get(Int(person)) is not some(:fled(_))
      and sound.is_heard_as(fact.noise, tent, heard)
  )
}

pub spec fn times_logged(entries: [Frozen<Entry>], person: Person, heard: Sound) -> Int {
  entries.sum(entry => if entry.person == person {
    entry.verdict.animal.sounds.count(other => other == heard)
  } else {
    0
  })
}

pub spec fn verdicts_of(entries: [Frozen<Entry>], person: Person) -> [Verdict] {
  entries.filter(entry => entry.person == person).map(entry => entry.verdict)
}

// True if the entry names those who really made its sounds, and nobody else.
pub spec fn names_its_makers(entry: Entry, facts: [Fact]) -> Bool {
  sounds = entry.verdict.animal.sounds
  (every heard in sounds {
    heard.id < facts.size and entry.makers.has(facts[heard.id].maker)
  })
    and every name in entry.makers {
      any heard in sounds { facts[heard.id].maker == name }
    }
}

// A night as it ended.
pub spec data PastNight { number: Int, campers: List<Camper>, entries: List<Frozen<Entry>> }

pub spec fn snacks_eaten(campers: [Camper], name: Str) -> Int {
  campers.sum(owner => owner.eaten_by.count(eater => eater == name))
}

// How many animals with this name among their makers got this reaction.
pub spec fn parts_played(entries: [Frozen<Entry>], name: Str, reaction: Reaction) -> Int {
  entries.count(entry => entry.verdict.reaction == reaction and entry.makers.has(name))
}

// True if the tally is for just what this name did on the earlier nights, and has done tonight.
pub spec fn is_earned(
  tally: Tally,
  name: Str,
  earlier: [PastNight],
  campers: [Camper],
  entries: [Frozen<Entry>],
) -> Bool {
  tally.snacks
      == earlier.sum(night => snacks_eaten(night.campers, name)) + snacks_eaten(campers, name)
    and tally.hidings
      == earlier.sum(night => parts_played(night.entries, name, :hide))
        + parts_played(entries, name, :hide)
    and tally.flights
      == earlier.sum(night => parts_played(night.entries, name, :flee))
        + parts_played(entries, name, :flee)
}

pub spec fn is_rustle(fact: Fact, maker: Str, beat: Int) -> Bool {
  fact.maker == maker and fact.noise.beat == beat and fact.noise.source.kind is :rustle
}

// True if a hedgehog at this spot is still where it rustled on that beat, or has been sent home.
pub spec fn has_stayed(facts: [Fact], name: Str, spot: Spot, beat: Int) -> Bool {
  spot == ground.burrow or every fact in facts {
    if is_rustle(fact, name, beat) { fact.noise.spot == spot }
  }
}

pub spec fn has_been_quiet(facts: [Fact], name: Str, beat: Int) -> Bool {
  every fact in facts { fact.maker != name or fact.noise.beat != beat }
}

// True if nobody has rustled in one place and then in another a beat later, unless at the burrow.
pub spec fn nobody_strides_alone(facts: [Fact]) -> Bool {
  every first in facts {
    every next in facts {
      if first.noise.source.kind is :rustle and is_rustle(next, first.maker, first.noise.beat + 1) {
        next.noise.spot == first.noise.spot
          or (next.noise.spot == ground.burrow and next.noise.source is :grass_rustle)
      }
    }
  }
}

// A sound that arrived came from the noise that has its id.
pub proof fn has_a_source(facts: [Fact], person: Person, tent: Spot, heard: Sound) {
  require every id, fact in facts { fact.noise.id == id }
  require times_arrived(facts, person, tent, heard) > 0
  claim heard.id < facts.size and sound.is_heard_as(facts[heard.id].noise, tent, heard)
}

// If a tent hears one hedgehog rustle on two beats running, it's from one direction.
pub proof fn is_no_stride(facts: [Fact], tent: Spot, first: Sound, next: Sound) {
  require nobody_strides_alone(facts), ground.distance(ground.burrow, tent) >= 7
  require first.id < facts.size and sound.is_heard_as(facts[first.id].noise, tent, first)
  require next.id < facts.size and sound.is_heard_as(facts[next.id].noise, tent, next)
  require facts[first.id].maker == facts[next.id].maker
  claim if first.kind is :rustle and next.kind is :rustle and next.beat == first.beat + 1 {
    first.bearing == next.bearing
  }
}
