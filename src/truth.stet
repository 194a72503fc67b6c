// What really happened in a night, in terms for the camp's claims. None of this runs.
import ./camper { Camper, Mood, Person, Reaction, Verdict }
import ./ground { Spot }
import ./morning { Entry }
import ./score { Tally }
import ./sound { Noise, Sound }

// A noise as it was really made, and what each camper was doing just then.
pub spec data Fact { noise: Noise, maker: Text, moods: List<Mood> }

// How many of these noises came to the camper's tent as this sound, while the camper was in it.
pub spec fn times_arrived(facts: [Fact], person: Person, tent: Spot, heard: Sound) -> Int {
  facts.count(
    fact => fact.moods.get(Int(person)) is not some(:fled(_))
      and sound.is_heard_as(fact.noise, tent, heard)
  )
}

pub spec fn times_logged(entries: [Frozen<Entry>], person: Person, heard: Sound) -> Int {
  entries.sum(entry => if entry.person == person {
    entry.verdict.animal.sounds.count(other => other == heard)
  } else {
    0
  })
}

pub spec fn verdicts_of(entries: [Frozen<Entry>], person: Person) -> [Verdict] {
  entries.filter(entry => entry.person == person).map(entry => entry.verdict)
}

// True if the entry names those who really made its sounds, and nobody else.
pub spec fn names_its_makers(entry: Entry, facts: [Fact]) -> Bool {
  sounds = entry.verdict.animal.sounds
  (every heard in sounds {
    heard.id < facts.size and entry.makers.has(facts[heard.id].maker)
  })
    and every name in entry.makers {
      any heard in sounds { facts[heard.id].maker == name }
    }
}

// A night as it ended.
pub spec data PastNight { number: Int, campers: List<Camper>, entries: List<Frozen<Entry>> }

pub spec fn snacks_eaten(campers: [Camper], name: Str) -> Int {
  campers.sum(owner => owner.eaten_by.count(eater => eater == name))
}

// How many animals with this name among their makers got this reaction.
pub spec fn parts_played(entries: [Frozen<Entry>], name: Str, reaction: Reaction) -> Int {
  entries.count(entry => entry.verdict.reaction == reaction and entry.makers.has(name))
}

// True if the tally is for just what this name did on the earlier nights, and has done tonight.
pub spec fn is_earned(
  tally: Tally,
  name: Str,
  earlier: [PastNight],
  campers: [Camper],
  entries: [Frozen<Entry>],
) -> Bool {
  tally.snacks
      == earlier.sum(night => snacks_eaten(night.campers, name)) + snacks_eaten(campers, name)
    and tally.hidings
      == earlier.sum(night => parts_played(night.entries, name, :hide))
        + parts_played(entries, name, :hide)
    and tally.flights
      == earlier.sum(night => parts_played(night.entries, name, :flee))
        + parts_played(entries, name, :flee)
}

// True if each hedgehog has made one noise a beat at most, and each of those that came a beat after
// another, on a different square, ran on from it.
pub spec fn nobody_passes_for_two(facts: [Fact]) -> Bool {
  every first in facts {
    every next in facts {
      if first.maker == next.maker { is_in_keeping(first.noise, next.noise) }
    }
  }
}

spec fn is_in_keeping(first: Noise, next: Noise) -> Bool {
  (first.beat != next.beat or first.id == next.id)
    and if next.beat == first.beat + 1 {
      next.spot == first.spot
        or (next.lead_in is some(earlier)
          and (earlier.source, earlier.spot) == (first.source, first.spot))
    }
}
