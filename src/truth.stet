// What really happened in a night, in terms for the camp's claims. None of this runs.
import ./camper { Mood, Person }
import ./ground { Spot }
import ./morning { Entry }
import ./sound { Noise, Sound }

// A noise as it was really made, and what each camper was doing just then.
pub spec data Fact { noise: Noise, maker: Text, moods: List<Mood> }

// How many of these noises came to the camper's tent as this sound, while the camper was in it.
pub spec fn times_arrived(facts: [Fact], person: Person, tent: Spot, heard: Sound) -> Int {
  facts.count(
    fact => fact.moods.get(Int(person)) is not some(:fled(_))
      and sound.is_heard_as(fact.noise, tent, heard)
  )
}

pub spec fn times_logged(entries: [Frozen<Entry>], person: Person, heard: Sound) -> Int {
  entries.sum(entry => if entry.person == person {
    entry.verdict.animal.sounds.count(other => other == heard)
  } else {
    0
  })
}

// True if the entry names those who really made its sounds, and nobody else.
pub spec fn names_its_makers(entry: Entry, facts: [Fact]) -> Bool {
  sounds = entry.verdict.animal.sounds
  (every heard in sounds {
    heard.id < facts.size and entry.makers.has(facts[heard.id].maker)
  })
    and every name in entry.makers {
      any heard in sounds { facts[heard.id].maker == name }
    }
}
