// The proof that no hedgehog is ever a bear by itself. None of this runs.
//
// Each sound in the log came from a real noise. History shows that one hedgehog's noises never pass
// for those of two, so an animal with one maker sounds like one hedgehog, and is capped at size 7.
part of camp

// It takes more than one hedgehog to sound like a bear.
pub proof fn a_bear_takes_two(game: Camp, index: Int) {
  require 0 <= index < game.entries.size

  spec entry = game.entries[index]
  claim if entry.verdict.guess.size() >= 8 {
    any one in entry.makers {
      any other in entry.makers { one != other }
    }
  }

  tent = game.campers[Int(entry.person)].pitch.tent
  sounds = entry.verdict.animal.sounds
  is_made_of_real_noises(game, index)
  if every one in entry.makers {
    every other in entry.makers { one == other }
  } {
    prove every first in sounds {
      every next in sounds { guess.could_follow(first, next) }
    } by {
      one_maker_sounds_like_one(game.history.facts, tent, first, next)
    }
  }
}

// Any two sounds of one hedgehog seem to be one hedgehog's, at any tent.
proof fn one_maker_sounds_like_one(facts: [Fact], tent: Spot, first: Sound, next: Sound) {
  require truth.nobody_passes_for_two(facts)
  require first.id < facts.size and sound.is_heard_as(facts[first.id].noise, tent, first)
  require next.id < facts.size and sound.is_heard_as(facts[next.id].noise, tent, next)
  require facts[first.id].maker == facts[next.id].maker
  claim guess.could_follow(first, next)
}

// Each sound in the log is a real noise, as it reached that tent. cap_proof.stet uses this too.
proof fn is_made_of_real_noises(game: Camp, index: Int) {
  require 0 <= index < game.entries.size

  spec entry = game.entries[index]
  spec tent = game.campers[Int(entry.person)].pitch.tent
  spec sounds = entry.verdict.animal.sounds
  claim every heard in sounds {
    heard.id < game.history.facts.size
      and sound.is_heard_as(game.history.facts[heard.id].noise, tent, heard)
  } by {
    prove truth.times_logged(game.entries, entry.person, heard) > 0
    has_a_source(game.history.facts, entry.person, tent, heard)
  }
}

// A sound that arrived came from the noise that has its id.
proof fn has_a_source(facts: [Fact], person: Person, tent: Spot, heard: Sound) {
  require every id, fact in facts { fact.noise.id == id }
  require truth.times_arrived(facts, person, tent, heard) > 0
  claim heard.id < facts.size and sound.is_heard_as(facts[heard.id].noise, tent, heard)
}
