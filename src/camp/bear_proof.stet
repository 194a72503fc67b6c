// The proof that no hedgehog is ever a bear by itself. None of this runs.
part of camp

// It takes more than one hedgehog to sound like a bear.
pub proof fn a_bear_takes_two(game: Camp, index: Int) {
  require 0 <= index < game.entries.size

  spec entry = game.entries[index]
  claim if entry.verdict.guess.size() >= 8 {
    any one in entry.makers {
      any other in entry.makers { one != other }
    }
  }

  // Each sound came from a real noise, and one hedgehog's noises never pass for those of two.
  tent = game.campers[Int(entry.person)].pitch.tent
  sounds = entry.verdict.animal.sounds
  is_made_of_real_noises(game, index)
  if every one in entry.makers {
    every other in entry.makers { one == other }
  } {
    prove every first in sounds {
      every next in sounds { guess.could_follow(first, next) }
    } by {
      truth.one_maker_sounds_like_one(game.history.facts, tent, first, next)
    }
  }
}

proof fn is_made_of_real_noises(game: Camp, index: Int) {
  require 0 <= index < game.entries.size

  spec entry = game.entries[index]
  spec tent = game.campers[Int(entry.person)].pitch.tent
  spec sounds = entry.verdict.animal.sounds
  claim every heard in sounds {
    heard.id < game.history.facts.size
      and sound.is_heard_as(game.history.facts[heard.id].noise, tent, heard)
  } by {
    prove truth.times_logged(game.entries, entry.person, heard) > 0
    truth.has_a_source(game.history.facts, entry.person, tent, heard)
  }
}
