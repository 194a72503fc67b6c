// The proof that the cap of size 7 costs nothing on a night with no scurry. None of this runs.
part of camp

// Until somebody scurries, no animal is capped at size 7 for sounding like one hedgehog.
pub proof fn every_stride_counts_without_a_scurry(game: Camp, index: Int) {
  require 0 <= index < game.entries.size, not game.has_scurry

  spec entry = game.entries[index]
  spec opinion = entry.verdict.guess
  claim opinion.size() == opinion.voice + opinion.tread + 2 * opinion.strides

  sounds = entry.verdict.animal.sounds
  is_made_of_real_noises(game, index)

  // Only a rustle at the burrow can have run on from a rustle, and that's out of earshot.
  prove ground.distance(ground.burrow, game.campers[Int(entry.person)].pitch.tent) >= 7
  guess.is_not_capped(opinion, sounds)
}
