// The proof that the cap of size 7 costs nothing on a night with no scurry. None of this runs.
//
// What sounds like one hedgehog only adds up to more than 7 with a stride, and so with a rustle
// that runs on from a rustle on another square. But a step takes a beat of its own. Without a
// scurry, the only way to move between two rustles is to be sent home, and the burrow is out of
// earshot.
part of camp

// Until somebody scurries, no animal is capped at size 7 for sounding like one hedgehog.
pub proof fn every_stride_counts_without_a_scurry(game: Camp, index: Int) {
  require 0 <= index < game.entries.size, not game.has_scurry

  spec entry = game.entries[index]
  spec opinion = entry.verdict.guess
  claim opinion.size() == opinion.voice + opinion.tread + 2 * opinion.strides

  is_made_of_real_noises(game, index)

  // The burrow is out of a rustle's range, so no rustle that was heard ran on from a rustle.
  prove ground.distance(ground.burrow, game.campers[Int(entry.person)].pitch.tent) >= 7
  is_not_capped(opinion, entry.verdict.animal.sounds)
}

// It takes a rustle that runs on from a rustle for an animal to be capped.
proof fn is_not_capped(opinion: guess.Guess, sounds: [Sound]) {
  require guess.is_measure_of(opinion, sounds)
  require every heard in sounds {
    heard.kind is not :rustle or heard.runs_on_from is not some(:rustle)
  }

  claim opinion.size() == opinion.voice + opinion.tread + 2 * opinion.strides
}

// What Camp keeps true until somebody scurries. No rustle has run on from a rustle, except at the
// burrow, and nobody is in a place where its next one would.
spec fn nobody_strides_alone(past: History, hedgehogs: Map<Text, Hedgehog>) -> Bool {
  (every fact in past.facts {
    if fact.noise.source.kind is :rustle
        and fact.noise.lead_in is some(earlier)
        and earlier.source.kind is :rustle {
      fact.noise.spot == ground.burrow and fact.noise.source is :grass_rustle
    }
  })
    and every name, hedgehog in hedgehogs {
      hedgehog.spot == ground.burrow or has_stayed(past, name, hedgehog.spot)
    }
}

// True if this is where the hedgehog made its latest noise of this beat or the last, if any.
spec fn has_stayed(past: History, name: Str, spot: Spot) -> Bool {
  latest = if past.is_quiet(name) { past.beat - 1 } else { past.beat }
  every fact in past.facts {
    if fact.maker == name and fact.noise.beat == latest { fact.noise.spot == spot }
  }
}

// True of any noise but a scurry's: a rustle is made without moving, and suits the ground there.
spec fn stays_to_rustle(here: Spot, source: Source, spot: Spot) -> Bool {
  if source.kind is :rustle { spot == here and source == sound.rustle_on(here.terrain()) }
}
