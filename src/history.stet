// Who really made each of tonight's noises. The campers never see this.
import ./camper { Mood }
import ./ground { Spot }
import ./mind { Animal }
import ./sound { LeadIn, Noise, Source }
import ./truth { Fact }

pub type History {
  pub readonly beat: Size = 0,
  pub readonly next_id: Size = 0,
  recent: Map<(Text, Size), Noise> = Map(),                    // by maker and beat, in order of id
  pub readonly facts: ProofOnly<List<Fact>> = proof_only([]),  // every noise since dusk
}
  // No two noises have the same id, and none is from the future.
  claim @facts.size == @next_id and every id, fact in @facts { fact.noise.id == id }
  claim every fact in @facts { fact.noise.beat <= @beat }
  // What's kept really happened, and includes all of this beat and the last.
  claim every key, noise in @recent {
    noise.id < @facts.size
      and @facts[noise.id].noise == noise
      and key == (@facts[noise.id].maker, noise.beat)
  }
  claim every fact in @facts {
    if fact.noise.beat >= @beat - 1 { @recent.get((fact.maker, fact.noise.beat)) == fact.noise }
  }
  // A hedgehog that moves between two noises is heard to, which is why a bear takes two.
  claim truth.nobody_passes_for_two(@facts)

pub fn History.new() -> History { History {} }

// True if this hedgehog has made no noise yet on this beat.
pub spec fn History.is_quiet(self, name: Str) -> Bool {
  every fact in @facts { fact.maker != name or fact.noise.beat != @beat }
}

// Forgets the noises that are too old to be part of any camper's animal.
pub fn History.begin_beat(edit self, beat: Size) {
  proved require beat > @beat

  @beat = beat
  @recent.retain((_, noise) => noise.beat > beat - mind.attention_span)
}

// Records a noise of this beat, and returns it. `moods` is what each camper is doing just now.
pub fn History.add(
  edit self,
  name: Str,
  source: Source,
  spot: Spot,
  moods: ProofOnly<List<Mood>>,
) -> Noise {
  // Nobody makes two noises on one beat.
  proved require @is_quiet(name)

  // Its lead-in is a noise that this hedgehog really made, a beat ago.
  claim if result.lead_in is some(lead_in) {
    any earlier in old @facts {
      (earlier.maker, earlier.noise.source, earlier.noise.beat, earlier.noise.spot)
        == (name, lead_in.source, @beat - 1, lead_in.spot)
    }
  }

  noise = Noise { id: @next_id, beat: @beat, source, spot, lead_in: @lead_in(name, spot) }
  @next_id += 1
  @recent.put((name, @beat), noise)
  @facts = proof_only(@facts + [Fact { noise, maker: name, moods }])
  noise
}

// The noise that a hedgehog made on the last beat, if it has moved since.
fn History.lead_in(self, name: Str, here: Spot) -> LeadIn? {
  last = try @recent.get((name, try Size.of(@beat - 1)))
  if last.spot == here { none } else { LeadIn { source: last.source, spot: last.spot } }
}

// Who made an animal's sounds, in the order in which they were merged.
pub fn History.makers_of(self, animal: Animal) -> List<Text> {
  // These are the hedgehogs who really made them, and no others, each named once.
  claim every heard in animal.sounds {
    heard.id < @facts.size and result.has(@facts[heard.id].maker)
  }

  claim every name in result {
    any heard in animal.sounds { @facts[heard.id].maker == name }
  }

  claim every name in result { result.count(other => other == name) == 1 }

  var names = Set<Text>()
  for heard in animal.sounds { names.add(@maker_of(heard.id)) }
  names.keys()
}

// The recent noises have the latest ids, with none missing, so an id gives a position.
fn History.maker_of(self, id: Size) -> Str {
  claim id < @facts.size and result == @facts[id].maker

  position = @recent.size - (@next_id - id)
  if not (0 <= position < @recent.size and @recent.value_at(position).id == id) {
    panic("a noise is kept for an attention span")
  }

  @recent.key_at(position).0
}
