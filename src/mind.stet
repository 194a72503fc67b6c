// How one listener merges sounds into imagined animals.
import ./ground
import ./sound { Sound }

pub const max_angle = 45      // between any two sounds of one animal, in degrees
pub const max_gap = 2         // from one sound of an animal to its next, in beats
pub const attention_span = 8  // A listener decides on an animal after this many beats.

// The claims give the numbers of NOTES.md outright, so that they check the constants above.
spec fn agree(a: Sound, b: Sound) -> Bool {
  apart = (a.bearing - b.bearing).abs()
  (apart <= 45 or 360 - apart <= 45) and (a.beat - b.beat).abs() < 8
}

spec fn is_in_order(earlier: Sound, later: Sound) -> Bool {
  if earlier.beat == later.beat { earlier.bearing <= later.bearing }
}

// Sounds that a listener takes to come from one creature, in the order that they were heard.
pub type Animal { pub readonly sounds: List<Sound> }
  claim @sounds.size > 0
  // Noises merge only when their timing and direction agree.
  claim every a in @sounds {
    every b in @sounds { agree(a, b) }
  }
  claim every i in 1..@sounds.size { 0 <= @sounds[i].beat - @sounds[i - 1].beat <= 2 }
  // Those of one beat are in order of bearing, whoever made them first.
  claim every i in 1..@sounds.size { is_in_order(@sounds[i - 1], @sounds[i]) }

pub fn Animal.first(self) -> Sound { @sounds[0] }

pub fn Animal.last(self) -> Sound { @sounds[@sounds.size - 1] }

// The direction is compared with every sound, so that an animal can't creep right round the tent.
fn Animal.fits(self, sound: Sound) -> Bool {
  0 <= sound.beat - @last().beat <= max_gap
    and @sounds.all(
      earlier => ground.turn(earlier.bearing, sound.bearing).abs() <= max_angle
        and (sound.beat - earlier.beat).abs() < attention_span
    )
}

// True if no sound after this beat could join it.
fn Animal.is_complete(self, beat: Size) -> Bool {
  beat - @last().beat >= max_gap or beat - @first().beat >= attention_span - 1
}

// How many times this very sound has been merged into these animals.
spec fn times_merged(animals: [Animal], sound: Sound) -> Int {
  animals.sum(animal => animal.sounds.count(other => other == sound))
}

// The same for any sound with this id, so that a changed copy counts too.
spec fn times_merged_by_id(animals: [Animal], id: Int) -> Int {
  animals.sum(animal => animal.sounds.count(sound => sound.id == id))
}

// The animals that a listener is still imagining, and this beat's sounds, which have yet to join
// any. Sounds below `next_id` have had their turn.
pub type Mind {
  pub readonly animals: List<Animal> = [],
  pub readonly fresh: List<Sound> = [],
  pub readonly next_id: Int = 0,
}
  // Each sound belongs to at most one imagined animal.
  claim every id: Int {
    times_merged_by_id(@animals, id) + @fresh.count(sound => sound.id == id)
      <= if id < @next_id { 1 } else { 0 }
  }
  claim every sound in @fresh { is_before(@animals, sound.beat) }

// True if these animals have no sound from this beat, or from a later one.
pub spec fn is_before(animals: [Animal], beat: Int) -> Bool {
  every animal in animals { animal.last().beat < beat }
}

pub fn Mind.new() -> Mind { Mind {} }

// How many times the listener has this very sound in mind, whether it's merged or fresh.
pub spec fn Mind.times_in_mind(self, sound: Sound) -> Int {
  times_merged(@animals, sound) + @fresh.count(other => other == sound)
}

// True if the listener has no sound from after this beat to come back to.
pub spec fn Mind.is_up_to(self, beat: Int) -> Bool {
  (every animal in @animals { animal.last().beat <= beat })
    and every sound in @fresh { sound.beat <= beat }
}

// Keeps a sound until the end of its beat.
pub fn Mind.notice(edit self, sound: Sound) {
  // No sound is noticed twice. The plain `require` is for tests, which aren't proved.
  require sound.id >= @next_id
  proved require sound.id >= @next_id

  // No sound comes after others of its beat have been merged.
  proved require is_before(@animals, sound.beat)

  // It goes in as it came, and no other is added, changed or lost.
  claim @fresh == old @fresh + [sound] and @animals == old @animals
  claim @next_id == sound.id + 1

  @fresh.push(sound)
  @next_id = sound.id + 1
}

// Merges the beat's sounds, and hands over the animals that can grow no more.
pub fn Mind.end_beat(edit self, beat: Size) -> List<Animal> {
  // A sound that's handed over is gone from the mind, and can't come back.
  claim every id: Int {
    times_merged_by_id(result, id) + times_merged_by_id(@animals, id)
      == times_merged_by_id(old @animals, id) + (old @fresh).count(sound => sound.id == id)
  }

  claim every sound: Sound {
    times_merged(result, sound) + times_merged(@animals, sound) == (old self).times_in_mind(sound)
  }

  claim every animal in @animals { beat - animal.last().beat < max_gap }
  claim @fresh.is_empty() and @next_id == old @next_id
  claim every latest: Int {
    if (old self).is_up_to(latest) { @is_up_to(latest) }
  }

  merge_by_bearing(edit @animals, @fresh)
  @fresh.clear()

  complete = @animals.filter(animal => animal.is_complete(beat))
  @animals.retain(animal => not animal.is_complete(beat))
  complete
}

// Merges the sounds of one beat, from the lowest bearing up.
fn merge_by_bearing(edit animals: List<Animal>, sounds: [Sound]) {
  proved require every sound in sounds { is_before(animals, sound.beat) }

  // Each sound is merged once, as it came, and no other is added, changed or lost.
  claim every id: Int {
    times_merged_by_id(animals, id)
      == times_merged_by_id(old animals, id) + sounds.count(sound => sound.id == id)
  }

  claim every heard: Sound {
    times_merged(animals, heard)
      == times_merged(old animals, heard) + sounds.count(sound => sound == heard)
  }

  claim every animal in animals { (old animals).has(animal) or sounds.has(animal.last()) }

  in_order = sounds.sorted_by(sound => sound.bearing)
  for done, sound in in_order {
    invariant every id: Int {
      times_merged_by_id(animals, id)
        == times_merged_by_id(old animals, id) + in_order[..done].count(other => other.id == id)
    }

    invariant every heard: Sound {
      times_merged(animals, heard)
        == times_merged(old animals, heard) + in_order[..done].count(other => other == heard)
    }

    invariant every animal in animals {
      (old animals).has(animal) or in_order[..done].has(animal.last())
    }

    merge(edit animals, sound)
  }
}

// Adds a sound to the oldest animal that it agrees with, or else imagines a new one.
fn merge(edit animals: List<Animal>, sound: Sound) {
  proved require every animal in animals { is_in_order(animal.last(), sound) }

  // This sound is merged once, and no other is added or lost.
  claim every id: Int {
    times_merged_by_id(animals, id)
      == times_merged_by_id(old animals, id) + if id == sound.id { 1 } else { 0 }
  }

  // It goes in as it came, and no other is changed.
  claim every other: Sound {
    times_merged(animals, other)
      == times_merged(old animals, other) + if other == sound { 1 } else { 0 }
  }

  claim every animal in animals { (old animals).has(animal) or animal.last() == sound }

  match animals.find_where(animal => animal.fits(sound)) {
    some(index) => animals[index].sounds.push(sound)
    none => animals.push(Animal { sounds: [sound] })
  }
}
