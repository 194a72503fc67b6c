// A camper, who lies in a tent, listens, and acts on a guess.
import ./ground { Bearing, Pitch }
import ./guess { Creature, Guess }
import ./mind { Animal, Mind }
import ./sound { Noise, Sound }

// How many beats each reaction lasts.
pub const search_time = 8
pub const hiding_time = 15
pub const flight_time = 40

pub const stock = 20  // snacks in each hamper at dusk

const familiar_angle = 45  // in degrees, to each side of a remembered scare

// Each creature here is the smallest that brings out that reaction at the start of a stay.
pub table Person | title: Str | snacks: Str | searches_for: Creature | hides_from: Creature
    | flees_from: Creature {
  priya | "Priya" | "marshmallows" | :raccoon  | :badger | :boar
  gus   | "Gus"   | "sausages"     | :hedgehog | :boar   | :bear
  marge | "Marge" | "crackers"     | :raccoon  | :boar   | :enormous
  dot   | "Dot"   | "brownies"     | :hedgehog | :bear   | :enormous
}

pub type Mood =
  | listening
  | searching(toward: Bearing, until: Int)
  | hiding(until: Int)
  | fled(until: Int)

// `carry_on` is for a camper who is already doing something at least as drastic.
pub type Reaction = shrug | search | hide | flee | carry_on

pub fn Reaction.is_scare(self) -> Bool { self is :hide | :flee }

// All that a camper remembers of a scare. The bearing is that of its last sound.
pub data Scare { size: Size, bearing: Bearing }

// True if the earlier one was at least as large, and within 45 degrees.
spec fn covers(earlier: Scare, later: Scare) -> Bool {
  apart = (earlier.bearing - later.bearing).abs()
  earlier.size >= later.size and (apart <= 45 or 360 - apart <= 45)
}

pub type Verdict {
  pub readonly animal: Animal,
  pub readonly guess: Guess,
  pub readonly reaction: Reaction,
  pub readonly is_old_trick: Bool,
}
  // A guess is made from all of its animal's sounds, and from nothing else. This includes the
  // cap on what sounds like one hedgehog.
  claim guess.is_measure_of(@guess, @animal.sounds)
  // No old trick ever scares a camper.
  claim if @is_old_trick { @reaction is :search | :carry_on }

// What there is to learn from an animal, for claims. It's kept apart from `react`, which it checks.
fn Verdict.lesson(self) -> Scare {
  Scare { size: @guess.size(), bearing: @animal.last().bearing }
}

pub spec fn lessons(verdicts: [Verdict]) -> [Scare] {
  verdicts.filter(verdict => verdict.reaction is :hide | :flee).map(verdict => verdict.lesson())
}

pub type Camper {
  pub readonly person: Person,
  pub readonly pitch: Pitch,
  pub readonly flees_at: Size,  // the smallest size, which grows with each flight
  pub readonly mood: Mood = :listening,
  pub readonly eaten_by: List<Text> = [],  // a name for each snack that's gone
  pub readonly mind: Mind = Mind.new(),
  pub readonly scares: List<Scare> = [],  // tonight's, oldest first
}
  // No more snacks are eaten than there were.
  claim @eaten_by.size <= stock
  // Snacks go only while their owner is hiding or has fled.
  claim every method {
    @eaten_by == old @eaten_by or (old @mood) is :hiding(_) | :fled(_)
  }
  // Nothing but a guess scares a camper.
  claim every method except [think, react] { @mood == old @mood or @mood is :listening }
  // Nothing else teaches or emboldens one either.
  claim every method except [think, react] { @scares == old @scares and @flees_at == old @flees_at }
  // No trick works twice in a night.
  claim every later in 0..@scares.size {
    every earlier in 0..later { not covers(@scares[earlier], @scares[later]) }
  }
  claim if @mood is :hiding(_) | :fled(_) { not @scares.is_empty() }
  claim @flees_at >= @person.flees_from.min_size

pub fn Camper.new(person: Person, pitch: Pitch) -> Camper {
  Camper { person, pitch, flees_at: person.flees_from.min_size }
}

// The same camper on the next night of a stay. Nothing but nerve carries over.
pub fn Camper.moved_to(self, pitch: Pitch) -> Camper {
  Camper { person: @person, pitch, flees_at: @flees_at }
}

pub fn Camper.snacks_left(self) -> Size { stock - @eaten_by.size }

pub type Theft = taken | guarded | empty

pub fn Camper.lose_snack(edit self, thief: Str) -> Theft {
  // A scared camper's snacks can always be had, down to the last one.
  claim (result is :taken)
    == ((old @mood) is :hiding(_) | :fled(_) and (old @eaten_by).size < stock)

  // A snack that's taken is put down to its thief, once.
  claim if result is :taken {
    @eaten_by.size == (old @eaten_by).size + 1
      and @eaten_by[..@eaten_by.size - 1] == old @eaten_by
      and @eaten_by[@eaten_by.size - 1] == thief
  } else {
    @eaten_by == old @eaten_by
  }

  if @snacks_left() == 0 { return :empty }
  if @mood is :listening | :searching(_, _) { return :guarded }
  @eaten_by.push(thief)
  :taken
}

// This is the only way for anything to get into a camper's mind.
pub fn Camper.listen(edit self, noise: Noise) {
  // No noise is played to a camper twice.
  proved require noise.id >= @mind.next_id
  claim @mind.next_id <= noise.id + 1

  // All of a beat's noises are played before any of them is merged.
  proved require mind.is_before(@mind.animals, noise.beat)
  claim @mind.animals == (old @mind).animals

  // A noise that doesn't reach the tent leaves no trace.
  claim if sound.loudness(noise.source, noise.spot, @pitch.tent) == 0 { identical(self, old self) }

  // A camper who hasn't fled notices the weakened sound, once, and nothing else.
  claim every heard: Sound {
    @mind.times_in_mind(heard)
      == (old @mind).times_in_mind(heard)
        + if @mood is not :fled(_) and sound.is_heard_as(noise, @pitch.tent, heard) { 1 } else { 0 }
  }

  claim identical(self, Camper { ..old self, mind: @mind })

  if @mood is :fled(_) { return }
  if sound.hear(noise, @pitch.tent) is some(heard) { @mind.notice(heard) }
}

// Ends a reaction whose time is up, and returns the mood that ended.
pub fn Camper.settle(edit self, beat: Size) -> Mood? {
  match @mood {
    :listening => none
    :searching(_, until) | :hiding(until) | :fled(until) => if beat >= until {
      replace(edit @mood, :listening)
    } else {
      none
    }
  }
}

// Makes a guess at each animal that has been heard out, and acts on it.
pub fn Camper.think(edit self, beat: Size) -> List<Verdict> {
  // A camper who has heard nothing does nothing.
  claim if (old @mind).animals.is_empty() and (old @mind).fresh.is_empty() {
    result.is_empty() and @mood == old @mood
  }

  // Each sound that leaves the mind is in one verdict.
  claim every heard: Sound {
    result.sum(verdict => verdict.animal.sounds.count(other => other == heard))
        + @mind.times_in_mind(heard)
      == (old @mind).times_in_mind(heard)
  }

  // A camper learns the scares among these verdicts, in order, and nothing else.
  claim @scares == old @scares + lessons(result)

  // No animal is kept waiting once it has fallen silent.
  claim every animal in @mind.animals { beat - animal.last().beat < mind.max_gap }
  claim @mind.fresh.is_empty()
  claim every latest: Int {
    if (old @mind).is_up_to(latest) { @mind.is_up_to(latest) }
  }

  // A camper ends up scared only by an animal that seemed large enough and was no old trick, and
  // always by such a one.
  claim (@mood is :hiding(_) | :fled(_))
    == ((old @mood) is :hiding(_) | :fled(_)
      or result.any(
        verdict => verdict.guess.size() >= @person.hides_from.min_size and not verdict.is_old_trick
      ))
  claim (@mood is :fled(_))
    == ((old @mood) is :fled(_)
      or result.any(verdict => verdict.guess.size() >= old @flees_at and not verdict.is_old_trick))

  var verdicts = List<Verdict>()
  animals = @mind.end_beat(beat)
  for done, animal in animals {
    invariant verdicts.map(verdict => verdict.animal) == animals[..done]
    invariant @scares == old @scares + lessons(verdicts)
    invariant @mood is :fled(_) or @flees_at == old @flees_at

    verdicts.push(@react(animal, beat))
  }

  verdicts
}

// Every verdict is made here. The claims give the numbers of NOTES.md outright.
fn Camper.react(edit self, take animal: Animal, beat: Size) -> Verdict {
  spec is_alarming =
    (old @mood) is not :fled(_) and result.guess.size() >= (old @person).hides_from.min_size

  // An animal to hide from is an old trick just when one scare covers it, and otherwise a scare.
  claim result.is_old_trick
    == (is_alarming and (old @scares).any(earlier => covers(earlier, result.lesson())))
  claim (result.reaction is :hide | :flee) == (is_alarming and not result.is_old_trick)

  // So the first one of a night always scares.
  claim if (old @scares).is_empty() and result.guess.size() >= @person.hides_from.min_size {
    result.reaction is :hide | :flee
  }

  // An old trick brings a listening camper's flashlight, and otherwise changes nothing.
  claim if result.is_old_trick {
    if (old @mood) is :listening { @mood is :searching(_, _) } else { identical(self, old self) }
  }

  // A flight takes a size that's large enough, and the next takes a larger one.
  claim (result.reaction is :flee)
    == (is_alarming and not result.is_old_trick and result.guess.size() >= old @flees_at)
  claim @flees_at == if result.reaction is :flee { result.guess.size() + 1 } else { old @flees_at }

  opinion = guess.judge(animal.sounds)
  (size, bearing) = (opinion.size(), animal.last().bearing)
  is_old_trick = @is_wise_to(size, bearing)
  reaction = reaction_in(@mood, if is_old_trick { :search } else { @urge(size) })
  match reaction {
    :search => @mood = :searching(bearing, beat + search_time)
    :hide => @mood = :hiding(beat + hiding_time)
    :flee => {
      @mood = :fled(beat + flight_time)
      @flees_at = size + 1
    }
    :shrug | :carry_on => {}
  }

  if reaction.is_scare() { @scares.push(Scare { size, bearing }) }
  Verdict { animal, guess: opinion, reaction, is_old_trick }
}

// True if an animal of this size, last heard at this bearing, is an old trick.
fn Camper.is_wise_to(self, size: Size, bearing: Bearing) -> Bool {
  @mood is not :fled(_)
    and size >= @person.hides_from.min_size
    and @scares.any(
      scare => scare.size >= size and ground.turn(scare.bearing, bearing).abs() <= familiar_angle
    )
}

// What this camper would do about a new animal of this size, if lying calmly in the tent.
fn Camper.urge(self, size: Size) -> Reaction {
  if size >= @flees_at { return :flee }
  if size >= @person.hides_from.min_size { return :hide }
  if size >= @person.searches_for.min_size { :search } else { :shrug }
}

fn reaction_in(mood: Mood, urge: Reaction) -> Reaction {
  match (mood, urge) {
    (:fled(_), _) => :carry_on
    (:listening, _) | (_, :flee | :hide) => urge
    else => :carry_on
  }
}
