import random
import ./helpers { at }
import ./model_camper { Listener }
import ./morning { Entry, Report }
import ./narrate
import ./sound { Source }

// Makes noises together, and waits for the verdict. h4 is four squares east of the tent.
fn Camper.startle(edit self, beat: Size, sources: [Source], spot: Str = "h4") -> List<Reaction> {
  for source in sources {
    @listen(Noise { id: @mind.next_id, beat, source, spot: at(spot) })
  }

  expect @think(beat).is_empty() and @think(beat + 1).is_empty()
  @think(beat + 2).map(verdict => verdict.reaction)
}

test "each camper has their own nerve" {
  initials = Person.all
    .map(person => Camper.new(person, ground.pitches[0]))
    .map(guest => List.filled_by(11, size => guest.urge(size).name[..2]).join(" "))
  expect initials == [
    "sh sh sh se hi hi fl fl fl fl fl",
    "sh sh se se se se hi hi fl fl fl",
    "sh sh sh se se se hi hi hi hi fl",
    "sh sh se se se se se se hi hi fl",
  ]
}

test "a larger animal turns a search into hiding, and a smaller one changes nothing" {
  var gus = Camper.new(:gus, ground.pitches[0])
  expect gus.startle(0, [:grass_step]) == []
  expect gus.startle(3, [:snuffle]) == [:shrug]
  expect gus.startle(6, [:leaf_rustle]) == [:search]
  expect gus.mood == :searching(90, 16)
  expect gus.startle(9, [:leaf_rustle, :bucket_snuffle]) == [:hide]
  expect gus.startle(12, [:leaf_rustle]) == [:carry_on]
  expect gus.settle(25) is none
  expect gus.settle(26) == :hiding(26)
  expect gus.mood == :listening
}

// A lone hedgehog's best: size 6, or size 4 with no bucket. Both have to be made nearby.
const boar: List<Source> = [:leaf_rustle, :bucket_snuffle]
const badger: List<Source> = [:leaf_rustle, :snuffle]

test "another scare keeps a camper hiding for longer" {
  var gus = Camper.new(:gus, ground.pitches[0])
  expect gus.startle(0, boar) == [:hide]
  expect gus.startle(10, boar, "d7") == [:hide]
  expect gus.mood == :hiding(27)
}

test "an old trick brings a listening camper's flashlight, and adds no time to anything" {
  var gus = Camper.new(:gus, ground.pitches[0])
  expect gus.startle(0, boar) == [:hide]
  expect gus.startle(10, boar) == [:carry_on]
  expect gus.settle(17) == :hiding(17)
  expect gus.startle(20, boar) == [:search]
  expect gus.startle(23, boar, "h5") == [:carry_on]
  expect gus.mood == :searching(90, 30)
  expect gus.scares == [Scare { size: 6, bearing: 90 }]
}

test "a trick is old up to 45 degrees from a scare, even across north" {
  (first, next, is_old) = each(
    ("h4", "f6", true),   // 90 and 135
    ("h4", "f2", true),   // 90 and 45
    ("h5", "f2", false),  // 104 and 45
    ("c2", "d2", true),   // 333 and 0
    ("c2", "e2", false),  // 333 and 27
  )
  var gus = Camper.new(:gus, ground.pitches[0])
  expect gus.startle(0, boar, first) == [:hide]
  expect gus.startle(5, boar, next) == [if is_old { :carry_on } else { :hide }]
}

test "it takes one scare that was both as large and as near to make a trick old" {
  var priya = Camper.new(:priya, ground.pitches[0])
  expect priya.startle(0, badger) == [:hide]
  expect priya.startle(5, boar, "d7") == [:flee]
  _ = priya.settle(50)
  expect priya.startle(50, badger, "d7") == [:search]
  expect priya.startle(55, [:leaf_step, :bucket_snuffle], "g4") == [:hide]
  expect priya.scares.map(scare => (scare.size, scare.bearing)) == [(4, 90), (6, 180), (5, 90)]
}

// Two animals that are decided on one beat. The older begins at bearing 45 and ends at 90, and the
// younger is at 135.
fn Camper.hear_two(edit self) -> List<(Reaction, Bool)> {
  for (source, spot) in [
    (Source.leaf_rustle, "f2"),
    (:leaf_rustle, "f6"),
    (:bucket_snuffle, "f6"),
    (:bucket_snuffle, "h4"),
  ] {
    @listen(Noise { id: @mind.next_id, beat: 0, source, spot: at(spot) })
  }

  @think(2).map(verdict => (verdict.reaction, verdict.is_old_trick))
}

test "a scare makes an old trick of a younger animal on the same beat, unless the camper fled" {
  var gus = Camper.new(:gus, ground.pitches[0]), priya = Camper.new(:priya, ground.pitches[0])
  expect gus.hear_two() == [(:hide, false), (:carry_on, true)]
  expect priya.hear_two() == [(:flee, false), (:carry_on, false)]
  expect gus.scares == [Scare { size: 6, bearing: 90 }] and priya.scares == gus.scares
}

test "a camper who has fled hears nothing" {
  var priya = Camper.new(:priya, ground.pitches[0])
  expect priya.startle(0, [:leaf_rustle, :bucket_snuffle]) == [:flee]
  expect priya.startle(5, [:leaf_rustle, :bucket_snuffle]) == []
  expect priya.mood == :fled(42)
}

test "after a flight it takes a larger size to flee, even from a new side or on a new night" {
  var priya = Camper.new(:priya, ground.pitches[0])
  expect priya.startle(0, boar) == [:flee]
  if each(false, true) { priya = priya.moved_to(ground.pitches[0]) } else { _ = priya.settle(50) }
  expect priya.startle(50, boar, "d7") == [:hide]
  expect List.filled_by(9, size => priya.urge(size).name[..2]).join(" ")
    == "sh sh sh se hi hi hi fl fl"
}

test "a beast behind the washhouse goes unheard" {
  var priya = Camper.new(:priya, ground.pitches[1])
  priya.listen(Noise { id: 0, beat: 0, source: :bucket_snuffle, spot: at("p3") })
  expect priya.think(2).is_empty()
}

test "the last sound of a crowd counts as much as the first" {
  var gus = Camper.new(:gus, ground.pitches[0])
  expect gus.startle(0, List.filled(198, Source.snuffle) + [:leaf_rustle, :bucket_snuffle])
    == [:hide]
}

type Din = Int where 1 <= it <= 12

test "any camper on any pitch does and says what a plain one would" (seed: u32, din: Din) {
  (person, pitch) = (each(Person.all), each(ground.pitches))
  nearby = ground.spots().filter(spot => 1 <= ground.distance(spot, pitch.tent) <= 7)
  var real = Camper.new(person, pitch), plain = Listener { person, tent: pitch.tent }
  var rng = random.new(seed), id: Size = 0, entries = List<Frozen<Entry>>()
  for beat in 0..60 {
    for _ in 0..if rng.chance(0.4) { 0 } else { rng.below(din + 1) } {
      (source, spot) = (Source.all[rng.below(7)], nearby[rng.below(nearby.size)])
      real.listen(Noise { id, beat, source, spot })
      plain.hear(beat, source, spot, "ann")
      id += 1
    }

    _ = real.settle(beat)
    verdicts = real.think(beat)
    expect verdicts.filter_map(verdict => narrate.notice(:guessed(person, verdict, ["ann"])))
      == plain.think(beat)
    expect real.mood == plain.mood
    entries.append(verdicts.map(verdict => Frozen.of(Entry { person, verdict, makers: ["ann"] })))
  }

  report = Report { night: 1, entries, eaten_by: [[], [], [], []] }
  expect report.in_full(person) == plain.log(is_brief: false)
  expect report.summary().contains(plain.log(is_brief: true))
}
