import random
import ./helpers { at }
import ./model_camper { Listener }
import ./morning { Entry, Report }
import ./narrate
import ./sound { Source }

// Makes noises together at h4, which is four squares east of the tent, and waits for the verdict.
fn Camper.startle(edit self, beat: Size, sources: [Source]) -> List<Reaction> {
  for source in sources {
    @listen(Noise { id: @mind.next_id, beat, source, spot: at("h4") })
  }

  expect @think(beat).is_empty() and @think(beat + 1).is_empty()
  @think(beat + 2).map(verdict => verdict.reaction)
}

test "each camper has their own nerve" {
  initials =
    Person.all.map(person => List.filled_by(11, size => person.urge(size).name[..2]).join(" "))
  expect initials == [
    "sh sh sh se hi hi fl fl fl fl fl",
    "sh sh se se se se hi hi fl fl fl",
    "sh sh sh se se se hi hi hi hi fl",
    "sh sh se se se se se se hi hi fl",
  ]
}

test "a larger animal turns a search into hiding, and a smaller one changes nothing" {
  var gus = Camper.new(:gus, ground.pitches[0])
  expect gus.startle(0, [:grass_step]) == []
  expect gus.startle(3, [:snuffle]) == [:shrug]
  expect gus.startle(6, [:leaf_rustle]) == [:search]
  expect gus.mood == :searching(90, 16)
  expect gus.startle(9, [:leaf_rustle, :bucket_snuffle]) == [:hide]
  expect gus.startle(12, [:leaf_rustle]) == [:carry_on]
  expect gus.settle(25) is none
  expect gus.settle(26) == :hiding(26)
  expect gus.mood == :listening
}

test "another scare keeps a camper hiding for longer" {
  var gus = Camper.new(:gus, ground.pitches[0])
  for beat in [0, 10] {
    expect gus.startle(beat, [:leaf_rustle, :bucket_snuffle]) == [:hide]
  }

  expect gus.mood == :hiding(27)
}

test "a camper who has fled hears nothing" {
  var priya = Camper.new(:priya, ground.pitches[0])
  expect priya.startle(0, [:leaf_rustle, :bucket_snuffle]) == [:flee]
  expect priya.startle(5, [:leaf_rustle, :bucket_snuffle]) == []
  expect priya.mood == :fled(42)
}

test "a beast behind the washhouse goes unheard" {
  var priya = Camper.new(:priya, ground.pitches[1])
  priya.listen(Noise { id: 0, beat: 0, source: :bucket_snuffle, spot: at("p3") })
  expect priya.think(2).is_empty()
}

test "the last sound of a crowd counts as much as the first" {
  var gus = Camper.new(:gus, ground.pitches[0])
  expect gus.startle(0, List.filled(198, Source.snuffle) + [:leaf_rustle, :bucket_snuffle])
    == [:hide]
}

type Din = Int where 1 <= it <= 12

test "any camper on any pitch does and says what a plain one would" (seed: u32, din: Din) {
  (person, pitch) = (each(Person.all), each(ground.pitches))
  nearby = ground.spots().filter(spot => 1 <= ground.distance(spot, pitch.tent) <= 7)
  var real = Camper.new(person, pitch), plain = Listener { person, tent: pitch.tent }
  var rng = random.new(seed), id: Size = 0, entries = List<Frozen<Entry>>()
  for beat in 0..60 {
    for _ in 0..if rng.chance(0.4) { 0 } else { rng.below(din + 1) } {
      (source, spot) = (Source.all[rng.below(7)], nearby[rng.below(nearby.size)])
      real.listen(Noise { id, beat, source, spot })
      plain.hear(beat, source, spot, "ann")
      id += 1
    }

    _ = real.settle(beat)
    verdicts = real.think(beat)
    expect verdicts.filter_map(verdict => narrate.notice(:guessed(person, verdict, ["ann"])))
      == plain.think(beat)
    expect real.mood == plain.mood
    entries.append(verdicts.map(verdict => Frozen.of(Entry { person, verdict, makers: ["ann"] })))
  }

  report = Report { night: 1, entries, eaten_by: [[], [], [], []] }
  expect report.in_full(person) == plain.log(is_brief: false)
  expect report.summary().contains(plain.log(is_brief: true))
}
