import ./helpers { at }
import ./sound { Source }

// Makes noises together at h4, which is four squares east of the tent, and waits for the verdict.
fn Camper.startle(edit self, beat: Size, sources: [Source]) -> List<Reaction> {
  for source in sources {
    @listen(Noise { id: @mind.next_id, beat, source, spot: at("h4") })
  }

  expect @think(beat).is_empty() and @think(beat + 1).is_empty()
  @think(beat + 2).map(verdict => verdict.reaction)
}

test "each camper has their own nerve" {
  initials =
    Person.all.map(person => List.filled_by(11, size => person.urge(size).name[..2]).join(" "))
  expect initials == [
    "sh sh sh se hi hi fl fl fl fl fl",
    "sh sh se se se se hi hi fl fl fl",
    "sh sh sh se se se hi hi hi hi fl",
    "sh sh se se se se se se hi hi fl",
  ]
}

test "a larger animal turns a search into hiding, and a smaller one changes nothing" {
  var gus = Camper.new(:gus, ground.pitches[0])
  expect gus.startle(0, [:grass_step]) == []
  expect gus.startle(3, [:snuffle]) == [:shrug]
  expect gus.startle(6, [:leaf_rustle]) == [:search]
  expect gus.mood == :searching(90, 16)
  expect gus.startle(9, [:leaf_rustle, :bucket_snuffle]) == [:hide]
  expect gus.startle(12, [:leaf_rustle]) == [:carry_on]
  expect gus.settle(25) is none
  expect gus.settle(26) == :hiding(26)
  expect gus.mood == :listening
}

test "another scare keeps a camper hiding for longer" {
  var gus = Camper.new(:gus, ground.pitches[0])
  for beat in [0, 10] {
    expect gus.startle(beat, [:leaf_rustle, :bucket_snuffle]) == [:hide]
  }

  expect gus.mood == :hiding(27)
}

test "a camper who has fled hears nothing" {
  var priya = Camper.new(:priya, ground.pitches[0])
  expect priya.startle(0, [:leaf_rustle, :bucket_snuffle]) == [:flee]
  expect priya.startle(5, [:leaf_rustle, :bucket_snuffle]) == []
  expect priya.mood == :fled(42)
}

test "a beast behind the washhouse goes unheard" {
  var priya = Camper.new(:priya, ground.pitches[1])
  priya.listen(Noise { id: 0, beat: 0, source: :bucket_snuffle, spot: at("p3") })
  expect priya.think(2).is_empty()
}

test "the last sound of a crowd counts as much as the first" {
  var gus = Camper.new(:gus, ground.pitches[0])
  expect gus.startle(0, List.filled(198, Source.snuffle) + [:leaf_rustle, :bucket_snuffle])
    == [:hide]
}
