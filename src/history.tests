import ./helpers { at }

fn History.rustle(edit self, name: Str, label: Str) -> Noise {
  @add(name, :grass_rustle, at(label), proof_only([]))
}

test "a noise has a lead-in just when its maker made one a beat before, on another square" {
  var past = History.new()
  for (name, label) in [("ann", "a3"), ("bo", "b3"), ("cy", "c3")] { _ = past.rustle(name, label) }
  past.begin_beat(1)
  expect past.rustle("ann", "a4").lead_in == LeadIn { source: :grass_rustle, spot: at("a3") }
  expect past.rustle("bo", "b3").lead_in is none
  expect past.rustle("di", "c4").lead_in is none
  past.begin_beat(2)
  expect past.rustle("cy", "c4").lead_in is none
}

test "the makers of the last eight beats are known, and no older noise is kept" {
  var past = History.new(), makers = List<Text>()
  for beat in 1..=20 {
    past.begin_beat(beat)
    for name in ["ann", "bo"] {
      _ = past.rustle("{name}{beat}", "a3")
      makers.push("{name}{beat}")
    }

    expect past.recent.size == 2 * min(beat, 8)
    for id in 2 * max(beat - 8, 0)..makers.size { expect past.maker_of(id) == makers[id] }
  }
}
