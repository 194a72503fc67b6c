import ./helpers { at }

test "a noise fades with distance" {
  hefts = ["k8", "h8", "f8", "d8", "c8", "b8"].map(ear => heft_at(:leaf_rustle, at("m8"), at(ear)))
  expect hefts == [some(3), some(3), some(2), some(1), some(1), none]
}

test "each kind of obstacle takes its share, and water takes none" {
  expect loudness(:bucket_snuffle, at("k8"), at("o8")) == 8
  expect loudness(:bucket_snuffle, at("d12"), at("h12")) == 8  // the pond
  expect loudness(:bucket_snuffle, at("l6"), at("p6")) == 7    // a bush
  expect loudness(:bucket_snuffle, at("f4"), at("b4")) == 7    // a tent
  expect loudness(:bucket_snuffle, at("k13"), at("o13")) == 6  // a tree
  expect loudness(:bucket_snuffle, at("p3"), at("t3")) == 0    // the washhouse
}

test "one square of wall takes 8, and obstacles add up" {
  expect loudness(:bucket_snuffle, at("p3"), at("r1")) == 2  // the washhouse's corner
  expect loudness(:bucket_snuffle, at("j1"), at("n1")) == 7  // a bush, and not the tree at the end
  expect loudness(:bucket_snuffle, at("j1"), at("p1")) == 1  // a bush and two trees
}

test "each noise starts at the volume in the notes" {
  expect Source.all.map(source => "{source.name} {loudness(source, at("m8"), at("m8"))}") == [
    "grass_step 3",
    "leaf_step 7",
    "grass_rustle 7",
    "leaf_rustle 11",
    "snuffle 6",
    "bucket_snuffle 12",
    "munch 5",
  ]
}

test "a listener learns the direction, and when" {
  noise = Noise { id: 7, beat: 3, source: :bucket_snuffle, spot: at("h4") }
  expect hear(noise, at("d4")) == Sound { id: 7, beat: 3, kind: :voice, heft: 3, bearing: 90 }
  expect hear(noise, at("w3")) is none
}

test "a sound runs on from its lead-in only at a tent that both reach" {
  lead_in = LeadIn { source: :grass_rustle, spot: at("q15") }
  noise = Noise { id: 1, beat: 1, source: :leaf_rustle, spot: at("r14"), lead_in }
  (ear, runs_on_from) = each(("u14", some(Kind.rustle)), ("w13", none))
  expect hear(noise, at(ear)) is some(heard) and heard.runs_on_from == runs_on_from
}
