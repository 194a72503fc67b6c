import ./helpers { at }

test "a noise fades with distance" {
  hefts = ["k8", "h8", "f8", "d8", "c8", "b8"].map(ear => heft_at(:leaf_rustle, at("m8"), at(ear)))
  expect hefts == [some(3), some(3), some(2), some(1), some(1), none]
}

test "each kind of obstacle takes its share, and water takes none" {
  expect loudness(:bucket_snuffle, at("k8"), at("o8")) == 8
  expect loudness(:bucket_snuffle, at("d12"), at("h12")) == 8  // the pond
  expect loudness(:bucket_snuffle, at("l6"), at("p6")) == 7    // a bush
  expect loudness(:bucket_snuffle, at("k13"), at("o13")) == 6  // a tree
  expect loudness(:bucket_snuffle, at("p3"), at("t3")) == 0    // the washhouse
}

test "a listener learns the direction, and when" {
  noise = Noise { id: 7, beat: 3, source: :bucket_snuffle, spot: at("h4") }
  expect hear(noise, at("d4")) == Sound { id: 7, beat: 3, kind: :voice, heft: 3, bearing: 90 }
  expect hear(noise, at("w3")) is none
}
