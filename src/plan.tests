expect parse("N 2, wait,go C4")
  == [:step(:north), :step(:north), :wait, :go(:spot(Spot { x: 2, y: 3 }))]

expect parse("go leaves, go west, southeast") == [:go(:leaves), :step(:west), :step(:southeast)]
expect parse(each("", "n,", "fly", "go", "go z16", "n two", "n 1 2")) fails Mistake { .. }

test "a plan has 1 to 60 actions" {
  expect parse("n 30, s 30").size == 60
  expect parse(each("n 0", "n -1", "n 60, s", "n 9223372036854775807")) fails Mistake {
    advice: "A plan has 1 to 60 actions.",
  }
}
