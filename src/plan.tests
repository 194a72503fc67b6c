expect parse("N 2, wait,go C4")
  == [:step(:north), :step(:north), :wait, :go(:spot(Spot { x: 2, y: 3 }))]

expect parse("go leaves, go west, southeast") == [:go(:leaves), :step(:west), :step(:southeast)]
expect parse(each("", "n,", "fly", "go", "go z16", "n two", "n 1 2")) fails Mistake { .. }

test "a plan has 1 to 60 actions" {
  expect parse("n 30, s 30").size == 60
  expect parse(each("n 0", "n -1", "n 60, s", "n 9223372036854775807")) fails Mistake {
    advice: "A plan has 1 to 60 actions.",
  }
}

test "a scurry takes any direction, short or in full, and a number" {
  heading = each(Heading.all)
  way = each(heading.short, heading.name)
  expect parse("scurry {way}") == [:scurry(heading)]
  expect parse("SCURRY {way.upper_ascii()} 60") == List.filled(60, Action.scurry(heading))
}

expect parse(
  each("scurry 2", "scurry up", "scurry n two", "scurry n 1 2", "scurry n 0")
) fails Mistake { .. }
