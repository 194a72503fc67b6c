fn with_snacks(eaters: [(Str, Int)]) -> Scores {
  var scores = Scores.new()
  for (name, count) in eaters {
    for _ in 0..count { scores.add_snack(name) }
  }

  scores
}

test "with no rows, nobody has scored" {
  expect Scores.new().standings(6, "ann") == "Scores, night 2 of 4:\nNobody has scored."
}

test "a snack is 1 point, a hiding 3 and a flight 10, and equal points share a place" {
  var scores = with_snacks([("cy", 13), ("ann", 2)])
  scores.add_scare(:hide, ["bo", "ann"])
  scores.add_scare(:flee, ["bo"])
  expect scores.standings(4, each("ann", "di")) == """
    Scores, night 4 of 4:
    1. bo 13 (snacks 0, hidings 1, flights 1)
    1. cy 13 (snacks 13, hidings 0, flights 0)
    3. ann 5 (snacks 2, hidings 1, flights 0)
    """
}

test "only an asker who is below the first ten gets a row more" {
  scores = with_snacks([
    ("m", 1),
    ("l", 2),
    ("k", 2),
    ("j", 3),
    ("i", 3),
    ("h", 3),
    ("g", 3),
    ("f", 3),
    ("e", 3),
    ("d", 3),
    ("c", 3),
    ("b", 3),
    ("a", 3),
  ])
  first_ten = scores.standings(1)
  expect first_ten.lines().size == 11
  expect first_ten.ends_with("\n1. j 3 (snacks 3, hidings 0, flights 0)")
  expect scores.standings(1, each("a", "j", "newcomer")) == first_ten
  expect scores.standings(1, "l") == "{first_ten}\n11. l 2 (snacks 2, hidings 0, flights 0)"
  expect scores.standings(1, "m") == "{first_ten}\n13. m 1 (snacks 1, hidings 0, flights 0)"
}

test "the winners are all who have the most points" {
  expect Scores.new().winners() == []
  expect with_snacks([("cy", 2), ("bo", 1), ("ann", 2)]).winners() == ["ann", "cy"]
}
