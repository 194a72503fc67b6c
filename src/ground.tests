import ./helpers { at }

fn walk(from: Spot, goals: [Spot]) -> List<Spot> {
  var path = List<Spot>(), here = from
  while next_step(here, goals) is some(next) {
    path.push(next)
    here = next
  }

  path
}

expect drawing.lines().size == height and drawing.lines().all(row => row.size == width)
expect distance(at("a1"), at("d5")) == 5
expect distance(at("a1"), at("c3")) == 2
expect parse_spot(each("", "a", "a0", "a16", "1a", "é1", "a-1", "a99999999999999999999")) is none

test "a spot's label reads back" (spot: Spot) { expect parse_spot(spot.label()) == spot }

test "every open spot can be reached from the burrow" {
  steps = steps_to([burrow])
  expect spots().all(spot => (steps[spot.index()] is not none) == spot.terrain().is_walkable)
}

test "a walk moves one square at a time, over open ground, to its goal" (from: Spot, to: Spot) {
  if not (from.terrain().is_walkable and to.terrain().is_walkable) { return }
  var here = from
  for next in walk(from, [to]) {
    expect distance(here, next) == 1 and next.terrain().is_walkable
    here = next
  }

  expect here == to
}

// Counts steps by spreading out from a spot, one ring at a time.
fn fewest_steps(from: Spot, to: Spot) -> Int {
  var reached = Set.of([from]), count = 0
  while not reached.has(to) {
    for spot in reached.keys() {
      reached.extend(Heading.all.filter_map(heading => spot.step(heading)))
    }

    count += 1
  }

  count
}

test "no walk is longer than it has to be" (from: Spot, to: Spot) {
  if not (from.terrain().is_walkable and to.terrain().is_walkable) { return }
  expect walk(from, [to]).size == fewest_steps(from, to)
}

test "a walk goes to the nearest goal, and keeps off leaves if that's no longer" {
  expect walk(burrow, [at("a3"), at("p8")]).map(spot => spot.label()) == ["n8", "o8", "p8"]
  expect walk(at("g6"), [at("i6")]).map(spot => spot.label()) == ["h7", "i6"]
}

test "nobody walks into a tree, into the pond or off the map" {
  expect at("b2").step(:west) is none
  expect at("d12").step(:east) is none
  expect at("a3").step(:west) is none
  expect next_step(burrow, [at("a1")]) is none
}

test "bearings go clockwise from north" {
  heading = each(Heading.all)
  direction = bearing(burrow, burrow.step(heading) else panic("the burrow is in the open"))
  expect direction == 45 * Int(heading)
  expect nearest_heading((direction + each(-22, 0, 22)).floor_mod(360)) == heading
}

test "every bearing on the map points at its spot, to the nearest degree" {
  for from in spots() {
    for to in spots().filter(other => other != from) {
      angle = F64(bearing(from, to)).to_radians()
      (east, north) = (F64(to.x - from.x), F64(from.y - to.y))
      ahead = east * angle.sin() + north * angle.cos()
      aside = east * angle.cos() - north * angle.sin()
      expect ahead > 0.0 and aside.abs() <= ahead * F64(0.5).to_radians().tan()
    }
  }
}

expect turn(350, 10) == 20 and turn(10, 350) == -20 and turn(90, 90) == 0
expect between(at("a1"), at("e3")).map(spot => spot.label()) == ["b2", "c2", "d3"]

fn expect_straight_line(from: Spot, to: Spot) {
  line = between(from, to)
  expect line == between(to, from).reversed()
  (dx, dy) = (to.x - from.x, to.y - from.y)
  var last = from
  for spot in line {
    expect distance(last, spot) == 1
    expect 2 * ((spot.x - from.x) * dy - (spot.y - from.y) * dx).abs() <= max(dx.abs(), dy.abs())
    last = spot
  }

  expect distance(last, to) <= 1
  expect line.size == max(max(dx.abs(), dy.abs()) - 1, 0) and not line.has(to)
}

test "every line on the map has no gaps, stays straight, and is the same from both ends" {
  for from in spots() {
    for to in spots() { expect_straight_line(from, to) }
  }
}

test "each tent on the map has a pitch, with its hamper beside it" {
  expect Set.of(pitches.map(pitch => pitch.tent))
    == Set.of(spots().filter(spot => spot.terrain() is :tent))
  expect pitches.all(
    pitch => distance(pitch.tent, pitch.hamper) == 1 and pitch.hamper.terrain() is :grass
  )
}

expect buckets.all(spot => spot.terrain() is :grass)
