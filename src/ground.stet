// The campground's fixed terrain, and the geometry of getting across it.

pub const width = 26
pub const height = 15

pub type Column = Int where 0 <= it < width
pub type Row = Int where 0 <= it < height

// North is up. Players write a spot as a column's letter and a row's number, from a1 to z15.
pub data Spot { x: Column, y: Row }

// Degrees clockwise from north.
pub type Bearing = Int where 0 <= it < 360

// `muffling` is how much volume a sound loses in passing through.
pub table Terrain | symbol: Str | is_walkable: Bool | is_opaque: Bool | muffling: Size {
  grass           | "."         | true              | false           | 0
  leaves          | "%"         | true              | false           | 0
  bush            | "*"         | true              | true            | 1
  tree            | "Y"         | false             | true            | 2
  wall            | "#"         | false             | true            | 8
  pond            | "~"         | false             | false           | 0
  tent            | "A"         | false             | true            | 1
}

pub table Heading | dx: Int | dy: Int | short: Str {
  north           | 0       | -1      | "n"
  northeast       | 1       | -1      | "ne"
  east            | 1       | 0       | "e"
  southeast       | 1       | 1       | "se"
  south           | 0       | 1       | "s"
  southwest       | -1      | 1       | "sw"
  west            | -1      | 0       | "w"
  northwest       | -1      | -1      | "nw"
}

const drawing = """
  YY...Y....*..YY.......*.YY
  Y......%.....Y..###......Y
  .......%%.......###...A...
  ...A...%%..Y....###.......
  .......%%...............*.
  .*.....%.....*............
  ....Y..............Y.%%%%.
  Y.....................%%..
  .%%%.....*......Y.........
  .........................Y
  *...~~..%......*..%.Y.....
  ....~~~.%%.......%%.......
  ..A.~~~.%%..Y....%%...A...
  .....~..%........%%.Y....*
  YY.........YY.*.........YY
  """

const cells: List<Terrain> = drawing.lines().flat_map(row => row.bytes.map(terrain_for))

fn terrain_for(symbol: u8) -> Terrain {
  Terrain.all.first_where(terrain => terrain.symbol[0] == symbol) else panic("an unknown symbol")
}

pub const burrow = Spot { x: 12, y: 7 }

// Where the buckets lie at dusk.
pub const buckets: List<Spot> = [Spot { x: 10, y: 4 }, Spot { x: 17, y: 6 }, Spot { x: 11, y: 10 }]

// A place for a tent, and for the snacks that are left outside it.
pub data Pitch { tent: Spot, hamper: Spot }

pub const pitches: [Pitch; 4] = [
  Pitch { tent: Spot { x: 3, y: 3 }, hamper: Spot { x: 4, y: 3 } },
  Pitch { tent: Spot { x: 22, y: 2 }, hamper: Spot { x: 22, y: 3 } },
  Pitch { tent: Spot { x: 2, y: 12 }, hamper: Spot { x: 3, y: 13 } },
  Pitch { tent: Spot { x: 22, y: 12 }, hamper: Spot { x: 21, y: 12 } },
]

// Every spot, in reading order.
pub fn spots() -> List<Spot> {
  List.filled_by(width * height, index => Spot { x: index % width, y: index / width })
}

pub fn covered_by(terrain: Terrain) -> List<Spot> {
  spots().filter(spot => spot.terrain() == terrain)
}

fn Spot.index(self) -> Int { @y * width + @x }

pub fn Spot.terrain(self) -> Terrain { cells[@index()] }

pub fn Spot.label(self) -> Text { "{Char(u8(97 + @x))}{@y + 1}" }

pub fn parse_spot(word: Str) -> Spot? {
  letter = try word.get(0)
  number = try Int.of(try word.bytes[1..].parse_digits(10))
  Spot { x: try Column.of(Int(letter) - 97), y: try Row.of(number - 1) }
}

// Returns none if the way is blocked, or leads off the map.
pub fn Spot.step(self, heading: Heading) -> Spot? {
  // Nobody gets further than the next square, or into anything solid or wet.
  claim if result is some(to) {
    max((to.x - @x).abs(), (to.y - @y).abs()) == 1 and to.terrain() is :grass | :leaves | :bush
  }

  next = Spot { x: try Column.of(@x + heading.dx), y: try Row.of(@y + heading.dy) }
  if next.terrain().is_walkable { next } else { none }
}

fn squared_distance(from: Spot, to: Spot) -> Size {
  (to.x - from.x).abs() * (to.x - from.x).abs() + (to.y - from.y).abs() * (to.y - from.y).abs()
}

// As the crow flies, in whole squares, rounded down.
pub fn distance(from: Spot, to: Spot) -> Size {
  spec dx = to.x - from.x
  spec dy = to.y - from.y
  claim result * result <= dx * dx + dy * dy < (result + 1) * (result + 1)

  squared_distance(from, to).isqrt()
}

pub fn bearing(from: Spot, to: Spot) -> Bearing {
  degrees = F64(to.x - from.x).atan2(F64(from.y - to.y)).to_degrees().round()
  (degrees.to_int() else panic("an angle is finite")).floor_mod(360)
}

// The shorter way round from one bearing to another. Clockwise is positive.
pub fn turn(from: Bearing, to: Bearing) -> Int {
  claim -180 <= result < 180 and (from + result - to) % 360 == 0

  (to - from + 180).floor_mod(360) - 180
}

pub fn nearest_heading(direction: Bearing) -> Heading { Heading.all[(direction + 22) / 45 % 8] }

// The spots that a straight line passes over, leaving out its ends.
pub fn between(from: Spot, to: Spot) -> List<Spot> {
  length = max((to.x - from.x).abs(), (to.y - from.y).abs())
  var line = List<Spot>()
  for done in 1..length {
    line.push(Spot {
      x: part_way(from.x, to.x, done, length),
      y: part_way(from.y, to.y, done, length),
    })
  }

  line
}

// Rounds to the nearest square, in the same way from either end.
fn part_way(from: Int, to: Int, done: Int, length: Int) -> Int {
  (2 * (from * (length - done) + to * done) + length) / (2 * length)
}

// The next spot on a shortest walk to the nearest goal, or none if no goal is any closer than here.
// Among equally short walks it keeps off dry leaves, and then heads straight for a goal.
pub fn next_step(from: Spot, goals: [Spot]) -> Spot? {
  steps = steps_to(goals)
  left = try steps[from.index()]
  closer = Heading.all
    .filter_map(heading => from.step(heading))
    .filter(next => steps[next.index()] == left - 1)
  closer.min_by(
    next => (
      next.terrain() is :leaves,
      goals.map(goal => squared_distance(next, goal)).min() else panic("a walk has a goal"),
    )
  )
}

// How many steps each spot is from the nearest goal, or none if there's no way.
fn steps_to(goals: [Spot]) -> List<Int?> {
  var steps = List<Int?>(), frontier = Deque<(Spot, Int)>()
  steps.grow_by(width * height, none)
  for goal in goals.filter(goal => goal.terrain().is_walkable) {
    steps[goal.index()] = 0
    frontier.push_back((goal, 0))
  }

  while frontier.pop_front() is some((spot, count)) {
    for heading in Heading.all {
      next = spot.step(heading) else continue
      if steps[next.index()] is none {
        steps[next.index()] = count + 1
        frontier.push_back((next, count + 1))
      }
    }
  }

  steps
}
