import ./ground { Bearing }

// Plays sounds, given by beat and bearing, to one listener, and returns the ids in each animal.
fn imagine(sounds: [(Size, Bearing)]) -> List<List<Int>> {
  var mind = Mind.new(), animals = List<Animal>()
  for now in 0..(sounds.last()?.0 else 0) + 3 {
    for id, (beat, bearing) in sounds {
      if beat == now {
        mind.notice(Sound { id, beat, kind: :step, heft: 1, bearing })
      }
    }

    animals.append(mind.end_beat(now))
  }

  expect mind.animals.is_empty()
  animals.map(animal => animal.sounds.map(sound => Int(sound.id))).sorted()
}

test "sounds merge up to 45 degrees apart, even across north" {
  expect imagine([(0, 90), (0, 135)]) == [[0, 1]]
  expect imagine([(0, 90), (0, 136)]) == [[0], [1]]
  expect imagine([(0, 340), (1, 25)]) == [[0, 1]]
  expect imagine([(0, 0), (1, 180)]) == [[0], [1]]
}

test "an animal can't drift round the tent" {
  expect imagine([(0, 0), (1, 30), (2, 60), (3, 90)]) == [[0, 1], [2, 3]]
}

test "sounds merge across one silent beat, and not two" {
  expect imagine([(0, 90), (2, 90)]) == [[0, 1]]
  expect imagine([(0, 90), (3, 90)]) == [[0], [1]]
}

test "an animal lasts eight beats at most" {
  expect imagine([(0, 9), (2, 9), (4, 9), (6, 9), (7, 9), (8, 9)]) == [[0, 1, 2, 3, 4], [5]]
}

test "a sound that suits two animals goes to the older one alone" {
  expect imagine([(0, 0), (0, 80), (1, 40)]) == [[0, 2], [1]]
}

test "the sounds of one beat are merged from the lowest bearing up" {
  expect imagine([(0, 135), (0, 90), (0, 45)]) == [[0], [2, 1]]
  expect imagine([(0, 80), (0, 0), (1, 40)]) == [[0], [1, 2]]
  expect imagine([(0, 350), (0, 10)]) == [[1, 0]]
  expect imagine([(0, 90), (0, 90), (1, 80)]) == [[0, 1, 2]]
}

// The rule as the notes word it, with no animal ever put away.
fn model(sounds: [(Size, Bearing)]) -> List<List<Int>> {
  var groups = List<List<Int>>()
  for id in List.filled_by(sounds.size, id => Int(id)).sorted_by(id => sounds[id]) {
    (beat, bearing) = sounds[id]
    suits = groups.find_where(
      group => group.any(other => beat - sounds[other].0 <= 2) and group.all(other => {
        apart = (bearing - sounds[other].1).abs()
        min(apart, 360 - apart) <= 45 and beat - sounds[other].0 <= 7
      })
    )
    if suits is some(index) { groups[index].push(id) } else { groups.push([id]) }
  }

  groups.sorted()
}

type Pause = Int where 0 <= it <= 3
type Direction = Int where -4 <= it <= 4

test "merging agrees with a plain model" (steps: List<(Pause, Direction)>) {
  var sounds = List<(Size, Bearing)>(), beat = 0
  for (pause, direction) in steps {
    beat += pause
    sounds.push((beat, (15 * direction).floor_mod(360)))
  }

  expect imagine(sounds) == model(sounds)
}
