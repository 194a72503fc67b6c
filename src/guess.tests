import random
import ./ground { Bearing }
import ./sound { Heft, Kind }

fn heard(kind: Kind, heft: Heft, beat: Size = 0, bearing: Bearing = 0) -> Sound {
  Sound { id: 0, beat, kind, heft, bearing }
}

fn strides_in(rustles: [(Size, Bearing)]) -> Int {
  judge(rustles.map(((beat, bearing)) => heard(:rustle, 1, beat, bearing))).strides
}

test "the deepest voice and the heaviest tread add up, and repeating them adds nothing" {
  expect judge([heard(:step, 1)]).creature() == :mouse
  expect judge([heard(:step, 1), heard(:voice, 1)]).creature() == :hedgehog
  expect judge([heard(:voice, 3), heard(:voice, 3), heard(:chewing, 1)]).creature() == :raccoon
  expect judge([heard(:step, 2), heard(:voice, 3)]).creature() == :badger
  expect judge([heard(:rustle, 3), heard(:step, 2), heard(:voice, 3)]).creature() == :boar
}

test "a stride makes a bear, and two make something enormous" {
  bear = [heard(:voice, 3), heard(:rustle, 3, 0, 10), heard(:rustle, 3, 1, 20)]
  expect judge(bear[..]).creature() == :bear
  expect judge(bear[..] + [heard(:rustle, 1, 2, 30)]).creature() == :enormous
}

test "strides are rustles a beat apart, each further round the same way" {
  expect strides_in([(0, 350), (1, 358), (2, 6)]) == 2
  expect strides_in([(0, 40), (1, 30), (2, 20), (3, 10)]) == 3
  expect strides_in([(0, 10), (1, 30), (2, 10), (3, 30)]) == 1
  expect strides_in([(0, 10), (1, 17)]) == 0
  expect strides_in([(0, 10), (0, 30)]) == 0
  expect strides_in([(0, 10), (2, 30)]) == 0
  expect judge([heard(:step, 2, 0, 10), heard(:step, 2, 1, 30)]).strides == 0
}

test "a rustle out of turn doesn't spoil a stride" {
  expect strides_in([(0, 10), (1, 45), (1, 20), (2, 5), (2, 30)]) == 2
}

// Rustles from beat 1 on, each 9 degrees further round and running on from the last.
fn dash(tread: Heft, rustles: Size) -> List<Sound> {
  List.filled_by(rustles, index => Sound {
    ..heard(:rustle, tread, index + 1, 9 * index),
    id: index + 1,
    runs_on_from: if index > 0 { :rustle } else { none },
  })
}

fn size_alone(voice: Weight, tread: Heft, rustles: Size) -> Size {
  var sounds = dash(tread, rustles)
  if voice > 0 { sounds.insert(0, heard(:voice, voice)) }
  judge(sounds).size()
}

// What sounds like one hedgehog is the sum of its parts, up to 7.
test size_alone {
  0, 3, 2 => 5
  0, 3, 3 => 7
  0, 3, 4 => 7
  0, 1, 4 => 7
  0, 1, 6 => 7
  1, 3, 2 => 6
  1, 3, 3 => 7
  3, 2, 2 => 7
  3, 3, 2 => 7
}

test "every stride counts once there's a sound that the same hedgehog couldn't have made" {
  at_once = heard(:voice, 3, 3, 18)
  from_elsewhere = heard(:voice, 3, 4, 17)
  expect judge(dash(3, 3) + [each(at_once, from_elsewhere)]).size() == 10

  from_its_last_square = heard(:voice, 3, 4, 18)
  after_time_to_move = heard(:voice, 3, 5, 27)
  expect judge(dash(3, 3) + [each(from_its_last_square, after_time_to_move)]).size() == 7
}

type Length = Int where 1 <= it <= 8

// Mostly one hedgehog's dash round the tent, and now and then a sound that it couldn't have made.
fn random_sounds(seed: u32, length: Length) -> List<Sound> {
  var rng = random.new(seed), sounds = List<Sound>(), beat = 0, bearing = 0
  for id in 0..length {
    if rng.chance(0.9) { beat += 1 }
    if rng.chance(0.8) { bearing += 9 }
    kind = if rng.chance(0.7) { Kind.rustle } else { Kind.all[rng.below(4)] }
    runs_on_from = if rng.chance(0.9) { sounds.last()?.kind } else { none }
    sounds.push(Sound { id, beat, kind, heft: rng.between(1, 3), bearing, runs_on_from })
  }

  sounds
}

test "no sound makes an animal smaller or costs it a stride, by being there or by being heavy" (
  seed: u32,
  length: Length,
) {
  sounds = random_sounds(seed, length)
  whole = judge(sounds)
  for index in 0..length {
    var without = copy sounds, lighter = copy sounds
    _ = without.remove(index)
    lighter[index].heft = 1
    for lesser in [judge(without), judge(lighter)] {
      expect lesser.size() <= whole.size() and lesser.strides <= whole.strides
    }
  }
}
