// How large an imagined animal seems, and what a camper takes it for.
import ./ground
import ./sound { Sound }

pub const min_stride = 8  // in degrees

pub table Creature | min_size: Size | title: Str           | plural: Str {
  mouse            | 0              | "a mouse"            | "mice"
  hedgehog         | 2              | "a hedgehog"         | "hedgehogs"
  raccoon          | 3              | "a raccoon"          | "raccoons"
  badger           | 4              | "a badger"           | "badgers"
  boar             | 6              | "a wild boar"        | "wild boar"
  bear             | 8              | "a bear"             | "bears"
  enormous         | 10             | "something enormous" | "enormous things"
}

pub type Weight = Int where 0 <= it <= 3  // the greatest heft among some sounds, or 0 if none

pub data Guess { voice: Weight, tread: Weight, strides: Size }

pub fn Guess.size(self) -> Size { @voice + @tread + 2 * @strides }

pub fn Guess.creature(self) -> Creature {
  Creature.all.last_where(creature => creature.min_size <= @size()) else panic("a mouse has size 0")
}

// True if no rustle was followed, a beat later, by one from somewhere else. That's so for a lone
// hedgehog, which needs a beat to move.
spec fn could_be_alone(sounds: [Sound]) -> Bool {
  every a in sounds {
    every b in sounds {
      if a.kind is :rustle and b.kind is :rustle and b.beat == a.beat + 1 { a.bearing == b.bearing }
    }
  }
}

// Judges the sounds of one animal, which are in the order that they were heard.
pub fn judge(sounds: [Sound]) -> Guess {
  claim if could_be_alone(sounds) { result.size() < Creature.bear.min_size }

  var voice: Weight = 0, tread: Weight = 0
  for sound in sounds {
    match sound.kind {
      :voice | :chewing => voice = max(voice, sound.heft)
      :step | :rustle => tread = max(tread, sound.heft)
    }
  }

  Guess { voice, tread, strides: max(strides(sounds, :clockwise), strides(sounds, :anticlockwise)) }
}

type Sweep = clockwise | anticlockwise

// The most strides that follow one another, all going the same way round the tent.
fn strides(sounds: [Sound], sweep: Sweep) -> Size {
  claim if could_be_alone(sounds) { result == 0 }

  var ending_at = List<Size>(), most: Size = 0
  for index, sound in sounds {
    var run: Size = 0
    for earlier in 0..index {
      if is_stride(sounds[earlier], sound, sweep) { run = max(run, ending_at[earlier] + 1) }
    }

    ending_at.push(run)
    most = max(most, run)
  }

  most
}

fn is_stride(from: Sound, to: Sound, sweep: Sweep) -> Bool {
  if from.kind is not :rustle or to.kind is not :rustle or to.beat != from.beat + 1 { return false }
  turn = ground.turn(from.bearing, to.bearing)
  match sweep {
    :clockwise => turn >= min_stride
    :anticlockwise => turn <= -min_stride
  }
}
