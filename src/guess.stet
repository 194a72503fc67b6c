// How large an imagined animal seems, and what a camper takes it for.
import ./ground
import ./sound { Kind, Sound }

pub const min_stride = 8  // in degrees

pub table Creature | min_size: Size | title: Str           | plural: Str {
  mouse            | 0              | "a mouse"            | "mice"
  hedgehog         | 2              | "a hedgehog"         | "hedgehogs"
  raccoon          | 3              | "a raccoon"          | "raccoons"
  badger           | 4              | "a badger"           | "badgers"
  boar             | 6              | "a wild boar"        | "wild boar"
  bear             | 8              | "a bear"             | "bears"
  enormous         | 10             | "something enormous" | "enormous things"
}

pub type Weight = Int where 0 <= it <= 3  // the greatest heft among some sounds, or 0 if none

// `sounds_like_one` is set if one hedgehog could have made all of the animal's sounds.
pub data Guess { voice: Weight, tread: Weight, strides: Size, sounds_like_one: Bool }

pub fn Guess.sum_of_parts(self) -> Size { @voice + @tread + 2 * @strides }

// It takes more than one hedgehog to sound like a bear, so what sounds like one is capped at 7.
pub fn Guess.size(self) -> Size {
  if @sounds_like_one { min(@sum_of_parts(), Creature.bear.min_size - 1) } else { @sum_of_parts() }
}

pub fn Guess.creature(self) -> Creature {
  Creature.all.last_where(creature => creature.min_size <= @size()) else panic("a mouse has size 0")
}

// True if one hedgehog could have made both, for claims. It's kept apart from `takes_two`, which it
// checks.
pub spec fn could_follow(a: Sound, b: Sound) -> Bool {
  (a.beat != b.beat or a.id == b.id)
    and if b.beat == a.beat + 1 { a.bearing == b.bearing or b.runs_on_from == a.kind }
}

// The rule that `sounds_like_one` has to follow, for claims.
pub spec fn should_sound_like_one(sounds: [Sound]) -> Bool {
  every a in sounds {
    every b in sounds { could_follow(a, b) }
  }
}

// True if this is the greatest heft among the sounds of these two kinds, or 0 if there are none.
spec fn is_heaviest(weight: Int, sounds: [Sound], one: Kind, other: Kind) -> Bool {
  (every sound in sounds {
    if sound.kind == one or sound.kind == other { sound.heft <= weight }
  })
    and (weight == 0 or any sound in sounds {
      (sound.kind == one or sound.kind == other) and sound.heft == weight
    })
}

// True if this many strides lead up to the sound at `last`, all going the same way.
spec fn ends_run(sounds: [Sound], last: Int, count: Int, sweep: Sweep) -> Bool {
  require 0 <= last < sounds.size

  count <= 0 or any earlier in 0..last {
    is_stride(sounds[earlier], sounds[last], sweep) and ends_run(sounds, earlier, count - 1, sweep)
  }
}

spec fn has_run(sounds: [Sound], count: Int, sweep: Sweep) -> Bool {
  count <= 0 or any last in 0..sounds.size { ends_run(sounds, last, count, sweep) }
}

// True if the guess has the deepest voice, the heaviest tread and the longest run of strides among
// all of these sounds, however many there are. Its size is their sum, or 7 if that's less and the
// sounds could be one hedgehog's.
pub spec fn is_measure_of(opinion: Guess, sounds: [Sound]) -> Bool {
  sum = opinion.voice + opinion.tread + 2 * opinion.strides
  is_heaviest(opinion.voice, sounds, :voice, :chewing)
    and is_heaviest(opinion.tread, sounds, :step, :rustle)
    and has_every_stride(opinion, sounds)
    and opinion.size() == if should_sound_like_one(sounds) { min(sum, 7) } else { sum }
}

spec fn has_every_stride(opinion: Guess, sounds: [Sound]) -> Bool {
  every count: Int {
    (count <= opinion.strides)
      == (has_run(sounds, count, :clockwise) or has_run(sounds, count, :anticlockwise))
  }
}

// Judges the sounds of one animal, which are in the order that they were heard.
pub fn judge(sounds: [Sound]) -> Guess {
  claim is_measure_of(result, sounds)

  var voice: Weight = 0, tread: Weight = 0
  for sound in sounds {
    match sound.kind {
      :voice | :chewing => voice = max(voice, sound.heft)
      :step | :rustle => tread = max(tread, sound.heft)
    }
  }

  longest = max(strides(sounds, :clockwise), strides(sounds, :anticlockwise))
  Guess { voice, tread, strides: longest, sounds_like_one: sounds_like_one(sounds) }
}

fn sounds_like_one(sounds: [Sound]) -> Bool {
  claim result == should_sound_like_one(sounds)

  not sounds.any(first => sounds.any(next => takes_two(first, next)))
}

// One hedgehog can't make two noises at once, or change places between two without being heard to.
fn takes_two(first: Sound, next: Sound) -> Bool {
  if next.beat == first.beat { return next.id != first.id }
  next.beat == first.beat + 1 and next.bearing != first.bearing and next.runs_on_from != first.kind
}

type Sweep = clockwise | anticlockwise

// The most strides that follow one another, all going the same way round the tent.
fn strides(sounds: [Sound], sweep: Sweep) -> Size {
  claim every count: Int { (count <= result) == has_run(sounds, count, sweep) }

  var ending_at = List<Size>(), most: Size = 0
  for index, sound in sounds {
    invariant every last in 0..index {
      every count: Int {
        (count <= ending_at[last]) == ends_run(sounds, last, count, sweep)
      }
    }

    invariant every last in 0..index { ending_at[last] <= most }
    invariant most == 0 or any last in 0..index { ending_at[last] == most }

    var run: Size = 0
    for earlier in 0..index {
      invariant every at in 0..earlier {
        if is_stride(sounds[at], sound, sweep) { ending_at[at] < run }
      }

      invariant run == 0 or any at in 0..earlier {
        is_stride(sounds[at], sound, sweep) and ending_at[at] + 1 == run
      }

      if is_stride(sounds[earlier], sound, sweep) { run = max(run, ending_at[earlier] + 1) }
    }

    ending_at.push(run)
    most = max(most, run)
  }

  most
}

fn is_stride(from: Sound, to: Sound, sweep: Sweep) -> Bool {
  spec round = if sweep is :clockwise {
    to.bearing - from.bearing
  } else {
    from.bearing - to.bearing
  }

  // The claims above share this function with the code, so it's checked against README.md's own
  // numbers. Half a turn goes neither way, and no animal is that wide.
  claim if round.abs() != 180 {
    result
      == (from.kind is :rustle
        and to.kind is :rustle
        and to.beat - from.beat == 1
        and 8 <= (round + 360) % 360 < 180)
  }

  if from.kind is not :rustle or to.kind is not :rustle or to.beat != from.beat + 1 { return false }
  turn = ground.turn(from.bearing, to.bearing)
  match sweep {
    :clockwise => turn >= min_stride
    :anticlockwise => turn <= -min_stride
  }
}
