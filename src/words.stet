// Phrases that the live commentary, the map and the morning log have in common.
import ./ground { Bearing }
import ./guess { Guess }
import ./mind { Animal }
import ./sound { Heft, Kind }

// Joins items as in "a, b and c".
pub fn list(items: [Text]) -> Text {
  match items {
    [] => "nothing"
    [only] => only
    else => "{items[..items.size - 1].join(", ")} and {items[items.size - 1]}"
  }
}

// The same, but it only counts the rest of a crowd.
pub fn names(all: [Text]) -> Text {
  if all.size <= 5 { list(all) } else { "{all[..4].join(", ")} and {all.size - 4} others" }
}

// The night begins at 23:00, and a beat is a minute.
pub fn time(beat: Size) -> Text {
  "{((23 + beat / 60) % 24).zero_pad(2)}:{(beat % 60).zero_pad(2)}"
}

pub fn direction(bearing: Bearing) -> Text { ground.nearest_heading(bearing).name }

// Names the heaviest sound of each kind, any strides, and the last sound's direction.
pub fn description(animal: Animal, opinion: Guess) -> Text {
  var phrases = List<Text>()
  for kind in Kind.all {
    heft =
      animal.sounds.filter(sound => sound.kind == kind).map(sound => sound.heft).max() else continue
    phrases.push(phrase(kind, heft))
  }

  if opinion.strides > 0 {
    phrases.push(opinion.strides.with_noun("long stride", "long strides"))
  }

  "{list(phrases)} to the {direction(animal.last().bearing)}"
}

table phrase(kind: Kind, heft: Heft) -> Str {
  :step    | 1 => "pattering"
  :step    | _ => "heavy steps"
  :rustle  | 1 => "a light rustle"
  :rustle  | 2 => "a loud rustle"
  :rustle  | _ => "a great crashing"
  :voice   | 1 => "snuffling"
  :voice   | 2 => "a throaty grunt"
  :voice   | _ => "a deep growl"
  :chewing | _ => "chewing"
}
