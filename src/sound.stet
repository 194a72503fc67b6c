// How a noise gets to a listener, and what's left of it when it does.
import ./ground { Bearing, Spot, Terrain }

// What an ear can tell about the sort of sound.
pub type Kind = step | rustle | voice | chewing

// How large a sound seems, from a hedgehog's own 1 up to 3.
pub type Heft = Int where 1 <= it <= 3

pub table Source | kind: Kind | volume: Size | heft: Heft {
  grass_step     | :step      | 3            | 1
  leaf_step      | :step      | 7            | 2
  grass_rustle   | :rustle    | 7            | 1
  leaf_rustle    | :rustle    | 11           | 3
  snuffle        | :voice     | 6            | 1
  bucket_snuffle | :voice     | 12           | 3
  munch          | :chewing   | 5            | 1
}

pub fn step_on(terrain: Terrain) -> Source {
  if terrain is :leaves { :leaf_step } else { :grass_step }
}

pub fn rustle_on(terrain: Terrain) -> Source {
  if terrain is :leaves { :leaf_rustle } else { :grass_rustle }
}

// The noise that a hedgehog on the move made a beat before its next, on another square.
pub data LeadIn { source: Source, spot: Spot }

// What really happened. A later noise has a greater id.
pub data Noise { id: Size, beat: Size, source: Source, spot: Spot, lead_in: LeadIn? = none }

// All that a listener has to go on. It doesn't say who made the noise, or where they stood.
pub data Sound {
  id: Size,
  beat: Size,
  kind: Kind,
  heft: Heft,
  bearing: Bearing,
  runs_on_from: Kind? = none,  // its lead-in, if that reached the listener too
}

// A noise loses one unit of volume for each square, and more for each obstacle on the way.
pub fn loudness(source: Source, from: Spot, ear: Spot) -> Size {
  max(source.volume - ground.distance(from, ear) - muffling(from, ear), 0)
}

fn muffling(from: Spot, to: Spot) -> Size {
  ground.between(from, to).sum(spot => spot.terrain().muffling)
}

// How large a noise seems at the ear, or none if it doesn't get there. It takes a loudness of 3 to
// seem heavier than a hedgehog, and 5 to seem as heavy as can be.
pub fn heft_at(source: Source, from: Spot, ear: Spot) -> Heft? {
  Heft.of(min(source.heft, loudness(source, from, ear).ceil_div(2)))
}

spec fn volume_left(source: Source, from: Spot, ear: Spot) -> Int {
  obstacles = ground.between(from, ear).sum(spot => spot.terrain().muffling)
  source.volume - ground.distance(from, ear) - obstacles
}

// The rule as the notes word it, for claims. It's kept apart from the code above, which it checks.
pub spec fn is_heard_as(noise: Noise, ear: Spot, sound: Sound) -> Bool {
  left = volume_left(noise.source, noise.spot, ear)
  left > 0
    and sound.heft == min(noise.source.heft, if left >= 5 { 3 } else if left >= 3 { 2 } else { 1 })
    and sound.bearing == ground.bearing(ear, noise.spot)
    and (sound.id, sound.beat, sound.kind) == (noise.id, noise.beat, noise.source.kind)
    and if noise.lead_in is some(earlier) and volume_left(earlier.source, earlier.spot, ear) > 0 {
      sound.runs_on_from == earlier.source.kind
    } else {
      sound.runs_on_from is none
    }
}

pub fn hear(noise: Noise, ear: Spot) -> Sound? {
  // What arrives is the weakened noise, from its true direction.
  claim every sound: Sound { (result == sound) == is_heard_as(noise, ear, sound) }

  // A noise is heard exactly when distance and obstacles leave some of it. This checks
  // `loudness`, by which `Camper.listen` claims that an unheard noise leaves no trace.
  claim (result is not none) == (loudness(noise.source, noise.spot, ear) > 0)

  Sound {
    id: noise.id,
    beat: noise.beat,
    kind: noise.source.kind,
    heft: try heft_at(noise.source, noise.spot, ear),
    bearing: ground.bearing(ear, noise.spot),
    runs_on_from: match noise.lead_in {
      some(earlier) if loudness(earlier.source, earlier.spot, ear) > 0 => earlier.source.kind
      else => none
    },
  }
}
