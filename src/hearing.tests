// What must make no difference to a camper. Each test plays one random act in two ways, and
// compares the two camps, so it needs no model of what the camper ought to make of it.
import random { Rng }
import ./camp { Camp, Hedgehog }
import ./camper { Person }
import ./event { Event }
import ./ground { Heading, Spot }
import ./narrate
import ./plan { Action }
import ./helpers { camp_with, run }

type CastSize = Int where 2 <= it <= 6

fn tent_of(person: Person) -> Spot { Camp.new().campers[Int(person)].pitch.tent }

// Hedgehogs within earshot of a tent or just beyond it, each with a plan. None eats or handles a
// bucket, since the order of joining settles who gets those.
fn random_cast(edit rng: Rng, tent: Spot, size: CastSize, beats: Size) -> List<(Text, Hedgehog)> {
  nearby =
    ground.spots().filter(spot => spot.terrain().is_walkable and ground.distance(spot, tent) <= 8)
  List.filled_by(
    size,
    number => (
      "hog{Char(u8(97 + number))}",
      Hedgehog {
        spot: nearby[rng.below(nearby.size)],
        wears_bucket: rng.chance(0.5),
        plan: List.filled_by(beats, _ => random_action(edit rng)),
      },
    ),
  )
}

fn random_action(edit rng: Rng) -> Action {
  heading = Heading.all[rng.below(8)]
  [Action.wait, :snuffle, :rustle, :step(heading), :scurry(heading)][rng.below(5)]
}

// The hedgehogs join in the order of the list.
fn camp_of(cast: [(Text, Hedgehog)]) -> Camp {
  var game = camp_with([])
  for (name, hedgehog) in cast {
    game.join(name)
    game.hedgehog(name) = hedgehog
  }

  game
}

// Each guess, as the news would put it, with the bearings of its sounds and who made them.
fn opinions(events: [Event]) -> List<(Text?, List<Int>, List<Text>)> {
  events.filter_map(event => {
    :guessed(_, verdict, makers) = event else return none
    bearings = verdict.animal.sounds.map(heard => Int(heard.bearing))
    (narrate.notice(event).map(told => copy told.text), bearings, makers.sorted())
  })
}

test "campers guess and learn the same, in whatever order the hedgehogs joined" (
  seed: u32,
  size: CastSize,
) {
  var rng = random.new(seed)
  var cast = random_cast(edit rng, tent_of(each(Person.all)), size, beats: 20)
  var one = camp_of(cast)
  rng.shuffle(edit cast)
  var other = camp_of(cast)
  for _ in 0..22 {
    expect opinions(run(edit one, 1)) == opinions(run(edit other, 1))
    expect one.campers.map(listener => (listener.mood, listener.scares, listener.flees_at))
      == other.campers.map(listener => (listener.mood, listener.scares, listener.flees_at))
  }

  expect one.scores.standings(1) == other.scores.standings(1)
}
