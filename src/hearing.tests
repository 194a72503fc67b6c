// What must make no difference to a camper. Each test plays one random act in two ways, and
// compares the two camps, so it needs no model of what the camper ought to make of it.
import random { Rng }
import ./camp { Camp, Hedgehog }
import ./camper { Person, Reaction }
import ./event { Event }
import ./ground { Heading, Spot }
import ./guess { Guess }
import ./narrate
import ./plan { Action }
import ./sound { Sound, Source }

type CastSize = Int where 2 <= it <= 6

fn tent_of(person: Person) -> Spot { Camp.new().campers[Int(person)].pitch.tent }

// Hedgehogs within earshot of a tent or just beyond it, each with a plan. None eats or handles a
// bucket, since the order of joining settles who gets those.
fn random_cast(edit rng: Rng, tent: Spot, size: CastSize, beats: Size) -> List<(Text, Hedgehog)> {
  nearby =
    ground.spots().filter(spot => spot.terrain().is_walkable and ground.distance(spot, tent) <= 8)
  List.filled_by(
    size,
    number => (
      "hog{Char(u8(97 + number))}",
      Hedgehog {
        spot: nearby[rng.below(nearby.size)],
        wears_bucket: rng.chance(0.5),
        plan: List.filled_by(beats, _ => random_action(edit rng)),
      },
    ),
  )
}

fn random_action(edit rng: Rng) -> Action {
  heading = Heading.all[rng.below(8)]
  [Action.wait, :snuffle, :rustle, :step(heading), :scurry(heading)][rng.below(5)]
}

// The hedgehogs join in the order of the list.
fn camp_of(cast: [(Text, Hedgehog)]) -> Camp {
  var game = Camp.new()
  for (name, hedgehog) in cast {
    game.join(name)
    game.hedgehog(name) = hedgehog
  }

  game
}

// Each guess, as the news would put it, with the bearings of its sounds and who made them.
fn opinions(events: [Event]) -> List<(Text?, List<Int>, List<Text>)> {
  events.filter_map(event => {
    :guessed(_, verdict, makers) = event else return none
    bearings = verdict.animal.sounds.map(heard => Int(heard.bearing))
    (narrate.notice(event).map(told => copy told.text), bearings, makers.sorted())
  })
}

test "campers guess and learn the same, in whatever order the hedgehogs joined" (
  seed: u32,
  size: CastSize,
) {
  var rng = random.new(seed)
  var cast = random_cast(edit rng, tent_of(each(Person.all)), size, beats: 20)
  var one = camp_of(cast)
  rng.shuffle(edit cast)
  var other = camp_of(cast)
  for _ in 0..22 {
    expect opinions(one.tick()) == opinions(other.tick())
    expect one.campers.map(listener => (listener.mood, listener.scares, listener.flees_at))
      == other.campers.map(listener => (listener.mood, listener.scares, listener.flees_at))
  }

  expect one.scores.standings(1) == other.scores.standings(1)
}

// If a hedgehog's next action won't reach this tent, it gets where it's going without a noise.
fn hush(edit me: Hedgehog, buckets: [Spot], tent: Spot) {
  action = copy (me.plan.first() else return)
  to = if action is :step(heading) | :scurry(heading) {
    me.spot.step(heading) else return
  } else {
    me.spot
  }

  source: Source = match action {
    :step(_) => sound.step_on(to.terrain())
    :scurry(_) | :rustle => sound.rustle_on(to.terrain())
    :snuffle => if me.wears_bucket or buckets.has(to) { :bucket_snuffle } else { :snuffle }
    else => return
  }

  if sound.loudness(source, to, tent) > 0 { return }
  me.spot = to
  me.plan[0] = :wait
}

// All that one camper had to go on, but for the sounds' ids, and all that came of it.
fn impressions(events: [Event], person: Person) -> List<(List<Sound>, Guess, Reaction)> {
  events.filter_map(event => {
    :guessed(who, verdict, _) = event else return none
    sounds = verdict.animal.sounds.map(heard => Sound { ..heard, id: 0 })
    if who == person { (sounds, verdict.guess, verdict.reaction) } else { none }
  })
}

// The act has six beats, so that it's over before another camper's flashlight can stop it.
test "a camper hears and guesses the same, with or without the noises that don't reach the tent" (
  seed: u32,
  size: CastSize,
) {
  person = each(Person.all)
  var rng = random.new(seed)
  cast = random_cast(edit rng, tent_of(person), size, beats: 6)
  var noisy = camp_of(cast), hushed = camp_of(cast)
  for _ in 0..8 {
    for (name, _) in cast {
      hush(edit hushed.hedgehog(name), noisy.buckets, tent_of(person))
    }

    expect impressions(noisy.tick(), person) == impressions(hushed.tick(), person)
  }
}
