// Puts the camp's events into words, and decides who is told.
import ./camper { Mood, Person, Verdict }
import ./event { Event, Refusal, Snag }
import ./ground { Terrain }
import ./guess { Creature, Guess }
import ./morning { Report }
import ./plan
import ./score { Scores }
import ./sound { Source }
import ./stay
import ./words

pub type Audience = everyone | only(List<Text>)
pub data Notice { audience: Audience, text: Text }

// Returns none for an event that isn't worth interrupting a player's typing.
pub fn notice(event: Event) -> Notice? {
  match event {
    :finished(name, spot) => to(name, "You're at {spot.label()}, {footing(spot.terrain())}.")
    :snagged(name, snag) => to(name, excuse(snag))
    :refused(name, refusal) => to(name, objection(refusal))
    :performed(name, source) => to(name, performance(source))
    :wore_bucket(name) => to(name, "You wear the bucket like a very large hat.")
    :dropped_bucket(name) => to(name, "You back out of the bucket.")
    :ate(name, owner, 0) => to_all("{name} eats the last of {owner.title}'s {owner.snacks}!")
    :ate(_, _, _) => none
    :tucked_in(name, owner) =>
      to(name, "You tuck into {owner.title}'s {owner.snacks}. Munch, munch, munch...")
    :found_guarded(name, owner, left) =>
      to(name, "{owner.title} has a hand on the hamper, with {left} left. You need a scare.")
    :found_empty(name) => to(name, excuse(:no_snacks_here))
    :got_ready(name) => to_all("{name} is ready, and waiting for a cue.")
    :cued(caller, cast) => to_all("{caller} gives the cue to {words.names(cast)}.")
    :fell_asleep(name) => to_all("{name} dozes off. Morning comes early once everyone is asleep.")
    :dawn(report, scores) => to_all(daybreak(report.value, scores.value))
    :dusk(night) =>
      to_all("Night {night} falls. The campers have swapped pitches and restocked. Try: look")
    :curled(name) => to(name, "You curl up and think pine cone thoughts.")
    :lit_up(person, toward) =>
      to_all("{person.title}'s flashlight sweeps the {words.direction(toward)}.")
    :spotted(name, person) =>
      to_all("\"Oh, it's only a hedgehog. Shoo!\" {person.title} sends {name} back to the burrow.")
    :guessed(person, verdict, makers) => Notice {
      audience: match verdict.reaction {
        :search | :hide | :flee => :everyone
        :shrug => :only(makers)
        :carry_on if verdict.is_old_trick => :only(makers)
        :carry_on => return none
      },
      text: "* {hearing(person, verdict)}\n  {response(person, verdict)}",
    }
    :settled(person, ended) => to_all("{person.title} {calming(ended)}")
  }
}

fn to(name: Str, text: Str) -> Notice { Notice { audience: :only([name]), text } }

fn to_all(text: Str) -> Notice { Notice { audience: :everyone, text: "* {text}" } }

fn daybreak(report: Report, scores: Scores) -> Text {
  var text = "The sky pales, and the hedgehogs trundle home.\n{report.summary()}"
  text.add("\n{scores.standings(report.night)}")
  if stay.ends_after(report.night) {
    winners = scores.winners()
    bear = if winners.is_empty() { "nobody" } else { words.names(winners) }
    text.add("\n* The campers pack up. Bear of the stay: {bear}.")
  }

  text
}

pub fn footing(terrain: Terrain) -> Str {
  match terrain {
    :grass => "on soft grass"
    :leaves => "in dry leaves"
    :bush => "under a bush"
    :tree | :wall | :pond | :tent => panic("no hedgehog can stand there")
  }
}

fn excuse(snag: Snag) -> Text {
  match snag {
    :blocked => "There's no way through, so you stop."
    :no_bucket_here => "What bucket? Try: go bucket, wear"
    :buckets_all_taken => "Every bucket has a hedgehog in it already."
    :no_snacks_here => "There's nothing to eat here."
  }
}

fn objection(refusal: Refusal) -> Text {
  match refusal {
    :nobody_ready => "Nobody is waiting for a cue. Try: ready rustle"
    :daylight => "Not in broad daylight. Night will fall soon."
    :plan_too_long => "You can't remember more than {plan.max_actions} actions. Try: stop"
  }
}

fn performance(source: Source) -> Str {
  match source {
    :grass_rustle => "You rustle. Swish, swish."
    :leaf_rustle => "You thrash about in the dry leaves. CRASH, CRACKLE."
    :snuffle => "You snuffle. Snf, snf."
    :bucket_snuffle => "You snuffle into the bucket. HWOOORRGH."
    :grass_step | :leaf_step | :munch => panic("only a rustle or a snuffle is performed")
  }
}

fn hearing(person: Person, verdict: Verdict) -> Text {
  "{person.title} hears {words.description(verdict.animal, verdict.guess)}. [{sum(verdict.guess)}]"
}

// Shows the working, so that players can see what their act lacks.
fn sum(opinion: Guess) -> Text {
  strides = if opinion.strides > 0 { " + strides {2 * opinion.strides}" } else { "" }
  is_capped = opinion.size() < opinion.sum_of_parts()
  but = if is_capped { ", but it sounds like one hedgehog" } else { "" }
  "size {opinion.size()}: voice {opinion.voice} + tread {opinion.tread}{strides}{but}"
}

fn response(person: Person, verdict: Verdict) -> Text {
  deed = match verdict.reaction {
    :shrug => "rolls over."
    :search => "gropes for the flashlight! Curl up or get clear."
    :hide => "hides in the sleeping bag!"
    :flee => "bolts for the car!"
    :carry_on => "has other worries."
  }

  said = if verdict.is_old_trick { "Not that again." } else { remark(verdict.guess.creature()) }
  "\"{said}\" {person.title} {deed}"
}

table remark(creature: Creature) -> Str {
  :mouse    => "Only a mouse."
  :hedgehog => "Sounds like a hedgehog."
  :raccoon  => "Is that a raccoon?"
  :badger   => "That's a badger, at least."
  :boar     => "Nobody said there were wild boar here."
  :bear     => "Surely that was a bear."
  :enormous => "That is too big to be a bear."
}

fn calming(ended: Mood) -> Str {
  match ended {
    :searching(_, _) => "clicks off the flashlight."
    :hiding(_) => "peeks out of the sleeping bag, and listens."
    :fled(_) => "creeps back from the car, and listens."
    :listening => panic("listening never runs out")
  }
}
