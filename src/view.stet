// The screens that a player can ask for.
import ./camp { Camp }
import ./camper { Camper, Person, stock }
import ./ground { Spot }
import ./narrate
import ./sound
import ./words

pub const help = """
  Each action takes one beat. Chain them with commas, and add a number to repeat one.
    n s e w ne nw se sw   take a step
    go PLACE              walk to a spot such as h4, to a camper's snacks (go gus),
                          or to the nearest bucket, leaves, bush or burrow
    snuffle               use your voice, which is far deeper in a bucket
    rustle                stamp about, which is far heavier in dry leaves
    scurry DIRECTION      move one square and rustle as you land, such as: scurry s
    wear, drop            take a bucket along with you, or leave it
    eat                   lie in wait at a hamper, and eat while its owner is scared
    wait                  keep quiet for a beat
  These happen at once:
    ready ACTIONS         learn a part, such as: ready wait, rustle
    cue                   start everyone who is ready, on the same beat
    stop                  forget your plan and your part
    curl                  forget your plan, and pass for a pine cone in a flashlight's beam
    sleep                 vote for morning
    log, log CAMPER       read the last morning log, in brief or in full
    score                 see who has the most points this stay
    look, who, say WORDS, help, quit
  How to be a bear:
    A camper takes noises for one animal if they come from about the same direction, close together.
    Its size is the deepest voice (up to 3), plus the heaviest tread (up to 3), plus 2 for each stride.
    A stride is a rustle one beat after another, a little further round the tent, so bring friends.
    A scurry can be part of a stride, but what sounds like just one hedgehog is never more than size 7.
    Footsteps count toward an animal's eight beats, so keep quiet for two beats before a cue.
    Distance, trees, bushes and walls make everything seem smaller.
  How campers learn:
    A scare makes a camper hide or flee, and is remembered until dawn. Look shows what each is wise to.
    An animal that's no larger than one of those, and ends within 45 degrees of it, is an old trick.
    That scares nobody, and may bring a flashlight. So be bigger, or come from another side.
    Campers stay for four nights. After a flight, it takes a larger size to make that camper flee again.
  How to score:
    A snack is 1 point. Everyone with a sound in a scare gets 3 if the camper hides, or 10 for a flight.
    Points go to your name. Whoever has the most after the fourth night is the bear of the stay.
    Then the scores and the campers' nerve start afresh.

  """

const legend: List<Text> = [
  "@ you",
  "& other hedgehogs",
  "P G M D tents",
  "$ snacks",
  "O burrow",
  "U bucket",
  "% dry leaves",
  "* bush",
  "Y tree",
  "# washhouse",
  "~ pond",
]

pub fn look(game: Camp, name: Str) -> Text {
  if game.phase is :morning(until) {
    return "It's morning, and you're in the burrow. Night falls in {beats(until - game.beat)}.\n"
  }

  here = game.hedgehog(name).spot
  clock = "Night {game.night}, {words.time(game.beat)}. Dawn is in {beats(camp.night_length - game.beat)}.\n"
  campers = game.campers
    .map(camper => status(camper, game.beat) + earshot(camper, here) + memory(camper))
    .join("")
  hat = if game.hedgehog(name).wears_bucket { ", wearing a bucket" } else { "" }
  "{clock}{map(game, here)}{campers}You're at {here.label()}, {narrate.footing(here.terrain())}{hat}.\n"
}

// A first raid that works alone from the burrow, on the most timid camper. In the morning it's for
// the coming night.
pub fn hint(game: Camp) -> Text {
  is_morning = game.phase is :morning(_)
  priya = game.campers[Int(Person.priya)]
  if not is_morning and priya.snacks_left() == 0 {
    return "Priya's snacks are gone, and the others are braver. See help for how to be a bear.\n"
  }

  if not is_morning and not priya.scares.is_empty() {
    return "Priya has had a scare tonight, so try something new. See look.\n"
  }

  tent = camp.pitch_of(:priya, if is_morning { game.night + 1 } else { game.night }).tent
  stage = ground.covered_by(:leaves).max_by(spot => sound.loudness(:leaf_rustle, spot, tent))
    else panic("there are leaves")
  wait = if is_morning { ", once night falls" } else { "" }
  bucket = if game.buckets.is_empty() { "" } else { "go bucket, wear, " }
  "Priya scares easily{wait}. Try: {bucket}go {stage.label()}, snuffle, rustle, go priya, eat\n"
}

fn beats(count: Int) -> Text { count.with_noun("beat", "beats") }

fn status(camper: Camper, beat: Size) -> Text {
  doing = match camper.mood {
    :listening => "is listening"
    :searching(toward, _) => "has a flashlight, pointing {words.direction(toward)}"
    :hiding(until) => "is hiding for {beats(until - beat)}"
    :fled(until) => "has fled for {beats(until - beat)}"
  }

  person = camper.person
  nerve = "Hides at size {person.hides_from.min_size}, flees at {camper.flees_at}."
  "{person.title.pad_end(5)} {doing}, with {camper.snacks_left()}/{stock} {person.snacks}. {nerve}\n"
}

// How large the best that can be done on this spot would seem to a camper.
fn earshot(camper: Camper, here: Spot) -> Text {
  tent = camper.pitch.tent
  voice = sound.heft_at(:bucket_snuffle, here, tent) else return ""
  tread = sound.heft_at(sound.rustle_on(here.terrain()), here, tent) else 0
  "      From here (bearing {ground.bearing(tent, here)}), a rustle is tread {tread} and a bucket is voice {voice}.\n"
}

fn memory(camper: Camper) -> Text {
  if camper.scares.is_empty() { return "" }
  scares = camper.scares.map(scare => "size {scare.size} at bearing {scare.bearing}")
  "      Wise to: {scares.join(", ")}.\n"
}

fn map(game: Camp, here: Spot) -> Text {
  var marks = Map<Spot, Text>()  // A later mark covers an earlier one.
  marks[ground.burrow] = "O"
  for camper in game.campers {
    marks[camper.pitch.tent] = camper.person.title[..1]
    if camper.snacks_left() > 0 { marks[camper.pitch.hamper] = "$" }
  }

  for bucket in game.buckets { marks[bucket] = "U" }
  for _, hedgehog in game.hedgehogs { marks[hedgehog.spot] = "&" }
  marks[here] = "@"

  var text = "   a b c d e f g h i j k l m n o p q r s t u v w x y z\n"
  for row, spots in ground.spots().chunks(ground.width).list() {
    text.add("{row + 1}".pad_start(2))
    for spot in spots {
      text.add(if marks.get(spot) is some(mark) { " {mark}" } else { " {spot.terrain().symbol}" })
    }

    if legend.get(row) is some(entry) { text.add("   {entry}") }
    text.add("\n")
  }

  text
}

pub fn who(game: Camp) -> Text {
  game.hedgehogs
    .map((name, hedgehog) => {
      readiness = if not hedgehog.part.is_empty() {
        ", ready for a cue"
      } else if hedgehog.is_asleep {
        ", asleep"
      } else {
        ""
      }

      "{name} is at {hedgehog.spot.label()}{readiness}.\n"
    })
    .join("")
}

pub fn score(game: Camp, name: Str) -> Text { "{game.scores.standings(game.night, name)}\n" }

pub fn log(game: Camp, camper: Person?) -> Text {
  report = game.last_report else return "There's no log until the first morning.\n"
  if camper is some(person) { report.in_full(person) } else { "{report.summary()}\n" }
}
