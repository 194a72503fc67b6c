// Generated deeds near any tent on any night, checked against the rules in NOTES.md. Unlike the
// nights in nights.tests, these need no model, and one that fails is shrunk to a few deeds.
import ./camp { Camp }
import ./camper { Person }
import ./event { Event }
import ./ground { Heading }
import ./helpers {
  at, camp_with, guesses, play, sleep_until_morning, sleep_until_night, stage_near,
}
import ./morning { Report }
import ./narrate
import ./plan { Action }

type Player = ann | bo | cy

type Deed =
  | snuffle
  | rustle
  | step(Heading)
  | scurry(Heading)
  | eat
  | wear
  | drop
  | to_leaves
  | to_hamper
  | curl
  | rejoin

type Turn { deeds: List<(Player, Deed)> }

type Night = Int where 1 <= it <= 4
type Setting { night: Night, target: Person }

fn attempt(edit game: Camp, name: Str, deed: Deed, target: Person) {
  action: Action = match deed {
    :snuffle => :snuffle
    :rustle => :rustle
    :step(heading) => :step(heading)
    :scurry(heading) => :scurry(heading)
    :eat => :eat
    :wear => :wear
    :drop => :drop
    :to_leaves => :go(:leaves)
    :to_hamper => :go(:hamper(target))
    :curl => {
      _ = game.obey(name, :curl)
      return
    }
    :rejoin => {
      game.leave(name)
      return game.join(name)
    }
  }

  _ = game.obey(name, :add_to_plan([action]))
}

// Plays a night in which the cast takes on the deeds, and returns its report.
fn play_deeds(setting: Setting, cast: [Player], turns: [Turn]) -> Report {
  var game = camp_with(cast.map(player => player.name)), events = List<Event>()
  sleep_until_night(edit game, setting.night)
  _ = play(edit game, "ann", "go bucket, wear")
  stage = stage_near(game, setting.target)
  for player in cast { game.hedgehog(player.name).spot = at(stage[Int(player)]) }
  for turn in turns.first_items(100) + List.filled(20, Turn { deeds: [] }) {
    for (player, deed) in turn.deeds {
      attempt(edit game, cast[Int(player) % cast.size].name, deed, setting.target)
    }

    moods = game.campers.map(owner => owner.mood)
    for event in game.tick() {
      if event is :ate(_, owner, _) { expect moods[Int(owner)] is :hiding(_) | :fled(_) }
      events.push(event)
    }

    expect game.buckets.size + game.hedgehogs.count((_, hedgehog) => hedgehog.wears_bucket) == 3
    expect game.hedgehogs.all((_, hedgehog) => hedgehog.spot.terrain().is_walkable)
  }

  events.append(sleep_until_morning(edit game))
  for event in events { _ = narrate.notice(event) }

  report = (game.last_report else panic("morning has come")).value
  expect_true_report(report, events)
  report
}

fn expect_true_report(report: Report, events: [Event]) {
  for person in Person.all {
    entries = report.entries.filter(entry => entry.person == person)
    expect entries.map(entry => (entry.verdict.guess.creature(), entry.verdict.reaction))
      == guesses(events, person)
    ids = entries.flat_map(entry => entry.verdict.animal.sounds.map(heard => heard.id))
    expect Set.of(ids).size == ids.size
    expect report.eaten_by[Int(person)] == events.filter_map(event => {
      if event is :ate(name, owner, _) and owner == person { some(name) } else { none }
    })
  }
}

test "however three hedgehogs play, the log is true and no bucket is lost" (
  setting: Setting,
  turns: List<Turn>,
) {
  _ = play_deeds(setting, Player.all, turns)
}

test "however one hedgehog plays, nobody hears a bear" (setting: Setting, turns: List<Turn>) {
  expect play_deeds(setting, [:ann], turns).entries.all(entry => entry.verdict.guess.size() < 8)
}
