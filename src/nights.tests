// Whole nights of random play all over the campground, beside a plain model. The players only type
// commands, and the log is checked in the words that they read.
import random { Rng }
import ./camp { Camp, Hedgehog, Order }
import ./camper { Person }
import ./command
import ./ground { Heading }
import ./model_camp { Model }
import ./narrate
import ./view

type Twins { real: Camp = Camp.new(), plain: Model = model_camp.dusk(1), may_scurry: Bool }

fn Twins.join(edit self, name: Str) {
  @real.join(name)
  @plain.join(name)
}

fn Twins.leave(edit self, name: Str) {
  @real.leave(name)
  @plain.leave(name)
}

fn Twins.type_in(edit self, name: Str, line: Str) {
  :order(order) = command.parse(line) else panic("not an order")
  for event in @real.obey(name, order) { _ = narrate.notice(event) }
  @plain.obey(name, order)
}

fn Twins.tick(edit self) {
  (events, expected) = (@real.tick(), @plain.tick())
  expect events.filter(event => event is :guessed(_, _, _)).filter_map(narrate.notice) == expected
  expect @real.hedgehogs.map((name, me) => (name, as_typed(me)))
    == @plain.hedgehogs.map((name, me) => (name, me))
  expect @real.buckets == @plain.buckets
  expect @real.campers.map(owner => (owner.mood, owner.eaten_by))
    == @plain.campers.map(owner => (owner.mood, owner.eaters))
  expect (@real.night, @real.phase is :night) == (@plain.night, @plain.morning_left == 0)

  news = events.filter_map(narrate.notice)
  if @plain.morning_left != 20 { return }
  expect news.last() is some(told)
    and told.audience is :everyone
    and told.text.ends_with("\n{@plain.summary()}\n{@plain.after_log()}")
  for name in @plain.hedgehogs.keys() { @check_score(name) }
  expect view.log(@real, none) == "{@plain.summary()}\n"
  for listener in @plain.campers {
    expect view.log(@real, listener.person) == listener.log(is_brief: false)
  }
}

fn Twins.sleep_until_night(edit self, night: Int) {
  while @real.night < night {
    for name in @real.hedgehogs.keys() { @type_in(name, "sleep") }
    @tick()
  }
}

fn Twins.check_score(self, name: Str) { expect view.score(@real, name) == @plain.score(name) }

fn Twins.check_look(self, name: Str) {
  if @plain.morning_left > 0 { return }
  lines = view.look(@real, name).lines()
  expect lines.filter_map(line => line.cut_text("Hides").1.map(rest => "Hides{rest}\n"))
    == @plain.campers.map(listener => listener.nerve_line())
  expect lines.filter(line => line.contains("Wise to")).map(line => "{line}")
    == @plain.campers.filter_map(listener => listener.wise_line())
}

fn as_typed(me: Hedgehog) -> Hedgehog {
  Hedgehog {
    ..me,
    plan: me.plan.map(action => if action is :lurk | :keep_eating { :eat } else { action }),
  }
}

// Something that a player might type while out to scare this camper.
fn whim(edit rng: Rng, game: Camp, target: Person) -> Text {
  stage = stage_for(edit rng, game, target)
  heading = Heading.all[rng.below(8)].short
  match rng.below(32) {
    0..=2 => "go bucket, wear, go {stage}, snuffle"
    3..=6 => "go {stage}, rustle, snuffle"
    7..=10 => "rustle {rng.between(1, 4)}"
    11..=13 => "snuffle, wait, rustle"
    14..=16 => "rustle, {heading}, rustle"
    17..=18 => "go {target.name}, eat"
    19 => "go {target.name}, eat, go {stage}"
    20 => "go {ground.spots()[rng.below(390)].label()}, snuffle"
    21 => ["go bush", "go leaves", "go burrow", "wait 59"][rng.below(4)]
    22 => ["drop, snuffle", "wear, snuffle", "eat, rustle"][rng.below(3)]
    23..=24 => "ready wait {rng.between(1, 4)}, rustle, snuffle"
    25 => "cue"
    26..=27 => "curl"
    28 => "stop"
    29 => "sleep"
    else => "wait {rng.between(1, 6)}"
  }
}

// The same, for a player who feels like scurrying.
fn dash(edit rng: Rng, game: Camp, target: Person) -> Text {
  stage = stage_for(edit rng, game, target)
  heading = Heading.all[rng.below(8)].short
  match rng.below(6) {
    0 => "scurry {heading} {rng.between(1, 9)}"
    1 => "go bucket, wear, go {stage}, snuffle, rustle, scurry {heading}"
    2 => "go {stage}, rustle, scurry {heading} 3, snuffle"
    3 => "go {stage}, rustle, {heading}, scurry {heading}"
    4 => "scurry {heading} 2, wait, snuffle, scurry {Heading.all[rng.below(8)].name} 2"
    else => "ready wait {rng.between(1, 4)}, scurry {heading} 2"
  }
}

// Some dry leaves near this camper's tent.
fn stage_for(edit rng: Rng, game: Camp, target: Person) -> Text {
  tent = game.campers[Int(target)].pitch.tent
  stages = ground.covered_by(:leaves).sorted_by(spot => ground.distance(spot, tent))
  stages[rng.below(6)].label()
}

fn Twins.play_beat(edit self, edit rng: Rng, cast: [Text], target: Person) {
  for name in cast {
    if rng.chance(0.003) {
      @leave(name)
      @join(name)
    }

    if rng.chance(if @real.hedgehog(name).plan.is_empty() { 0.6 } else { 0.04 }) {
      is_dash = @may_scurry and rng.chance(0.4)
      line = if is_dash { dash(edit rng, @real, target) } else { whim(edit rng, @real, target) }

      // Otherwise a small cast's night would seldom last.
      if line != "sleep" or cast.size > 2 or @real.beat > 300 { @type_in(name, line) }
    }
  }

  @tick()
}

// Plays the given night from dusk to the next dusk, and returns all of its log.
fn play_night(seed: u32, night: Int, cast_size: Size, may_scurry: Bool) -> Text {
  var twins = Twins { may_scurry }, rng = random.new(seed)
  cast = List.filled_by(cast_size, number => "hog{Char(u8(97 + number))}")
  for name in cast { twins.join(name) }
  twins.sleep_until_night(night)
  first_target = rng.below(4)
  while twins.real.night == night {
    twins.play_beat(edit rng, cast, Person.all[(first_target + twins.real.beat / 90) % 4])
  }

  Person.all.map(person => view.log(twins.real, person)).join("")
}

type Night = Int where 1 <= it <= 5
type CastSize = Int where 2 <= it <= 8

test "however hedgehogs play, players read what a plain model says" (
  seed: u32,
  night: Night,
  cast_size: CastSize,
) {
  set_time_limit(120s)
  _ = play_night(seed, night, cast_size, may_scurry: each(false, true))
}

// Plays a stay and the first two nights of the next. Everyone goes to bed early, in mid-raid.
fn play_stay(seed: u32, cast_size: Size, may_scurry: Bool) {
  var twins = Twins { may_scurry }, rng = random.new(seed)
  cast = List.filled_by(cast_size, number => "hog{Char(u8(122 - number))}")
  for name in cast { twins.join(name) }
  for night in 1..=6 {
    target = Person.all[rng.below(2)]
    for _ in 0..rng.between(20, 60) { twins.play_beat(edit rng, cast, target) }
    twins.check_look(cast[0])
    twins.check_score(cast[0])
    twins.sleep_until_night(night + 1)
  }
}

test "from one night to the next, players read what a plain model says" (
  seed: u32,
  cast_size: CastSize,
) {
  set_time_limit(120s)
  play_stay(seed, cast_size, may_scurry: each(false, true))
}

test "a lone hedgehog is never a bear, on any night" (seed: u32, night: Night) {
  set_time_limit(120s)
  log = play_night(seed, night, 1, may_scurry: each(false, true))
  expect not log.contains("bear") and not log.contains("enormous")
}

test "a crowd's night has every kind of line for the model to check" {
  log = play_night(3, each(1..=4), 12, may_scurry: false)
  for phrase in [
    "a mouse", "a bear", "enormous", "strides", "chewing", "others.", "rolled over", "a flashlight",
    "and hid", "and fled", "mouse. It was", "again, and brought", "again. It was",
  ] {
    expect log.contains(phrase)
  }
}
