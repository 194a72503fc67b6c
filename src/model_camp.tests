// A plain camp, written from README.md and NOTES.md. It works out for itself what noises the
// hedgehogs make, and plays those to plain campers. It takes only geometry and walks from `ground`.
import ./camp { Hedgehog, Order }
import ./camper { Person }
import ./ground { Spot }
import ./model_camper { Feat, Listener }
import ./narrate { Notice }
import ./plan { Action }
import ./sound { Source }

pub data Model {
  night: Int = 1,
  beat: Int = 0,
  morning_left: Int = 0,  // in beats, and 0 at night
  hedgehogs: Map<Text, Hedgehog> = Map(),
  campers: List<Listener>,
  buckets: List<Spot> = ground.buckets,
  earned: List<(Text, Feat)> = [],  // on the stay's earlier nights
}

pub fn dusk(night: Int) -> Model {
  Model {
    night,
    campers: Person.all.map(person => Listener { person, tent: pitch_of(person, night).tent }),
  }
}

fn pitch_of(person: Person, night: Int) -> ground.Pitch {
  ground.pitches[(Int(person) + night - 1) % 4]
}

pub fn Model.join(edit self, name: Str) { @hedgehogs[name] = Hedgehog {} }

pub fn Model.leave(edit self, name: Str) {
  @take_off_bucket(name)
  @hedgehogs.retain((other, _) => other != name)
}

fn Model.take_off_bucket(edit self, name: Str) {
  if @hedgehogs[name].wears_bucket { @buckets.push(@hedgehogs[name].spot) }
  @hedgehogs[name].wears_bucket = false
}

pub fn Model.obey(edit self, name: Str, order: Order) {
  if @morning_left > 0 { return }
  edit me = @hedgehogs[name]
  me.is_asleep = order is :sleep
  if order is :stop | :curl | :sleep { me.plan = [] }
  if order is :stop | :sleep { me.part = [] }
  if order is :curl | :sleep { me.is_curled = true }
  if order is :ready(actions) { me.part = actions }
  if order is :add_to_plan(actions) and me.plan.size + actions.size <= 60 {
    me.plan.extend(actions)
  }

  if order is not :cue { return }
  for other in @hedgehogs.keys() {
    edit actor = @hedgehogs[other]
    if not actor.part.is_empty() { actor = Hedgehog { ..actor, plan: actor.part, part: [] } }
  }
}

// Plays a beat, and returns the news of the campers' guesses.
pub fn Model.tick(edit self) -> List<Notice> {
  if @morning_left > 0 {
    @morning_left -= 1
    if @morning_left == 0 { @next_night() }
    return []
  }

  @beat += 1
  for name in @hedgehogs.keys() {
    action = copy (@hedgehogs[name].plan.first() else continue)
    if action is not :wait { @hedgehogs[name].is_curled = false }
    match @act(name, action) {
      :done => _ = @hedgehogs[name].plan.remove(0)
      :again => {}
      :impossible => @hedgehogs[name].plan = []
    }
  }

  var news = List<Notice>()
  for index in 0..4 {
    news.append(@campers[index].think(@beat))
    if @campers[index].mood is :searching(toward, until) and @beat >= until - 4 {
      @shine(@campers[index].tent, toward)
    }
  }

  is_all_asleep = not @hedgehogs.is_empty() and @hedgehogs.all((_, me) => me.is_asleep)
  if @beat == 360 or is_all_asleep or @campers.all(owner => owner.eaters.size == 20) {
    for index in 0..4 { news.append(@campers[index].think(@beat + 2)) }
    for name in @hedgehogs.keys() { @join(name) }
    @buckets = ground.buckets
    @morning_left = 20
  }

  news
}

fn Model.next_night(edit self) {
  var next = Model { ..dusk(@night + 1), hedgehogs: @hedgehogs }
  if @night % 4 != 0 {
    next.earned = @earnings()
    for index in 0..4 { next.campers[index].fled_from = @campers[index].fled_from }
  }

  self = next
}

type Outcome = done | again | impossible

fn Model.act(edit self, name: Str, action: Action) -> Outcome {
  me = copy @hedgehogs[name]
  match action {
    :wait => {}
    :step(heading) => @step_to(name, me.spot.step(heading) else return :impossible)
    :scurry(heading) => {
      @hedgehogs[name].spot = me.spot.step(heading) else return :impossible
      for edit listener in @campers { listener.has_cap = true }
      return @act(name, :rustle)
    }
    :go(goal) => {
      goals: List<Spot> = match goal {
        :spot(spot) => [spot]
        :hamper(person) => [pitch_of(person, @night).hamper]
        :bucket => if me.wears_bucket { [me.spot] } else { @buckets }
        :leaves => ground.spots().filter(spot => spot.terrain() is :leaves)
        :bush => ground.spots().filter(spot => spot.terrain() is :bush)
        :burrow => [ground.burrow]
      }

      if goals.has(me.spot) { return :done }
      @step_to(name, ground.next_step(me.spot, goals) else return :impossible)
      if not goals.has(@hedgehogs[name].spot) { return :again }
    }
    :snuffle => @sound(
      name,
      if me.wears_bucket or @buckets.has(me.spot) { :bucket_snuffle } else { :snuffle },
    )
    :rustle => @sound(name, if me.spot.terrain() is :leaves { :leaf_rustle } else { :grass_rustle })
    :wear => if not me.wears_bucket {
      _ = @buckets.remove(@buckets.find(me.spot) else return :impossible)
      @hedgehogs[name].wears_bucket = true
    }
    :drop => if me.wears_bucket { @take_off_bucket(name) } else { return :impossible }
    :eat | :lurk | :keep_eating => {
      person = Person.all.first_where(owner => pitch_of(owner, @night).hamper == me.spot)
        else return :impossible
      if @campers[Int(person)].eaters.size == 20 { return :done }
      if @campers[Int(person)].mood is not :hiding(_) | :fled(_) {
        return if me.plan.size == 1 { :again } else { :done }
      }

      @campers[Int(person)].eaters.push(name)
      @take_off_bucket(name)
      @sound(name, :munch)
      if @campers[Int(person)].eaters.size < 20 { return :again }
    }
  }

  :done
}

fn Model.step_to(edit self, name: Str, spot: Spot) {
  @hedgehogs[name].spot = spot
  @sound(name, if spot.terrain() is :leaves { :leaf_step } else { :grass_step })
}

fn Model.sound(edit self, name: Str, source: Source) {
  for edit listener in @campers { listener.hear(@beat, source, @hedgehogs[name].spot, name) }
}

fn Model.shine(edit self, tent: Spot, toward: Int) {
  for name, me in copy @hedgehogs {
    distance = ground.distance(tent, me.spot)
    if distance > 8 or model_camper.angle_between(toward, ground.bearing(tent, me.spot)) > 30 {
      continue
    }

    if me.spot.terrain() is :bush or (me.is_curled and distance > 1) { continue }
    if ground.between(tent, me.spot).any(spot => spot.terrain() is :bush | :tree | :wall | :tent) {
      continue
    }

    @take_off_bucket(name)
    @hedgehogs[name] = Hedgehog { is_asleep: me.is_asleep }
  }
}

// The log that everyone is shown at dawn.
pub fn Model.summary(self) -> Text {
  eaters = @campers.flat_map(owner => owner.eaters)
  "=== THE MORNING LOG, NIGHT {@night} ===\n"
    + @campers.map(listener => listener.log(is_brief: true)).join("")
    + "In all, {eaters.size} of 80 snacks disappeared{model_camper.shares(eaters)}.\n"
    + "For everything that one camper heard, try: log gus"
}

fn Model.earnings(self) -> List<(Text, Feat)> {
  @earned + @campers.flat_map(listener => listener.earnings())
}

table worth(feat: Feat) -> Int {
  :snack  => 1
  :hiding => 3
  :flight => 10
}

// Each name that has points, with its place and its row, from the top down.
fn Model.ranking(self) -> List<(Text, Int, Text)> {
  earnings = @earnings()
  names = Set.of(earnings.map(earning => earning.0)).keys().sorted()
  feats = names.map(
    name => (name, earnings.filter(earning => earning.0 == name).map(earning => earning.1))
  )
  var rows = List<(Text, Int, Text)>(), place = 0, points_above = 0
  for (name, own) in feats.sorted_by(pair => -pair.1.sum(worth)) {
    if own.sum(worth) != points_above { place = rows.size + 1 }
    points_above = own.sum(worth)
    counts = Feat.all.map(feat => "{feat.name}s {own.count(done => done == feat)}")
    rows.push((name, place, "{place}. {name} {own.sum(worth)} ({counts.join(", ")})"))
  }

  rows
}

// What `score` tells this player.
pub fn Model.score(self, asker: Str) -> Text {
  var text = "Scores, night {[4, 1, 2, 3][@night % 4]} of 4:\n"
  rows = @ranking()
  for index, (name, _, row) in rows {
    if index < 10 or name == asker { text.add("{row}\n") }
  }

  if rows.is_empty() { text + "Nobody has scored.\n" } else { text }
}

// What everyone is sent after the log at dawn.
pub fn Model.after_log(self) -> Text {
  first_ten = @score("").trim()
  if @night % 4 != 0 { return first_ten }
  first = @ranking().filter(row => row.1 == 1).map(row => row.0)
  bear = if first.is_empty() { "nobody" } else { model_camper.named(first) }
  "{first_ten}\n* The campers pack up. Bear of the stay: {bear}."
}
