// The game itself. Players give their hedgehogs plans, and at each beat every hedgehog takes one
// action.
import ./camper { Camper, Mood, Person }
import ./event { Event, Snag }
import ./flashlight
import ./ground { Heading, Pitch, Spot }
import ./mind { Animal }
import ./morning { Entry, Report }
import ./plan { Action, Goal }
import ./score { Scores }
import ./sound { LeadIn, Noise, Sound, Source }
import ./stay
import ./truth { Fact, PastNight }
import ./guess

pub const night_length = 360  // in beats, each of which is a minute to the campers
const morning_length = 20

pub data Hedgehog {
  spot: Spot = ground.burrow,
  plan: List<Action> = [],
  part: List<Action> = [],  // what it will do at the next cue
  wears_bucket: Bool = false,
  is_curled: Bool = false,
  is_asleep: Bool = false,
}

// What a player can tell a hedgehog. It takes effect between two beats.
pub type Order = add_to_plan(List<Action>) | ready(List<Action>) | cue | stop | curl | sleep

// Who really made a noise. The campers never see this.
data Maker { name: Text, beat: Size }

pub type Phase = night | morning(until: Int)

pub type Camp {
  pub readonly night: Size = 1,
  pub readonly phase: Phase = :night,
  pub readonly beat: Size = 0,                          // since dusk
  pub readonly hedgehogs: Map<Text, Hedgehog> = Map(),  // in the order in which they came
  pub readonly campers: List<Camper>,                   // in the order of Person.all
  pub readonly buckets: List<Spot> = ground.buckets,    // those that nobody is wearing
  pub readonly last_report: Frozen<Report>? = none,
  pub readonly scores: Frozen<Scores> = Frozen.of(Scores.new()),  // for this stay
  entries: List<Frozen<Entry>> = [],                              // for the next report
  next_noise: Size = 0,
  makers: Map<Size, Maker> = Map(),                      // of recent noises, by id
  last_noises: Map<Text, Noise> = Map(),                 // of this beat or the last, by maker
  facts: ProofOnly<List<Fact>> = proof_only([]),         // every noise since dusk
  has_scurry: ProofOnly<Bool> = proof_only(false),       // whether anyone has scurried since dusk
  earlier: ProofOnly<List<PastNight>> = proof_only([]),  // the nights of this stay before this one
}
  // Each person has one place in the list, and one of the four pitches.
  claim @campers.size == 4 and every index, listener in @campers { Int(listener.person) == index }
  claim every listener in @campers { ground.pitches.has(listener.pitch) }
  // No two noises have the same id.
  claim @facts.size == @next_noise and every id, fact in @facts { fact.noise.id == id }
  // What a camper has guessed at, or is still imagining, is just what reached the tent, once each.
  claim every listener in @campers {
    every heard: Sound {
      truth.times_logged(@entries, listener.person, heard) + listener.mind.times_in_mind(heard)
        == truth.times_arrived(@facts, listener.person, listener.pitch.tent, heard)
    }
  }
  // A camper remembers just the scares that are in tonight's log, which only has what reached the
  // tent.
  claim every listener in @campers {
    listener.scares == camper.lessons(truth.verdicts_of(@entries, listener.person))
  }
  // The log blames the right hedgehogs.
  claim every entry in @entries { truth.names_its_makers(entry.value, @facts) }
  claim every id, maker in @makers { id < @facts.size and @facts[id].maker == maker.name }
  // A name has been paid once for each of its snacks and scares of this stay, and for nothing else.
  claim every name: Text {
    truth.is_earned(@scores.of(name), name, @earlier, @campers, @entries)
  }
  claim @night >= 1 and @earlier.size == (@night - 1) % 4
  claim every index, past in @earlier { past.number == @night - @earlier.size + index }
  // Nobody is imagining a sound from the future.
  claim every listener in @campers { listener.mind.is_up_to(@beat) }
  // A hedgehog that moves between two noises is heard to.
  claim truth.nobody_passes_for_two(@facts)
  claim every name, last in @last_noises {
    last.id < @facts.size and @facts[last.id].noise == last and @facts[last.id].maker == name
  }
  claim every fact in @facts {
    if fact.noise.beat >= @beat - 1 {
      @last_noises.get(fact.maker) is some(last)
        and (last == fact.noise or last.beat > fact.noise.beat)
    }
  }
  // Unless it scurries, a hedgehog needs a beat to move, so it can't take a stride by itself.
  claim @has_scurry or truth.nobody_strides_alone(@facts)
  claim every name, hedgehog in @hedgehogs { truth.has_stayed(@facts, name, hedgehog.spot, @beat) }
  claim every fact in @facts { fact.noise.beat <= @beat }
  // The next noise is new to every camper.
  claim every listener in @campers { listener.mind.next_id <= @next_noise }

// True if no camper has merged any of this beat's sounds yet.
spec fn Camp.is_mid_beat(self) -> Bool {
  every listener in @campers { mind.is_before(listener.mind.animals, @beat) }
}

// True if the hedgehog has yet to take this beat's action.
spec fn Camp.has_turn(self, name: Str) -> Bool {
  @is_mid_beat()
    and truth.has_been_quiet(@facts, name, @beat)
    and if @hedgehogs.get(name) is some(hedgehog) {
      truth.has_stayed(@facts, name, hedgehog.spot, @beat - 1)
    }
}

// True if this hedgehog's action has left each of the others its own turn.
spec fn keeps_other_turns(before: Camp, after: Camp, name: Str) -> Bool {
  every other: Text {
    if other != name and before.has_turn(other) { after.has_turn(other) }
  }
}

// True if the hedgehog has gone just where a step would, and has made one rustle there. Where no
// step goes, it has stayed put and made no noise. Either way, it's uncurled and keeps any bucket.
spec fn is_scurry(before: Camp, after: Camp, name: Str, heading: Heading) -> Bool {
  was = before.hedgehogs.get(name) else return false
  now = after.hedgehogs.get(name) else return false
  if now.is_curled or now.wears_bucket != was.wears_bucket { return false }
  to = was.spot.step(heading) else return now.spot == was.spot and after.facts == before.facts
  now.spot == to
    and after.facts.size == before.facts.size + 1
    and after.facts.last() is some(fact)
    and (fact.maker, fact.noise.spot, fact.noise.source)
      == (name, to, sound.rustle_on(to.terrain()))
}

// It takes more than one hedgehog to sound like a bear.
pub proof fn a_bear_takes_two(game: Camp, index: Int) {
  require 0 <= index < game.entries.size

  spec entry = game.entries[index]
  claim if entry.verdict.guess.size() >= 8 {
    any one in entry.makers {
      any other in entry.makers { one != other }
    }
  }

  // Each sound came from a real noise, and one hedgehog's noises never pass for those of two.
  tent = game.campers[Int(entry.person)].pitch.tent
  sounds = entry.verdict.animal.sounds
  is_made_of_real_noises(game, index)
  if every one in entry.makers {
    every other in entry.makers { one == other }
  } {
    prove every first in sounds {
      every next in sounds { guess.could_follow(first, next) }
    } by {
      truth.one_maker_sounds_like_one(game.facts, tent, first, next)
    }
  }
}

// Until somebody scurries, no animal is capped at size 7 for sounding like one hedgehog.
pub proof fn every_stride_counts_without_a_scurry(game: Camp, index: Int) {
  require 0 <= index < game.entries.size, not game.has_scurry

  spec entry = game.entries[index]
  spec opinion = entry.verdict.guess
  claim opinion.size() == opinion.voice + opinion.tread + 2 * opinion.strides

  sounds = entry.verdict.animal.sounds
  is_made_of_real_noises(game, index)

  // Only a rustle at the burrow can have run on from a rustle, and that's out of earshot.
  prove ground.distance(ground.burrow, game.campers[Int(entry.person)].pitch.tent) >= 7
  guess.is_not_capped(opinion, sounds)
}

proof fn is_made_of_real_noises(game: Camp, index: Int) {
  require 0 <= index < game.entries.size

  spec entry = game.entries[index]
  spec tent = game.campers[Int(entry.person)].pitch.tent
  spec sounds = entry.verdict.animal.sounds
  claim every heard in sounds {
    heard.id < game.facts.size and sound.is_heard_as(game.facts[heard.id].noise, tent, heard)
  } by {
    prove truth.times_logged(game.entries, entry.person, heard) > 0
    truth.has_a_source(game.facts, entry.person, tent, heard)
  }
}

pub fn Camp.new() -> Camp { Camp { campers: pitch_tents(1) } }

fn pitch_tents(night: Size) -> List<Camper> {
  Person.all.map(person => Camper.new(person, pitch_of(person, night)))
}

// The campers move on by one pitch each night, so that each needs a new approach.
pub fn pitch_of(person: Person, night: Size) -> Pitch {
  ground.pitches[(Int(person) + night - 1).floor_mod(4)]
}

pub fn Camp.join(edit self, name: Str) { @hedgehogs[name] = Hedgehog {} }

pub fn Camp.leave(edit self, name: Str) {
  _ = @drop_bucket(name)
  @hedgehogs.retain((other, _) => other != name)
}

pub fn Camp.hedgehog(self, name: Str) -> edit Hedgehog {
  @hedgehogs.get(name) else panic("only a player who has joined can act")
}

pub fn Camp.obey(edit self, name: Str, order: Order) -> List<Event> {
  if @phase is :morning(_) { return [:refused(name, :daylight)] }
  edit hedgehog = @hedgehog(name)
  hedgehog.is_asleep = false
  match order {
    :add_to_plan(actions) => {
      if hedgehog.plan.size + actions.size > plan.max_actions {
        return [:refused(name, :plan_too_long)]
      }

      hedgehog.plan.extend(actions)
      []
    }
    :ready(actions) => {
      hedgehog.part = actions
      [:got_ready(name)]
    }
    :cue => @cue(name)
    :stop => {
      hedgehog.plan.clear()
      hedgehog.part.clear()
      [:finished(name, hedgehog.spot)]
    }
    :curl => {
      hedgehog.plan.clear()
      hedgehog.is_curled = true
      [:curled(name)]
    }
    :sleep => {
      hedgehog = Hedgehog { ..hedgehog, plan: [], part: [], is_curled: true, is_asleep: true }
      [:fell_asleep(name)]
    }
  }
}

// Everyone who is ready drops what they're doing, and begins their part on the same beat.
fn Camp.cue(edit self, caller: Str) -> List<Event> {
  cast = @hedgehogs.keys().filter(name => not @hedgehog(name).part.is_empty())
  if cast.is_empty() { return [:refused(caller, :nobody_ready)] }
  for name in cast {
    edit hedgehog = @hedgehog(name)
    hedgehog.plan = replace(edit hedgehog.part, [])
  }

  [:cued(caller, cast)]
}

// Plays one beat.
pub fn Camp.tick(edit self) -> List<Event> {
  var events = List<Event>()
  @beat += 1
  match @phase {
    :night => {
      @play_beat(edit events)
      if @is_night_over() { @end_night(edit events) }
    }
    :morning(until) => if @beat >= until { @begin_night(edit events) }
  }

  events
}

fn Camp.is_night_over(self) -> Bool {
  @beat >= night_length
    or @campers.all(owner => owner.snacks_left() == 0)
    or (not @hedgehogs.is_empty() and @hedgehogs.all((_, hedgehog) => hedgehog.is_asleep))
}

fn Camp.end_night(edit self, edit events: List<Event>) {
  // The report has every sound that reached each camper, once, and no other.
  claim @last_report is some(report) and every listener in @campers {
    every heard: Sound {
      truth.times_logged(report.entries, listener.person, heard)
        == truth.times_arrived(old @facts, listener.person, listener.pitch.tent, heard)
    }
  }

  claim @last_report is some(report) and report.entries == @entries

  // It puts each camper's lost snacks down to that camper.
  claim @last_report is some(report)
    and every owner in old @campers { report.eaten_by.get(Int(owner.person)) == owner.eaten_by }

  // It's the report that players are given, with the scores as the night has left them.
  claim events.last() is some(:dawn(report, scores))
    and @last_report == report
    and scores == @scores

  // A last silence lets the campers make up their minds about whatever they were still hearing.
  @beat += mind.max_gap
  for index in 0..@campers.size {
    invariant every listener in @campers { listener.mind.is_up_to(old @beat) }
    invariant every done in 0..index {
      @campers[done].mind.animals.is_empty() and @campers[done].mind.fresh.is_empty()
    }

    @let_camper_think(index, edit events)
  }

  for name in @hedgehogs.keys() { @hedgehog(name) = Hedgehog {} }
  @buckets = ground.buckets
  @phase = :morning(@beat + morning_length)
  report = Frozen.of(Report {
    night: @night,
    entries: @entries,
    eaten_by: @campers.map(owner => owner.eaten_by),
  })

  @last_report = report
  events.push(:dawn(report, @scores))
}

fn Camp.begin_night(edit self, edit events: List<Event>) {
  // Nerve lasts for a stay, and no longer.
  claim every index, guest in @campers {
    guest.flees_at
      == if (old @night) % 4 == 0 {
        guest.person.flees_from.min_size
      } else {
        (old @campers)[index].flees_at
      }
  }

  night = @night + 1
  is_new_stay = stay.ends_after(@night)
  self = Camp {
    night,
    hedgehogs: @hedgehogs,
    campers: if is_new_stay {
      pitch_tents(night)
    } else {
      @campers.map(guest => guest.moved_to(pitch_of(guest.person, night)))
    },
    last_report: @last_report,
    scores: if is_new_stay { Frozen.of(Scores.new()) } else { @scores },
    earlier: proof_only(
      if is_new_stay {
        []
      } else {
        @earlier + [PastNight { number: @night, campers: @campers, entries: @entries }]
      }
    ),
  }

  events.push(:dusk(night))
}

fn Camp.play_beat(edit self, edit events: List<Event>) {
  proved require every name: Text { @has_turn(name) }

  names = @hedgehogs.keys()
  for done, name in names {
    invariant every later in done..names.size { @has_turn(names[later]) }

    @follow_plan(name, edit events)
  }

  for index in 0..@campers.size {
    @let_camper_think(index, edit events)
    @shine_flashlight(index, edit events)
  }

  forgotten = @beat - mind.attention_span
  @makers.retain((_, maker) => maker.beat > forgotten)
  @last_noises.retain((_, noise) => noise.beat >= @beat - 1)
}

fn Camp.let_camper_think(edit self, index: Size, edit events: List<Event>) {
  claim every animal in @campers[index].mind.animals { @beat - animal.last().beat < mind.max_gap }
  claim @campers[index].mind.fresh.is_empty()

  person = @campers[index].person
  if @campers[index].settle(@beat) is some(ended) { events.push(:settled(person, ended)) }
  verdicts = @campers[index].think(@beat)
  for done, verdict in verdicts {
    invariant every someone: Person {
      every heard: Sound {
        truth.times_logged(@entries, someone, heard)
          == truth.times_logged(old @entries, someone, heard)
            + if someone == person {
              verdicts[..done].sum(told => told.animal.sounds.count(other => other == heard))
            } else {
              0
            }
      }
    }

    invariant every someone: Person {
      truth.verdicts_of(@entries, someone)
        == truth.verdicts_of(old @entries, someone)
          + if someone == person { verdicts[..done] } else { [] }
    }

    makers = makers_of(verdict.animal, @makers)
    if verdict.reaction.is_scare() {
      @scores.edit_value(scores => scores.add_scare(verdict.reaction, makers))
    }

    @entries.push(Frozen.of(Entry { person, verdict, makers }))
    events.push(:guessed(person, verdict, makers))
  }
}

// A hedgehog who is seen is shooed back to the burrow, and leaves any bucket behind.
fn Camp.shine_flashlight(edit self, index: Size, edit events: List<Event>) {
  :searching(toward, until) = @campers[index].mood else return
  (person, tent) = (@campers[index].person, @campers[index].pitch.tent)
  if until - @beat > flashlight.beam_time { return }
  if until - @beat == flashlight.beam_time { events.push(:lit_up(person, toward)) }
  for name in @hedgehogs.keys() {
    if flashlight.reveals(tent, toward, @hedgehog(name).spot, @hedgehog(name).is_curled) {
      _ = @drop_bucket(name)
      @hedgehog(name) = Hedgehog { is_asleep: @hedgehog(name).is_asleep }
      events.push(:spotted(name, person))
    }
  }
}

fn makers_of(animal: Animal, makers: Map<Size, Maker>) -> List<Text> {
  claim every heard in animal.sounds {
    makers.get(heard.id) is some(maker) and result.has(maker.name)
  }

  claim every name in result {
    any heard in animal.sounds { makers.get(heard.id)?.name == name }
  }

  claim every name in result { result.count(other => other == name) == 1 }

  var names = Set<Text>()
  for heard in animal.sounds {
    names.add((makers.get(heard.id) else panic("a maker is kept for an attention span")).name)
  }

  names.keys()
}

fn Camp.follow_plan(edit self, name: Str, edit events: List<Event>) {
  proved require @has_turn(name)
  claim keeps_other_turns(old self, self, name)

  claim if (old @hedgehogs).get(name) is some(actor)
      and actor.plan.first() is some(:scurry(heading)) {
    is_scurry(old self, self, name, heading)
  } else {
    @has_scurry == old @has_scurry
  }

  action = copy (@hedgehog(name).plan.first() else return)
  if action is not :wait { @hedgehog(name).is_curled = false }
  progress = @act(name, action, edit events) catch snag {
    @hedgehog(name).plan.clear()
    return events.push(:snagged(name, snag))
  }

  edit hedgehog = @hedgehog(name)
  match progress {
    :done => _ = hedgehog.plan.remove(0)
    :then(next) => hedgehog.plan[0] = next
  }

  if hedgehog.plan.is_empty() and action is :step(_) | :scurry(_) | :go(_) | :wait {
    events.push(:finished(name, hedgehog.spot))
  }
}

type Progress = done | then(Action)

fn Camp.act(edit self, name: Str, action: Action, edit events: List<Event>) -> Progress fails Snag {
  proved require @has_turn(name)
  claim keeps_other_turns(old self, self, name)

  here = @hedgehog(name).spot
  match action {
    :step(heading) => @walk(name, here.step(heading) else fail Snag.blocked)
    :scurry(heading) => @scurry(name, here.step(heading) else fail Snag.blocked, edit events)
    :go(goal) => {
      goals = @spots_of(goal)
      if goal is :bucket and @hedgehog(name).wears_bucket { return :done }
      if goals.is_empty() { fail Snag.buckets_all_taken }
      if goals.has(here) { return :done }
      next = ground.next_step(here, goals) else fail Snag.blocked
      @walk(name, next)
      if not goals.has(next) { return :then(action) }
    }
    :wait => {}
    :eat | :lurk | :keep_eating => return @raid(name, action, edit events)
    :wear => {
      @wear_bucket(name)
      events.push(:wore_bucket(name))
    }
    :drop => if @drop_bucket(name) {
      events.push(:dropped_bucket(name))
    } else {
      fail Snag.no_bucket_here
    }
    :snuffle => {
      is_in_bucket = @hedgehog(name).wears_bucket or @buckets.has(here)
      @perform(name, if is_in_bucket { :bucket_snuffle } else { :snuffle }, edit events)
    }
    :rustle => @perform(name, sound.rustle_on(here.terrain()), edit events)
  }

  :done
}

fn Camp.walk(edit self, name: Str, to: Spot) {
  proved require @has_turn(name)
  claim keeps_other_turns(old self, self, name)

  @hedgehog(name).spot = to
  @make_noise(name, sound.step_on(to.terrain()))
}

// The rustle takes the place of the footstep.
fn Camp.scurry(edit self, name: Str, to: Spot, edit events: List<Event>) {
  proved require @has_turn(name)
  claim keeps_other_turns(old self, self, name)

  @has_scurry = proof_only(true)
  @hedgehog(name).spot = to
  @perform(name, sound.rustle_on(to.terrain()), edit events)
}

// Eats a snack a beat for as long as that's possible. At an empty or guarded hamper, a hedgehog
// goes on with its plan. If it has nothing else to do, it lies in wait at a guarded one.
fn Camp.raid(edit self, name: Str, action: Action, edit events: List<Event>) -> Progress
    fails Snag {
  proved require @has_turn(name)
  claim keeps_other_turns(old self, self, name)

  // Eating ends a plan just where there's no hamper, whatever the others have done.
  claim (old @hedgehogs).get(name) is some(eater)
    and succeeds == (old @campers).any(owner => owner.pitch.hamper == eater.spot)

  here = @hedgehog(name).spot
  index = @campers.find_where(owner => owner.pitch.hamper == here) else fail Snag.no_snacks_here
  owner = @campers[index].person
  match @campers[index].lose_snack(name) {
    :empty => {
      events.push(:found_empty(name))
      :done
    }
    :guarded => {
      if action is not :lurk {
        events.push(:found_guarded(name, owner, @campers[index].snacks_left()))
      }

      if @hedgehog(name).plan.size > 1 { :done } else { :then(:lurk) }
    }
    :taken => {
      @scores.edit_value(scores => scores.add_snack(name))
      if @drop_bucket(name) { events.push(:dropped_bucket(name)) }
      if action is not :keep_eating { events.push(:tucked_in(name, owner)) }
      @make_noise(name, :munch)
      left = @campers[index].snacks_left()
      events.push(:ate(name, owner, left))
      if left == 0 { :done } else { :then(:keep_eating) }
    }
  }
}

fn Camp.wear_bucket(edit self, name: Str) fails Snag {
  if @hedgehog(name).wears_bucket { return }
  _ = @buckets.remove(@buckets.find(@hedgehog(name).spot) else fail Snag.no_bucket_here)
  @hedgehog(name).wears_bucket = true
}

// Returns false if there was none to drop.
fn Camp.drop_bucket(edit self, name: Str) -> Bool {
  had_bucket = replace(edit @hedgehog(name).wears_bucket, false)
  if had_bucket { @buckets.push(@hedgehog(name).spot) }
  had_bucket
}

fn Camp.perform(edit self, name: Str, source: Source, edit events: List<Event>) {
  proved require truth.has_been_quiet(@facts, name, @beat) and @is_mid_beat()
  proved require if source.kind is :rustle {
    (@has_scurry or @has_turn(name)) and source == sound.rustle_on(@hedgehog(name).spot.terrain())
  }

  claim keeps_other_turns(old self, self, name)

  @make_noise(name, source)
  events.push(:performed(name, source))
}

fn Camp.make_noise(edit self, name: Str, source: Source) {
  proved require truth.has_been_quiet(@facts, name, @beat) and @is_mid_beat()
  proved require if source.kind is :rustle {
    (@has_scurry or @has_turn(name)) and source == sound.rustle_on(@hedgehog(name).spot.terrain())
  }

  claim keeps_other_turns(old self, self, name)

  // What the camp's claims go by is this noise, made here and now by this hedgehog.
  claim @facts.size == (old @facts).size + 1 and (old @facts).is_prefix_of(@facts)
  claim @facts.last() is some(fact)
    and @hedgehogs.get(name) is some(hedgehog)
    and (fact.maker, fact.noise.source, fact.noise.beat, fact.noise.spot)
      == (name, source, @beat, hedgehog.spot)
    and fact.moods == @campers.map(listener => listener.mood)

  // Its lead-in is a noise that this hedgehog really made, a beat ago.
  claim if @facts.last() is some(fact) and fact.noise.lead_in is some(lead_in) {
    any earlier in old @facts {
      (earlier.maker, earlier.noise.source, earlier.noise.beat, earlier.noise.spot)
        == (name, lead_in.source, @beat - 1, lead_in.spot)
    }
  }

  spot = @hedgehog(name).spot
  noise = Noise { id: @next_noise, beat: @beat, source, spot, lead_in: @lead_in(name, spot) }
  @next_noise += 1
  @makers[noise.id] = Maker { name, beat: @beat }
  @last_noises[name] = noise
  @facts = proof_only(
    @facts + [Fact { noise, maker: name, moods: @campers.map(listener => listener.mood) }]
  )
  for edit listener in @campers { listener.listen(noise) }
}

// The noise that a hedgehog made on the last beat, if it has moved since.
fn Camp.lead_in(self, name: Str, here: Spot) -> LeadIn? {
  last = try @last_noises.get(name)
  if last.beat != @beat - 1 or last.spot == here { return none }
  LeadIn { source: last.source, spot: last.spot }
}

fn Camp.spots_of(self, goal: Goal) -> List<Spot> {
  match goal {
    :spot(spot) => [spot]
    :hamper(person) => [@campers[Int(person)].pitch.hamper]
    :bucket => @buckets
    :leaves => ground.covered_by(:leaves)
    :bush => ground.covered_by(:bush)
    :burrow => [ground.burrow]
  }
}
