// The first half of a beat, in which each hedgehog takes one action and may make a noise.
part of camp

fn Camp.follow_plan(edit self, name: Str, edit events: List<Event>) {
  proved require @has_turn(name)

  // This leaves each of the others its own turn.
  claim every other: Text {
    if other != name and (old self).has_turn(other) { @has_turn(other) }
  }

  // A scurry does what README.md says, and no other action counts as one.
  claim if (old @hedgehogs).get(name) is some(actor)
      and actor.plan.first() is some(:scurry(heading)) {
    is_scurry(old self, self, name, heading)
  } else {
    @has_scurry == old @has_scurry
  }

  action = copy (@hedgehog(name).plan.first() else return)
  if action is not :wait { @hedgehog(name).is_curled = false }
  outcome = @act(name, action, edit events) catch snag {
    @hedgehog(name).plan.clear()
    return events.push(:snagged(name, snag))
  }

  @has_scurry = proof_only(@has_scurry or action is :scurry(_))
  if outcome.noise is some((source, spot)) { @make_noise(name, source, spot) }

  edit hedgehog = @hedgehog(name)
  if outcome.next is some(next) { hedgehog.plan[0] = next } else { _ = hedgehog.plan.remove(0) }
  if hedgehog.plan.is_empty() and action is :step(_) | :scurry(_) | :go(_) | :wait {
    events.push(:finished(name, hedgehog.spot))
  }
}

// What's left to do once a hedgehog has acted.
data Outcome {
  noise: (Source, Spot)? = none,  // A hedgehog moves by making its noise on another square.
  next: Action? = none,           // what takes the action's place in the plan, if it isn't over
}

fn Camp.act(edit self, name: Str, action: Action, edit events: List<Event>) -> Outcome fails Snag {
  // This is what `follow_plan` needs to know of a scurry.
  claim if action is :scurry(heading) and (old @hedgehogs).get(name) is some(actor) {
    identical(self, old self) and match actor.spot.step(heading) {
      some(to) => succeeds and result.noise == (sound.rustle_on(to.terrain()), to)
      none => fails
    }
  }

  here = @hedgehog(name).spot
  match action {
    :step(heading) => step_to(here.step(heading) else fail Snag.blocked)
    :go(goal) => @head_for(name, goal)
    :wait => Outcome {}
    :snuffle => {
      is_in_bucket = @hedgehog(name).wears_bucket or @buckets.has(here)
      perform(name, if is_in_bucket { :bucket_snuffle } else { :snuffle }, here, edit events)
    }
    :rustle => perform(name, sound.rustle_on(here.terrain()), here, edit events)
    :scurry(heading) => {
      to = here.step(heading) else fail Snag.blocked
      perform(name, sound.rustle_on(to.terrain()), to, edit events)
    }
    :wear => {
      @wear_bucket(name)
      events.push(:wore_bucket(name))
      Outcome {}
    }
    :drop => {
      if not @drop_bucket(name) { fail Snag.no_bucket_here }
      events.push(:dropped_bucket(name))
      Outcome {}
    }
    :eat | :lurk | :keep_eating => @raid(name, action, edit events)
  }
}

// Puts a hedgehog on a square, and has the campers listen to the noise that it makes there.
fn Camp.make_noise(edit self, name: Str, source: Source, spot: Spot) {
  proved require @has_turn(name)

  // cap_proof.stet rests on this: nothing but a scurry both moves a hedgehog and rustles.
  proved require @has_scurry or stays_to_rustle(@hedgehog(name).spot, source, spot)

  // What the camp's claims go by is this noise, made here and now by this hedgehog.
  claim @history.facts.size == (old @history.facts).size + 1
    and (old @history.facts).is_prefix_of(@history.facts)
  claim @history.facts.last() is some(fact)
    and @hedgehogs.get(name) is some(hedgehog)
    and hedgehog.spot == spot
    and (fact.maker, fact.noise.source, fact.noise.beat, fact.noise.spot)
      == (name, source, @beat, spot)
    and fact.moods == @campers.map(listener => listener.mood)

  spec moods = @campers.map(listener => listener.mood)
  @hedgehog(name).spot = spot
  noise = @history.add(name, source, spot, proof_only(moods))
  for edit listener in @campers { listener.listen(noise) }
}

fn step_to(spot: Spot) -> Outcome { Outcome { noise: (sound.step_on(spot.terrain()), spot) } }

// A noise that's made on purpose, so its player is told how it sounded.
fn perform(name: Str, source: Source, spot: Spot, edit events: List<Event>) -> Outcome {
  events.push(:performed(name, source))
  Outcome { noise: (source, spot) }
}

fn Camp.head_for(self, name: Str, goal: Goal) -> Outcome fails Snag {
  (here, goals) = (@hedgehog(name).spot, @spots_of(goal))
  if goal is :bucket and @hedgehog(name).wears_bucket { return Outcome {} }
  if goals.is_empty() { fail Snag.buckets_all_taken }
  if goals.has(here) { return Outcome {} }
  to = ground.next_step(here, goals) else fail Snag.blocked
  Outcome { ..step_to(to), next: if goals.has(to) { none } else { :go(goal) } }
}

fn Camp.spots_of(self, goal: Goal) -> List<Spot> {
  match goal {
    :spot(spot) => [spot]
    :hamper(person) => [@campers[Int(person)].pitch.hamper]
    :bucket => @buckets
    :leaves => ground.covered_by(:leaves)
    :bush => ground.covered_by(:bush)
    :burrow => [ground.burrow]
  }
}

// Eats a snack a beat for as long as that's possible. At an empty or guarded hamper, a hedgehog
// goes on with its plan. If it has nothing else to do, it lies in wait at a guarded one.
fn Camp.raid(edit self, name: Str, action: Action, edit events: List<Event>) -> Outcome fails Snag {
  // Eating ends a plan just where there's no hamper, whatever the others have done.
  claim (old @hedgehogs).get(name) is some(eater)
    and succeeds == (old @campers).any(owner => owner.pitch.hamper == eater.spot)

  here = @hedgehog(name).spot
  index = @campers.find_where(owner => owner.pitch.hamper == here) else fail Snag.no_snacks_here
  owner = @campers[index].person
  match @campers[index].lose_snack(name) {
    :empty => {
      events.push(:found_empty(name))
      Outcome {}
    }
    :guarded => {
      if action is not :lurk {
        events.push(:found_guarded(name, owner, @campers[index].snacks_left()))
      }

      Outcome { next: if @hedgehog(name).plan.size > 1 { none } else { :lurk } }
    }
    :taken => {
      @scores.edit_value(scores => scores.add_snack(name))
      if @drop_bucket(name) { events.push(:dropped_bucket(name)) }
      if action is not :keep_eating { events.push(:tucked_in(name, owner)) }
      left = @campers[index].snacks_left()
      events.push(:ate(name, owner, left))
      Outcome { noise: (:munch, here), next: if left == 0 { none } else { :keep_eating } }
    }
  }
}

fn Camp.wear_bucket(edit self, name: Str) fails Snag {
  if @hedgehog(name).wears_bucket { return }
  _ = @buckets.remove(@buckets.find(@hedgehog(name).spot) else fail Snag.no_bucket_here)
  @hedgehog(name).wears_bucket = true
}

// Returns false if there was none to drop.
fn Camp.drop_bucket(edit self, name: Str) -> Bool {
  had_bucket = replace(edit @hedgehog(name).wears_bucket, false)
  if had_bucket { @buckets.push(@hedgehog(name).spot) }
  had_bucket
}

// True if the hedgehog may still make this beat's noise. It has made none yet, so it can't pass for
// two, and no camper has merged this beat's sounds, so they can still be put in order of bearing.
spec fn Camp.has_turn(self, name: Str) -> Bool {
  @history.beat == @beat
    and @history.is_quiet(name)
    and every listener in @campers { mind.is_before(listener.mind.animals, @beat) }
}

// True if the hedgehog has gone just where a step would, and has made one rustle there. Where no
// step goes, it has stayed put and made no noise. Either way, it's uncurled and keeps any bucket.
spec fn is_scurry(before: Camp, after: Camp, name: Str, heading: Heading) -> Bool {
  was = before.hedgehogs.get(name) else return false
  now = after.hedgehogs.get(name) else return false
  if now.is_curled or now.wears_bucket != was.wears_bucket { return false }
  to = was.spot.step(heading)
    else return now.spot == was.spot and after.history.facts == before.history.facts
  now.spot == to
    and after.history.facts.size == before.history.facts.size + 1
    and after.history.facts.last() is some(fact)
    and (fact.maker, fact.noise.spot, fact.noise.source)
      == (name, to, sound.rustle_on(to.terrain()))
}
