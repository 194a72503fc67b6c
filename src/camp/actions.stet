// The first half of a beat, in which each hedgehog takes one action and may make a noise.
part of camp

fn Camp.follow_plan(edit self, name: Str, edit events: List<Event>) {
  proved require @has_turn(name)
  claim keeps_other_turns(old self, self, name)

  claim if (old @hedgehogs).get(name) is some(actor)
      and actor.plan.first() is some(:scurry(heading)) {
    is_scurry(old self, self, name, heading)
  } else {
    @has_scurry == old @has_scurry
  }

  action = copy (@hedgehog(name).plan.first() else return)
  if action is not :wait { @hedgehog(name).is_curled = false }
  progress = @act(name, action, edit events) catch snag {
    @hedgehog(name).plan.clear()
    return events.push(:snagged(name, snag))
  }

  edit hedgehog = @hedgehog(name)
  match progress {
    :done => _ = hedgehog.plan.remove(0)
    :then(next) => hedgehog.plan[0] = next
  }

  if hedgehog.plan.is_empty() and action is :step(_) | :scurry(_) | :go(_) | :wait {
    events.push(:finished(name, hedgehog.spot))
  }
}

// True if the hedgehog has gone just where a step would, and has made one rustle there. Where no
// step goes, it has stayed put and made no noise. Either way, it's uncurled and keeps any bucket.
spec fn is_scurry(before: Camp, after: Camp, name: Str, heading: Heading) -> Bool {
  was = before.hedgehogs.get(name) else return false
  now = after.hedgehogs.get(name) else return false
  if now.is_curled or now.wears_bucket != was.wears_bucket { return false }
  to = was.spot.step(heading)
    else return now.spot == was.spot and after.history.facts == before.history.facts
  now.spot == to
    and after.history.facts.size == before.history.facts.size + 1
    and after.history.facts.last() is some(fact)
    and (fact.maker, fact.noise.spot, fact.noise.source)
      == (name, to, sound.rustle_on(to.terrain()))
}

type Progress = done | then(Action)

fn Camp.act(edit self, name: Str, action: Action, edit events: List<Event>) -> Progress fails Snag {
  proved require @has_turn(name)
  claim keeps_other_turns(old self, self, name)

  here = @hedgehog(name).spot
  match action {
    :step(heading) => @walk(name, here.step(heading) else fail Snag.blocked)
    :scurry(heading) => @scurry(name, here.step(heading) else fail Snag.blocked, edit events)
    :go(goal) => {
      goals = @spots_of(goal)
      if goal is :bucket and @hedgehog(name).wears_bucket { return :done }
      if goals.is_empty() { fail Snag.buckets_all_taken }
      if goals.has(here) { return :done }
      next = ground.next_step(here, goals) else fail Snag.blocked
      @walk(name, next)
      if not goals.has(next) { return :then(action) }
    }
    :wait => {}
    :eat | :lurk | :keep_eating => return @raid(name, action, edit events)
    :wear => {
      @wear_bucket(name)
      events.push(:wore_bucket(name))
    }
    :drop => if @drop_bucket(name) {
      events.push(:dropped_bucket(name))
    } else {
      fail Snag.no_bucket_here
    }
    :snuffle => {
      is_in_bucket = @hedgehog(name).wears_bucket or @buckets.has(here)
      @perform(name, if is_in_bucket { :bucket_snuffle } else { :snuffle }, edit events)
    }
    :rustle => @perform(name, sound.rustle_on(here.terrain()), edit events)
  }

  :done
}

fn Camp.walk(edit self, name: Str, to: Spot) {
  proved require @has_turn(name)
  claim keeps_other_turns(old self, self, name)

  @hedgehog(name).spot = to
  @make_noise(name, sound.step_on(to.terrain()))
}

// The rustle takes the place of the footstep.
fn Camp.scurry(edit self, name: Str, to: Spot, edit events: List<Event>) {
  proved require @has_turn(name)
  claim keeps_other_turns(old self, self, name)

  @has_scurry = proof_only(true)
  @hedgehog(name).spot = to
  @perform(name, sound.rustle_on(to.terrain()), edit events)
}

fn Camp.spots_of(self, goal: Goal) -> List<Spot> {
  match goal {
    :spot(spot) => [spot]
    :hamper(person) => [@campers[Int(person)].pitch.hamper]
    :bucket => @buckets
    :leaves => ground.covered_by(:leaves)
    :bush => ground.covered_by(:bush)
    :burrow => [ground.burrow]
  }
}

// Eats a snack a beat for as long as that's possible. At an empty or guarded hamper, a hedgehog
// goes on with its plan. If it has nothing else to do, it lies in wait at a guarded one.
fn Camp.raid(edit self, name: Str, action: Action, edit events: List<Event>) -> Progress
    fails Snag {
  proved require @has_turn(name)
  claim keeps_other_turns(old self, self, name)

  // Eating ends a plan just where there's no hamper, whatever the others have done.
  claim (old @hedgehogs).get(name) is some(eater)
    and succeeds == (old @campers).any(owner => owner.pitch.hamper == eater.spot)

  here = @hedgehog(name).spot
  index = @campers.find_where(owner => owner.pitch.hamper == here) else fail Snag.no_snacks_here
  owner = @campers[index].person
  match @campers[index].lose_snack(name) {
    :empty => {
      events.push(:found_empty(name))
      :done
    }
    :guarded => {
      if action is not :lurk {
        events.push(:found_guarded(name, owner, @campers[index].snacks_left()))
      }

      if @hedgehog(name).plan.size > 1 { :done } else { :then(:lurk) }
    }
    :taken => {
      @scores.edit_value(scores => scores.add_snack(name))
      if @drop_bucket(name) { events.push(:dropped_bucket(name)) }
      if action is not :keep_eating { events.push(:tucked_in(name, owner)) }
      @make_noise(name, :munch)
      left = @campers[index].snacks_left()
      events.push(:ate(name, owner, left))
      if left == 0 { :done } else { :then(:keep_eating) }
    }
  }
}

fn Camp.wear_bucket(edit self, name: Str) fails Snag {
  if @hedgehog(name).wears_bucket { return }
  _ = @buckets.remove(@buckets.find(@hedgehog(name).spot) else fail Snag.no_bucket_here)
  @hedgehog(name).wears_bucket = true
}

// Returns false if there was none to drop.
fn Camp.drop_bucket(edit self, name: Str) -> Bool {
  had_bucket = replace(edit @hedgehog(name).wears_bucket, false)
  if had_bucket { @buckets.push(@hedgehog(name).spot) }
  had_bucket
}

fn Camp.perform(edit self, name: Str, source: Source, edit events: List<Event>) {
  proved require @history.beat == @beat and @history.is_quiet(name) and @is_mid_beat()
  proved require if source.kind is :rustle {
    (@has_scurry or @has_turn(name)) and source == sound.rustle_on(@hedgehog(name).spot.terrain())
  }

  claim keeps_other_turns(old self, self, name)

  @make_noise(name, source)
  events.push(:performed(name, source))
}

fn Camp.make_noise(edit self, name: Str, source: Source) {
  proved require @history.beat == @beat and @history.is_quiet(name) and @is_mid_beat()
  proved require if source.kind is :rustle {
    (@has_scurry or @has_turn(name)) and source == sound.rustle_on(@hedgehog(name).spot.terrain())
  }

  claim keeps_other_turns(old self, self, name)

  // What the camp's claims go by is this noise, made here and now by this hedgehog.
  claim @history.facts.size == (old @history.facts).size + 1
    and (old @history.facts).is_prefix_of(@history.facts)
  claim @history.facts.last() is some(fact)
    and @hedgehogs.get(name) is some(hedgehog)
    and (fact.maker, fact.noise.source, fact.noise.beat, fact.noise.spot)
      == (name, source, @beat, hedgehog.spot)
    and fact.moods == @campers.map(listener => listener.mood)

  spec moods = @campers.map(listener => listener.mood)
  noise = @history.add(name, source, @hedgehog(name).spot, proof_only(moods))
  for edit listener in @campers { listener.listen(noise) }
}
