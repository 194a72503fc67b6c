// The game itself. Players give their hedgehogs plans, and at each beat every hedgehog takes one
// action.
import ./event { Event, Snag }
import ./ground { Spot, Terrain }
import ./plan { Action, Goal }

pub data Hedgehog { spot: Spot = ground.burrow, plan: List<Action> = [] }

// What a player can tell a hedgehog. It takes effect between two beats.
pub type Order = add_to_plan(List<Action>) | stop

pub type Camp {
  pub readonly beat: Int = 0,
  pub readonly hedgehogs: Map<Text, Hedgehog> = Map(),  // in the order in which they came
}

pub fn Camp.new() -> Camp { Camp {} }

pub fn Camp.join(edit self, name: Str) { @hedgehogs[name] = Hedgehog {} }

pub fn Camp.leave(edit self, name: Str) { @hedgehogs.retain((other, _) => other != name) }

pub fn Camp.hedgehog(self, name: Str) -> edit Hedgehog {
  @hedgehogs.get(name) else panic("only a player who has joined can act")
}

pub fn Camp.obey(edit self, name: Str, order: Order) -> List<Event> {
  edit hedgehog = @hedgehog(name)
  match order {
    :add_to_plan(actions) => {
      if hedgehog.plan.size + actions.size > plan.max_actions {
        return [:snagged(name, :plan_too_long)]
      }

      hedgehog.plan.extend(actions)
      []
    }
    :stop => {
      hedgehog.plan.clear()
      [:finished(name, hedgehog.spot)]
    }
  }
}

// Plays one beat.
pub fn Camp.tick(edit self) -> List<Event> {
  var events = List<Event>()
  @beat += 1
  for name in @hedgehogs.keys() { @follow_plan(name, edit events) }

  events
}

fn Camp.follow_plan(edit self, name: Str, edit events: List<Event>) {
  action = copy (@hedgehog(name).plan.first() else return)
  progress = @act(name, action) catch snag {
    @hedgehog(name).plan.clear()
    return events.push(:snagged(name, snag))
  }

  edit hedgehog = @hedgehog(name)
  if progress is :done { _ = hedgehog.plan.remove(0) }
  if hedgehog.plan.is_empty() { events.push(:finished(name, hedgehog.spot)) }
}

type Progress = done | under_way

fn Camp.act(edit self, name: Str, action: Action) -> Progress fails Snag {
  here = @hedgehog(name).spot
  match action {
    :step(heading) => @walk(name, here.step(heading) else fail Snag.blocked)
    :go(goal) => {
      goals = spots_of(goal)
      if goals.has(here) { return :done }
      next = ground.next_step(here, goals) else fail Snag.blocked
      @walk(name, next)
      if not goals.has(next) { return :under_way }
    }
    :wait => {}
  }

  :done
}

fn Camp.walk(edit self, name: Str, to: Spot) { @hedgehog(name).spot = to }

fn spots_of(goal: Goal) -> List<Spot> {
  match goal {
    :spot(spot) => [spot]
    :leaves => covered_by(:leaves)
    :bush => covered_by(:bush)
    :burrow => [ground.burrow]
  }
}

fn covered_by(terrain: Terrain) -> List<Spot> {
  ground.spots().filter(spot => spot.terrain() == terrain)
}
