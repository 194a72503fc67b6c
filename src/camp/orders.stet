// What players tell their hedgehogs, between two beats.
part of camp

// What a player can tell a hedgehog. It takes effect between two beats.
pub type Order = add_to_plan(List<Action>) | ready(List<Action>) | cue | stop | curl | sleep

pub fn Camp.obey(edit self, name: Str, order: Order) -> List<Event> {
  if @phase is :morning(_) { return [:refused(name, :daylight)] }
  edit hedgehog = @hedgehog(name)
  hedgehog.is_asleep = false
  match order {
    :add_to_plan(actions) => {
      if hedgehog.plan.size + actions.size > plan.max_actions {
        return [:refused(name, :plan_too_long)]
      }

      hedgehog.plan.extend(actions)
      []
    }
    :ready(actions) => {
      hedgehog.part = actions
      [:got_ready(name)]
    }
    :cue => @cue(name)
    :stop => {
      hedgehog.plan.clear()
      hedgehog.part.clear()
      [:finished(name, hedgehog.spot)]
    }
    :curl => {
      hedgehog.plan.clear()
      hedgehog.is_curled = true
      [:curled(name)]
    }
    :sleep => {
      hedgehog = Hedgehog { ..hedgehog, plan: [], part: [], is_curled: true, is_asleep: true }
      [:fell_asleep(name)]
    }
  }
}

// Everyone who is ready drops what they're doing, and begins their part on the same beat.
fn Camp.cue(edit self, caller: Str) -> List<Event> {
  cast = @hedgehogs.keys().filter(name => not @hedgehog(name).part.is_empty())
  if cast.is_empty() { return [:refused(caller, :nobody_ready)] }
  for name in cast {
    edit hedgehog = @hedgehog(name)
    hedgehog.plan = replace(edit hedgehog.part, [])
  }

  [:cued(caller, cast)]
}
