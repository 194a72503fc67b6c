// Puts the camp's events into words, and decides who is told.
import ./event { Event, Snag }
import ./ground { Terrain }
import ./plan

pub type Audience = everyone | only(List<Text>)
pub data Notice { audience: Audience, text: Text }

pub fn notice(event: Event) -> Notice {
  match event {
    :finished(name, spot) => to(name, "You're at {spot.label()}, {footing(spot.terrain())}.")
    :snagged(name, snag) => to(name, excuse(snag))
  }
}

fn to(name: Str, text: Str) -> Notice { Notice { audience: :only([name]), text } }

pub fn footing(terrain: Terrain) -> Str {
  match terrain {
    :grass => "on soft grass"
    :leaves => "in dry leaves"
    :bush => "under a bush"
    :tree | :wall | :pond | :tent => panic("no hedgehog can stand there")
  }
}

fn excuse(snag: Snag) -> Text {
  match snag {
    :blocked => "There's no way through, so you stop."
    :plan_too_long => "You can't remember more than {plan.max_actions} actions. Try: stop"
  }
}
