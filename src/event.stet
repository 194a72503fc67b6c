// What happens in the camp that some player should be told about.
import ./camper { Mood, Person, Verdict }
import ./ground { Spot }
import ./sound { Source }

// Why a hedgehog gave up its plan.
pub type Snag = blocked | plan_too_long

pub type Event =
  | finished(name: Text, spot: Spot)
  | snagged(name: Text, snag: Snag)
  | performed(name: Text, source: Source)
  | guessed(person: Person, verdict: Verdict, makers: List<Text>)
  | settled(person: Person, ended: Mood)
