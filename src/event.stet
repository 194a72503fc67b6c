// What happens in the camp that some player should be told about.
import ./camper { Mood, Person, Verdict }
import ./ground { Spot }
import ./sound { Source }

// Why a hedgehog gave up its plan.
pub type Snag = blocked | plan_too_long | no_bucket_here | buckets_all_taken

pub type Event =
  | finished(name: Text, spot: Spot)
  | snagged(name: Text, snag: Snag)
  | performed(name: Text, source: Source)
  | wore_bucket(name: Text)
  | dropped_bucket(name: Text)
  | guessed(person: Person, verdict: Verdict, makers: List<Text>)
  | settled(person: Person, ended: Mood)
