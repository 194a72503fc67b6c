// What happens in the camp that some player should be told about.
import ./camper { Mood, Person, Verdict }
import ./ground { Bearing, Spot }
import ./morning { Report }
import ./score { Scores }
import ./sound { Source }

// Why a hedgehog gave up its plan.
pub type Snag = blocked | no_bucket_here | buckets_all_taken | no_snacks_here

// Why an order wasn't carried out. Any plan goes on.
pub type Refusal = plan_too_long | nobody_ready | daylight

pub type Event =
  | finished(name: Text, spot: Spot)
  | snagged(name: Text, snag: Snag)
  | refused(name: Text, refusal: Refusal)
  | performed(name: Text, source: Source)  // a rustle or a snuffle
  | wore_bucket(name: Text)
  | dropped_bucket(name: Text)
  | tucked_in(name: Text, owner: Person)
  | ate(name: Text, owner: Person, left: Size)
  | found_guarded(name: Text, owner: Person, left: Size)
  | found_empty(name: Text)
  | guessed(person: Person, verdict: Verdict, makers: List<Text>)
  | got_ready(name: Text)
  | cued(caller: Text, cast: List<Text>)
  | fell_asleep(name: Text)
  | dawn(report: Frozen<Report>, scores: Frozen<Scores>)
  | dusk(night: Int)
  | curled(name: Text)
  | lit_up(person: Person, toward: Bearing)
  | spotted(name: Text, person: Person)
  | settled(person: Person, ended: Mood)
