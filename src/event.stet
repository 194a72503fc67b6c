// What happens in the camp that some player should be told about.
import ./ground { Spot }

// Why a hedgehog gave up its plan.
pub type Snag = blocked | plan_too_long

pub type Event = finished(name: Text, spot: Spot) | snagged(name: Text, snag: Snag)
