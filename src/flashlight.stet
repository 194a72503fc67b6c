// What a camper's flashlight shows.
import ./ground { Bearing, Spot }

pub const beam_time = 4  // The light is on for the last beats of a search, so there's time to hide.
const reach = 8
const spread = 30  // in degrees, to each side

// A bush hides whoever is under it. A curled hedgehog passes for a pine cone, except right beside
// the tent.
pub fn reveals(tent: Spot, toward: Bearing, spot: Spot, is_curled: Bool) -> Bool {
  distance = ground.distance(tent, spot)
  is_lit = distance <= reach
    and ground.turn(toward, ground.bearing(tent, spot)).abs() <= spread
    and not ground.between(tent, spot).any(passed => passed.terrain().is_opaque)
  is_lit and spot.terrain() is not :bush and (distance <= 1 or not is_curled)
}
