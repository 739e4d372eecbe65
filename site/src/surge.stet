// Plays the flood coming in from the sea. The order is by distance, and says nothing of real time.
import ./grid { square_count }
import ./plan { Building }
import ./protection { Status }
import ./results

const milliseconds = 3500.0

var progress: F64? = none

live farthest = List
    .filled_by(square_count, square => results.outcome.flood.distance_to(square) else 0)
    .max()
  else 0

// How far the water has come, or none if the surge isn't being played. It runs on a little past
// the farthest square, so that the water there has time to deepen.
pub live front: Int? = if @progress is some(share) {
  (share * F64(@farthest + 25)).to_int_clamped()
} else {
  none
}

pub action play() {
  skip if running

  @progress = 0.0
  start = await Window.next_frame()
  while @progress is not none {
    share = (await Window.next_frame() - start) / milliseconds
    @progress = if share < 1.0 { share } else { none }
  }
}

// A building that the water hasn't yet reached is shown as undecided, and never as protected.
pub fn status_so_far(building: Building, status: Status) -> Status {
  reach = @front else return status
  is_reached = building.area.squares().any(
    square => results.outcome.flood.distance_to(square) is some(distance) and distance <= reach
  )
  if status == :flooded and not is_reached { :unknown } else { status }
}
