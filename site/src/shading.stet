// The numbers that the water is drawn from. Each outline runs where one of them crosses zero.
import ./flood { Flood }
import ./grid { Heights, Square, neighbors }

pub fn flood_depth(flood: Flood, ground: Heights, square: Square) -> Int {
  depth = flood.level - ground[square]
  if depth <= 0 { depth } else { depth * side(flood, square) }
}

// The depth while the surge is still coming in, and has got as far as `front`.
pub fn surge_depth(flood: Flood, ground: Heights, square: Square, front: Int) -> Int {
  depth = flood_depth(flood, ground, square)
  distance = flood.distance_to(square) else return min(depth, 0)
  min(depth, 4 * (front - distance))
}

// How deep the water would be on ground that the sea can't get to.
pub fn kept_dry_depth(flood: Flood, ground: Heights, square: Square) -> Int {
  depth = flood.level - ground[square]
  if depth <= 0 { depth } else { -depth * side(flood, square) }
}

// For low ground, 1 is on the water's side and -1 on the dry side. A barrier's own squares form a
// staircase, so each is shaded like most of its neighbors, which hides the steps under the barrier.
fn side(flood: Flood, square: Square) -> Int {
  if is_low(flood, square) {
    return if flood.is_wet(square) { 1 } else { -1 }
  }

  neighbors(square)
    .filter(other => is_low(flood, other))
    .sum(other => if flood.is_wet(other) { 1 } else { -1 })
    .sign()
}

fn is_low(flood: Flood, square: Square) -> Bool { flood.terrain.heights[square] < flood.level }
