// Straightens a route's zigzag of squares into a line that's easy to follow on the map.
import ./flood { Flood }
import ./geometry { Spot }
import ./grid { Heights, Square, are_neighbors, squared_distance }

// How many squares of sea a trail shows before it comes ashore.
const lead_in = 4

// The trail keeps to the water, and goes as near to the leak as the route does.
pub fn trail(route: [Square], leak: Square, flood: Flood, ground: Heights) -> List<Spot> {
  first = max(landfall(route, ground) - lead_in, 0)
  var corners: List<Square> = [route[first]]
  nearest = route.min_by(square => squared_distance(square, leak))
  for i in first + 1..route.size - 1 {
    is_at_pipe =
      not are_neighbors(route[i - 1], route[i]) or not are_neighbors(route[i], route[i + 1])
    if is_at_pipe
        or route[i] == nearest
        or not is_clear(flood, corners[corners.size - 1], route[i + 1]) {
      corners.push(route[i])
    }
  }

  corners.push(route[route.size - 1])
  corners.map(geometry.of_square)
}

fn landfall(route: [Square], ground: Heights) -> Int {
  for i in 1..route.size {
    if ground[route[i]] > 0 or not are_neighbors(route[i - 1], route[i]) { return i }
  }

  0
}

fn is_clear(flood: Flood, from: Square, to: Square) -> Bool {
  if grid.is_on_edge(from) or grid.is_on_edge(to) { return false }
  span = grid.Span { from: grid.point_of(from), to: grid.point_of(to) }
  span.squares().all(square => flood.is_wet(square))
}
