// Where the sea gets to. This file knows nothing of walls or sandbags, which are just heights here.
import ./grid { Heights, Square, neighbors, square_count, touches }

// For each end of a pipe, all the ends that it's joined to, and itself. Water runs from any of them
// to any other, under whatever is between.
pub type Networks = Map<Square, List<Square>>

pub data Terrain { heights: Heights, sea: List<Square>, networks: Networks }

pub spec fn is_piped(networks: Networks, a: Square, b: Square) -> Bool {
  networks.get(a) is some(ends) and ends.has(b)
}

pub spec fn run_both_ways(networks: Networks) -> Bool {
  every a in 0..square_count {
    every b in 0..square_count { is_piped(networks, a, b) == is_piped(networks, b, a) }
  }
}

pub spec fn Terrain.links(self, a: Square, b: Square) -> Bool {
  touches(a, b) or is_piped(@networks, a, b)
}

// A route starts in the sea, and goes from square to square without ever rising to the water level.
pub spec fn Terrain.is_route(self, level: Int, route: [Square]) -> Bool {
  route.size > 0
    and @sea.has(route[0])
    and (every square in route { @heights[square] < level })
    and (every i in 1..route.size { @links(route[i - 1], route[i]) })
}

pub fn Terrain.exits(self, square: Square) -> List<Square> {
  claim every other in 0..square_count { result.has(other) == @links(square, other) }

  var found = neighbors(square)
  if @networks.get(square) is some(ends) { found.extend(ends) }
  found
}

pub fn Terrain.network_at(self, square: Square) -> List<Square> { @networks.get(square) else [] }

// How the water first came to a square. In the sea itself, `distance` is 0.
data Arrival { distance: Size, from: Square }
type Arrivals = List<Arrival?> where it.size == square_count

// The water could really have come as the square's arrival says.
spec fn is_explained(terrain: Terrain, level: Int, arrivals: Arrivals, square: Square) -> Bool {
  arrival = arrivals[square] else return true
  if terrain.heights[square] >= level { return false }
  if arrival.distance == 0 { return terrain.sea.has(square) }
  earlier = arrivals[arrival.from] else return false
  earlier.distance < arrival.distance and terrain.links(arrival.from, square)
}

// The water has gone everywhere that it can go from this square.
spec fn is_settled(terrain: Terrain, level: Int, arrivals: Arrivals, square: Square) -> Bool {
  every other in 0..square_count {
    if terrain.links(square, other) and terrain.heights[other] < level {
      arrivals[other] is not none
    }
  }
}

pub type Flood { pub readonly terrain: Terrain, pub readonly level: Int, arrivals: Arrivals }
  claim every square in @terrain.sea {
    if @terrain.heights[square] < @level { @arrivals[square] is not none }
  }
  claim every square in 0..square_count { is_explained(@terrain, @level, @arrivals, square) }
  claim every square in 0..square_count {
    @arrivals[square] is none or is_settled(@terrain, @level, @arrivals, square)
  }

// Spreads the sea until each square that it can reach has its shortest route.
pub fn Flood.new(terrain: Terrain, level: Int) -> Flood {
  claim result.terrain == terrain and result.level == level

  var arrivals: Arrivals = List<Arrival?>.filled(square_count, none)
  var front = Deque<Square>()
  for at, square in terrain.sea {
    invariant every source in terrain.sea[..at] {
      terrain.heights[source] >= level or arrivals[source] is not none
    }

    if terrain.heights[square] < level and arrivals[square] is none {
      arrivals[square] = Arrival { distance: 0, from: square }
      front.push_back(square)
    }
  }

  while front.pop_front() is some(square) {
    invariant every wet in 0..square_count {
      arrivals[wet] is none or front.items().has(wet) or is_settled(terrain, level, arrivals, wet)
    }

    spread(terrain, level, square, edit arrivals, edit front)
  }

  Flood { terrain, level, arrivals }
}

// Distances are in fifths of a square, so that a diagonal can count for more than a side. A run of
// pipes counts as one step however long it is, which brings open drains to light first.
fn step_length(from: Square, to: Square) -> Int {
  if grid.squared_distance(from, to) == 1 { 5 } else { 7 }
}

// Adds to the front each low square that's a step away from a wet one, unless the water has already
// found as short a way there.
fn spread(
  terrain: Terrain,
  level: Int,
  from: Square,
  edit arrivals: Arrivals,
  edit front: Deque<Square>,
) {
  proved require every square in 0..square_count { is_explained(terrain, level, arrivals, square) }
  claim every square in 0..square_count { is_explained(terrain, level, arrivals, square) }
  claim is_settled(terrain, level, arrivals, from)
  claim every square in 0..square_count {
    if (old arrivals)[square] is none {
      arrivals[square] is none or front.items().has(square)
    } else {
      arrivals[square] is not none
    }
  }

  claim every square in (old front).items() { front.items().has(square) }

  so_far = (arrivals[from] else panic("only wet squares join the front")).distance
  exits = terrain.exits(from)
  for at, next in exits {
    invariant arrivals[from]?.distance == so_far
    invariant every square in exits[..at] {
      terrain.heights[square] >= level or arrivals[square] is not none
    }

    distance = so_far + step_length(from, next)
    is_shorter = if arrivals[next] is some(earlier) { distance < earlier.distance } else { true }
    if terrain.heights[next] < level and is_shorter {
      arrivals[next] = Arrival { distance, from }
      front.push_back(next)
    }
  }
}

pub fn Flood.is_wet(self, square: Square) -> Bool { @arrivals[square] is not none }

// How far the water comes on its way here, or none if it never arrives.
pub fn Flood.distance_to(self, square: Square) -> Int? { @arrivals[square]?.distance }

// The way that the water takes from the sea to a wet square.
pub fn Flood.route_to(self, square: Square) -> List<Square> {
  require @is_wet(square)
  claim @terrain.is_route(@level, result) and result.last() == square

  var route: List<Square> = [square]
  while @arrivals[route[0]] is some(arrival) and arrival.distance > 0 {
    route.insert(0, arrival.from)
  }

  route
}

// No route to the sea is ever missed.
pub proof fn every_route_ends_in_water(flood: Flood, route: [Square]) {
  require flood.terrain.is_route(flood.level, route)
  claim flood.is_wet(route[route.size - 1])

  if route.size > 1 { every_route_ends_in_water(flood, route[..route.size - 1]) }
}
