// How much worse than the forecast the sea could be, with the bags stacked as they're planned.
import ./flood { Terrain }
import ./grid { Area, Square, square_count }

part proofs/margins

type Levels = List<Int?> where it.size == square_count

// For each square, the highest water level that leaves it dry. That's the top of the lowest pass
// between it and the sea. It's none on a map that has no sea.
pub type SafeLevels { pub readonly terrain: Terrain, levels: Levels }
  claim every square in @terrain.sea { is_at_most(@levels[square], @terrain.heights[square]) }
  claim every square in 0..square_count { is_passed_on(@terrain, @levels, square) }
  claim every square in 0..square_count { is_earned(@terrain, @levels, square, square_count) }

spec fn is_at_most(level: Int?, most: Int) -> Bool { level is some(it) and it <= most }

// Water that comes to this square goes on to each next one as soon as it's above that one's ground.
spec fn is_passed_on(terrain: Terrain, levels: Levels, square: Square) -> Bool {
  level = levels[square] else return true
  every next in 0..square_count {
    if terrain.links(square, next) { is_at_most(levels[next], max(level, terrain.heights[next])) }
  }
}

// A sea that's above this square's level really has a route to it, of at most so many squares.
spec fn is_earned(terrain: Terrain, levels: Levels, square: Square, most: Int) -> Bool {
  level = levels[square] else return true
  has_route(terrain, level + 1, square, most)
}

spec fn has_route(terrain: Terrain, level: Int, square: Square, most: Int) -> Bool {
  any route: List<Square> {
    terrain.is_route(level, route) and route[route.size - 1] == square and route.size <= most
  }
}

pub fn SafeLevels.new(terrain: Terrain) -> SafeLevels {
  claim result.terrain == terrain

  var levels: Levels = List<Int?>.filled(square_count, none)
  var rising = Heap<(Int, Square)>()
  for square in terrain.sea {
    invariant is_heap(rising.items(), is_lower)
    invariant every wet in 0..square_count {
      levels[wet] is none
        or (levels[wet] == terrain.heights[wet]
          and terrain.sea.has(wet)
          and rising.items().has((terrain.heights[wet], wet)))
    }

    invariant every item in rising.items() { levels[item.1] == item.0 }

    levels[square] = terrain.heights[square]
    rising.push((terrain.heights[square], square), is_lower)
  }

  prove every wet in 0..square_count { is_earned(terrain, levels, wet, known(levels)) } by {
    if levels[wet] is not none { route_starts(terrain, wet, known(levels)) }
  }

  while rising.pop(is_lower) is some((level, square)) {
    invariant is_rising(terrain, levels, rising.items())
    invariant every source in terrain.sea { is_at_most(levels[source], terrain.heights[source]) }
    invariant every wet in 0..square_count {
      is_waiting(levels, rising.items(), wet) or is_passed_on(terrain, levels, wet)
    }

    spill(terrain, level, square, edit levels, edit rising)
  }

  SafeLevels { terrain, levels }
}

// Gives a level to each square that's a step away from this one, unless it has one already.
fn spill(
  terrain: Terrain,
  level: Int,
  from: Square,
  edit levels: Levels,
  edit rising: Heap<(Int, Square)>,
) {
  proved require is_rising(terrain, levels, rising.items())
  proved require levels[from] == level and is_lowest(terrain, levels, rising.items(), level)
  claim is_rising(terrain, levels, rising.items())
  claim is_passed_on(terrain, levels, from)
  claim every square in 0..square_count {
    if (old levels)[square] is none {
      levels[square] is none or is_waiting(levels, rising.items(), square)
    } else {
      levels[square] == (old levels)[square]
    }
  }

  claim every item in (old rising).items() { rising.items().has(item) }

  exits = terrain.exits(from)
  for at, next in exits {
    invariant levels[from] == level and is_lowest(terrain, levels, rising.items(), level)
    invariant every square in exits[..at] { levels[square] is not none }

    if levels[next] is not none { continue }
    pass = max(level, terrain.heights[next])
    proof level_is_earned(terrain, levels, from, next, level)
    levels[next] = pass
    rising.push((pass, next), is_lower)
  }
}

fn is_lower(a: (Int, Square), b: (Int, Square)) -> Bool { a.0 < b.0 }

// Whether a sea at this level gets to the square.
pub fn SafeLevels.is_wet_at(self, level: Int, square: Square) -> Bool {
  claim result == any route: List<Square> {
    @terrain.is_route(level, route) and route[route.size - 1] == square
  }

  proof has_route_if_above(self, level, square)
  @levels[square] is some(safe) and level > safe
}

// The highest water level that leaves the square dry.
pub fn SafeLevels.of_square(self, square: Square) -> Int? { @levels[square] }

pub spec fn reaches(terrain: Terrain, level: Int, area: Area) -> Bool {
  any route: List<Square> {
    terrain.is_route(level, route) and area.covers(route[route.size - 1])
  }
}

// The highest water level that leaves all of an area dry.
pub fn SafeLevels.of_area(self, area: Area) -> Int? {
  claim (result is none) == @terrain.sea.is_empty()
  claim if result is some(safe) {
    every level: Int { reaches(@terrain, level, area) == (level > safe) }
  }

  lowest = area.squares().filter_map(square => @levels[square]).min()
  proof lowest_level_is_safe(self, area, lowest)
  lowest
}
