// The search hands out levels from the lowest up, so a square's first level is never bettered. Each
// one comes with a route, whose size is bounded by the number of squares that have a level.
part of margins

// How many squares have a level so far.
spec fn known(levels: Levels) -> Int { levels.count(level => level is not none) }

spec fn is_waiting(levels: Levels, waiting: [(Int, Square)], square: Square) -> Bool {
  levels[square] is some(level) and waiting.has((level, square))
}

// Water at this level wouldn't better any level that has been given.
spec fn is_no_higher(terrain: Terrain, levels: Levels, level: Int) -> Bool {
  every square in 0..square_count {
    levels[square] is none or is_at_most(levels[square], max(level, terrain.heights[square]))
  }
}

spec fn is_lowest(terrain: Terrain, levels: Levels, waiting: [(Int, Square)], level: Int) -> Bool {
  is_no_higher(terrain, levels, level) and every item in waiting { level <= item.0 }
}

spec fn is_rising(terrain: Terrain, levels: Levels, waiting: [(Int, Square)]) -> Bool {
  is_heap(waiting, is_lower)
    and (every item in waiting {
      levels[item.1] == item.0 and is_no_higher(terrain, levels, item.0)
    })
    and (every square in 0..square_count { is_earned(terrain, levels, square, known(levels)) })
}

proof fn route_is_had(terrain: Terrain, level: Int, route: List<Square>, most: Int) {
  require terrain.is_route(level, route) and route.size <= most <= square_count
  claim has_route(terrain, level, route[route.size - 1], most)
}

proof fn route_starts(terrain: Terrain, square: Square, most: Int) {
  require terrain.sea.has(square) and 1 <= most <= square_count
  claim has_route(terrain, terrain.heights[square] + 1, square, most)

  route_is_had(terrain, terrain.heights[square] + 1, [square], most)
}

proof fn route_goes_on(terrain: Terrain, level: Int, from: Square, to: Square, most: Int) {
  require has_route(terrain, level + 1, from, most)
    and terrain.links(from, to)
    and most < square_count

  spec pass = max(level, terrain.heights[to])
  claim has_route(terrain, pass + 1, to, most + 1)

  prove every route: List<Square> {
    if terrain.is_route(level + 1, route) and route[route.size - 1] == from and route.size <= most {
      has_route(terrain, pass + 1, to, most + 1)
    }
  } by {
    longer: List<Square> = route + [to]
    route_is_had(terrain, pass + 1, longer, most + 1)
  }
}

proof fn level_is_earned(terrain: Terrain, levels: Levels, from: Square, to: Square, level: Int) {
  require levels[from] == level and levels[to] is none and terrain.links(from, to)
  require is_earned(terrain, levels, from, known(levels))
  claim has_route(terrain, max(level, terrain.heights[to]) + 1, to, known(levels) + 1)

  route_goes_on(terrain, level, from, to, known(levels))
}

proof fn no_route_is_missed(safe: SafeLevels, level: Int, route: [Square]) {
  require safe.terrain.is_route(level, route)
  claim is_at_most(safe.levels[route[route.size - 1]], level - 1)

  if route.size > 1 { no_route_is_missed(safe, level, route[..route.size - 1]) }
}

proof fn has_route_if_above(safe: SafeLevels, level: Int, square: Square) {
  claim is_at_most(safe.levels[square], level - 1) == any route: List<Square> {
    safe.terrain.is_route(level, route) and route[route.size - 1] == square
  }

  prove every route: List<Square> {
    if safe.terrain.is_route(level, route) {
      is_at_most(safe.levels[route[route.size - 1]], level - 1)
    }
  } by {
    no_route_is_missed(safe, level, route)
  }
}

// The squares are all joined, so if one has a level then they all do.
proof fn levels_are_everywhere(safe: SafeLevels, square: Square) {
  claim (safe.levels[square] is none) == (safe.levels[0] is none)

  if square > 0 {
    earlier = if square % grid.columns > 0 { square - 1 } else { square - grid.columns }
    levels_are_everywhere(safe, earlier)
  }
}

spec fn is_lowest_in(levels: Levels, area: Area, lowest: Int?) -> Bool {
  (every square in 0..square_count {
    if area.covers(square) and levels[square] is some(level) { is_at_most(lowest, level) }
  })
    and (lowest is none
      or any square in 0..square_count { area.covers(square) and levels[square] == lowest })
}

proof fn lowest_level_is_safe(safe: SafeLevels, area: Area, lowest: Int?) {
  require is_lowest_in(safe.levels, area, lowest)
  claim (lowest is none) == safe.terrain.sea.is_empty()
  claim if lowest is some(top) {
    every level: Int { reaches(safe.terrain, level, area) == (level > top) }
  }

  levels_are_everywhere(safe, area.from.square())
  if safe.terrain.sea.size > 0 { levels_are_everywhere(safe, safe.terrain.sea[0]) }
  if lowest is some(top) {
    prove every level: Int { reaches(safe.terrain, level, area) == (level > top) } by {
      reaches_if_above(safe, area, top, level)
    }
  }
}

proof fn reaches_if_above(safe: SafeLevels, area: Area, top: Int, level: Int) {
  require is_lowest_in(safe.levels, area, top)
  claim reaches(safe.terrain, level, area) == (level > top)

  prove every route: List<Square> {
    if safe.terrain.is_route(level, route) and area.covers(route[route.size - 1]) { level > top }
  } by {
    no_route_is_missed(safe, level, route)
  }
}
