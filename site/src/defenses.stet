// Turns a plan into the terrain that the water meets. The spec functions say what should stop
// water in the plan's own terms, and the code below is proved against them.
import ./flood { Networks, Terrain, is_piped, run_both_ways }
import ./grid { Chain, Height, Heights, Square, columns, is_on_edge, rows, square_count }
import ./groups { Exits }
import ./plan { Building, Drain, Line, Plan, Wall }
import ./sandbags

pub spec fn is_indoors(buildings: [Building], square: Square) -> Bool {
  any building in buildings { building.area.covers(square) }
}

pub spec fn is_bagged(lines: [Line], square: Square) -> Bool {
  any line in lines { line.covers(square) }
}

pub spec fn is_open_mouth(drains: [Drain], square: Square) -> Bool {
  any drain in drains {
    not drain.is_plugged and (drain.grate.square() == square or drain.outfall.square() == square)
  }
}

// Nothing that's drawn over a building or an open drain seals it, so only the ground counts there.
// Elsewhere, bags add up to 1.5 m to the ground or the wall that they stand on, but they're only
// stacked for the plan's own forecast and margin, whatever level the sea comes to.
pub spec fn stops_water(plan: Plan, level: Int, square: Square) -> Bool {
  if is_indoors(plan.buildings, square) or is_open_mouth(plan.drains, square) {
    return plan.ground[square] >= level
  }

  is_below_crest = level <= plan.forecast + plan.freeboard
  bags = if is_bagged(plan.lines, square) and is_below_crest { 150 } else { 0 }
  plan.ground[square] + bags >= level
    or any wall in plan.walls { wall.span.covers(square) and wall.top + bags >= level }
}

// Open drains lead from one square to the other. Each has an end where the next has one, and it
// doesn't matter how high the ground is there.
pub spec fn is_drained(drains: [Drain], from: Square, to: Square) -> Bool {
  is_open_mouth(drains, from) and any chain: Chain {
    chain.leads(from, to) and every i in 1..chain.squares.size {
      is_one_drain(drains, chain.squares[i - 1], chain.squares[i])
    }
  }
}

pub spec fn is_one_drain(drains: [Drain], a: Square, b: Square) -> Bool {
  any drain in drains {
    ends = (drain.grate.square(), drain.outfall.square())
    not drain.is_plugged and (ends == (a, b) or ends == (b, a))
  }
}

// The sea comes from the edge of the map, so that a hollow inland isn't taken for it.
pub fn is_sea(ground: Heights, square: Square) -> Bool {
  spec is_outermost = not (0 < square % columns < columns - 1 and 0 < square / columns < rows - 1)
  claim result == (is_outermost and ground[square] <= 0)

  is_on_edge(square) and ground[square] <= 0
}

pub spec fn has_sea(ground: Heights) -> Bool {
  any square in 0..square_count { is_sea(ground, square) }
}

// What sandbags would stand on in each square: the ground, or the top of a wall.
pub fn footing(ground: Heights, walls: [Wall], buildings: [Building]) -> Heights {
  claim every square in 0..square_count {
    if is_indoors(buildings, square) {
      result[square] == ground[square]
    } else {
      is_highest(result[square], ground, walls, square)
    }
  }

  var heights: Heights = ground
  for at, wall in walls {
    invariant every square in 0..square_count {
      is_highest(heights[square], ground, walls[..at], square)
    }

    raise(edit heights, wall.span.squares(), _ => wall.top)
  }

  clear(edit heights, ground, indoor_squares(buildings))
  heights
}

spec fn is_highest(height: Int, ground: Heights, walls: [Wall], square: Square) -> Bool {
  height >= ground[square]
    and (every wall in walls { not wall.span.covers(square) or height >= wall.top })
    and (height == ground[square]
      or any wall in walls { wall.span.covers(square) and height == wall.top })
}

// Raises each of the squares to the height that `top` gives, unless it's higher already.
fn raise(edit heights: Heights, squares: [Square], top: pure fn(Square) -> Height) {
  claim every square in 0..square_count {
    heights[square]
      == if squares.has(square) {
        max((old heights)[square], top(square))
      } else {
        (old heights)[square]
      }
  }

  for next in squares { heights[next] = max(heights[next], top(next)) }
}

// Takes the squares back down to the bare ground.
fn clear(edit heights: Heights, ground: Heights, squares: [Square]) {
  claim every square in 0..square_count {
    heights[square] == if squares.has(square) { ground[square] } else { (old heights)[square] }
  }

  for next in squares { heights[next] = ground[next] }
}

pub fn indoor_squares(buildings: [Building]) -> List<Square> {
  claim every square in 0..square_count { result.has(square) == is_indoors(buildings, square) }

  buildings.flat_map(building => building.area.squares())
}

fn open_mouths(drains: [Drain]) -> List<Square> {
  claim every square in 0..square_count { result.has(square) == is_open_mouth(drains, square) }

  var found = List<Square>()
  for drain in drains {
    if not drain.is_plugged { found.extend([drain.grate.square(), drain.outfall.square()]) }
  }

  found
}

fn bagged_squares(lines: [Line]) -> List<Square> {
  claim every square in 0..square_count { result.has(square) == is_bagged(lines, square) }

  var found = List<Square>()
  for line in lines { found.append(line.squares()) }

  found
}

// The top of whatever stands in each square, once every line has been built.
fn surface(plan: Plan) -> Heights {
  claim every square in 0..square_count {
    every level: Int {
      (result[square] >= level) == stops_water(plan, level, square)
    }
  }

  base = footing(plan.ground, plan.walls, plan.buildings)
  var heights: Heights = base
  raise(
    edit heights,
    bagged_squares(plan.lines),
    square => sandbags.trusted_top(base[square], plan.crest()),
  )
  clear(edit heights, plan.ground, indoor_squares(plan.buildings))
  clear(edit heights, plan.ground, open_mouths(plan.drains))
  heights
}

// For each square, the other end of each open drain that has an end there.
pub fn far_ends(drains: [Drain]) -> Exits {
  claim every a in 0..square_count {
    every b in 0..square_count { result[a].has(b) == is_one_drain(drains, a, b) }
  }

  var ends: Exits = List<List<Square>>.filled(square_count, [])
  for drain in drains {
    if drain.is_plugged { continue }
    ends[drain.grate.square()].push(drain.outfall.square())
    ends[drain.outfall.square()].push(drain.grate.square())
  }

  ends
}

fn networks(drains: [Drain]) -> Networks {
  claim every a in 0..square_count {
    every b in 0..square_count { is_piped(result, a, b) == is_drained(drains, a, b) }
  }

  claim run_both_ways(result)

  exits = far_ends(drains)
  prove every a in 0..square_count {
    every b in 0..square_count {
      is_drained(drains, a, b) == (is_open_mouth(drains, a) and groups.are_joined(a, b, exits))
    }
  }

  by_each_end(groups.of(open_mouths(drains), exits))
}

fn by_each_end(joined: [List<Square>]) -> Networks {
  claim every end, ends in result { joined.has(ends) and ends.has(end) }
  claim every ends in joined {
    every end in ends { result.has(end) }
  }

  var found: Networks = Map()
  for ends in joined {
    for end in ends { found[end] = ends }
  }

  found
}

fn sea(ground: Heights) -> List<Square> {
  claim every square in 0..square_count { result.has(square) == is_sea(ground, square) }

  var found = List<Square>()
  for square in 0..square_count {
    if is_sea(ground, square) { found.push(square) }
  }

  found
}

pub spec fn is_terrain_of(terrain: Terrain, plan: Plan) -> Bool {
  (every square in 0..square_count {
    (every level: Int {
      (terrain.heights[square] >= level) == stops_water(plan, level, square)
    }) and terrain.sea.has(square) == is_sea(plan.ground, square)
  })
    and (every a in 0..square_count {
      every b in 0..square_count {
        is_piped(terrain.networks, a, b) == is_drained(plan.drains, a, b)
      }
    })
    and run_both_ways(terrain.networks)
}

pub fn terrain(plan: Plan) -> Terrain {
  claim is_terrain_of(result, plan)

  Terrain { heights: surface(plan), sea: sea(plan.ground), networks: networks(plan.drains) }
}
