// What a planner should go and check, where a key building is protected only as far as the map can
// tell.
import ./catchment { Zones, catchments }
import ./defenses { has_sea, is_drained, is_terrain_of, stops_water }
import ./exposure { floods, is_highest_safe_sea }
import ./flood { Terrain }
import ./grid { Area, Chain, Square, is_on_edge, square_count }
import ./margins { SafeLevels }
import ./plan { Building, Plan, Supplies }
import ./protection { is_reachable, is_step }

part proofs/cautions

// A drain is given by its position in the plan's list. `safe` is the buildings' "Dry up to".
pub type Doubt = open_drain(Size) | low_edge(Square) | thin_margin(safe: Int, at: Square)

// For each doubt, the positions of the buildings that share it.
pub type Cautions = Map<Doubt, List<Size>>

// Only a key building that's protected gets cautions.
pub spec fn is_relied_on(plan: Plan, building: Building) -> Bool {
  building.matters and has_sea(plan.ground) and not is_reachable(plan, plan.forecast, building.area)
}

// A route below a water level, over the ground and through open drains, that can start anywhere.
spec fn is_low(plan: Plan, level: Int, route: Chain) -> Bool {
  (every square in route.squares { not stops_water(plan, level, square) })
    and every i in 1..route.squares.size { is_step(plan, route.squares[i - 1], route.squares[i]) }
}

// If the forecast's water were on this square, it would get to the area.
spec fn would_flood(plan: Plan, from: Square, area: Area) -> Bool {
  any to in 0..square_count {
    area.covers(to)
      and any route: Chain { route.leads(from, to) and is_low(plan, plan.forecast, route) }
  }
}

// A sea at this level comes right up to the square, and is stopped by it.
spec fn is_barrier(plan: Plan, level: Int, square: Square) -> Bool {
  stops_water(plan, level, square)
    and any wet in 0..square_count { floods(plan, level, wet) and is_step(plan, square, wet) }
}

// Water that's 1 cm above the safe level would go on from this square to the area, without passing
// anywhere that the safe level floods.
spec fn is_on_the_way(plan: Plan, safe: Int, from: Square, area: Area) -> Bool {
  any to in 0..square_count {
    area.covers(to) and any route: Chain {
      route.leads(from, to)
        and is_low(plan, safe + 1, route)
        and every square in route.squares { not floods(plan, safe, square) }
    }
  }
}

pub spec fn is_true_of(doubt: Doubt, plan: Plan, area: Area) -> Bool {
  match doubt {
    :open_drain(index) => index < plan.drains.size
      and not plan.drains[index].is_plugged
      and any end in 0..square_count {
        is_drained(plan.drains, plan.drains[index].grate.square(), end)
          and would_flood(plan, end, area)
      }
    :low_edge(square) => is_on_edge(square) and would_flood(plan, square, area)
    :thin_margin(safe, at) => is_highest_safe_sea(safe, plan, area)
      and safe < plan.forecast + plan.freeboard
      and is_barrier(plan, safe, at)
      and is_on_the_way(plan, safe, at, area)
  }
}

// An area has a thin margin just when a sea at the top of the margin would reach it.
pub spec fn is_in_doubt(plan: Plan, area: Area) -> Bool {
  (any index in 0..plan.drains.size { is_true_of(:open_drain(index), plan, area) })
    or (any square in 0..square_count { is_true_of(:low_edge(square), plan, area) })
    or is_reachable(plan, plan.forecast + plan.freeboard, area)
}

// Every one of these doubts is true of the building, and none that's called for is left out.
spec fn are_doubts_of(doubts: [Doubt], plan: Plan, building: Building) -> Bool {
  if not is_relied_on(plan, building) { return doubts.is_empty() }

  area = building.area
  (every doubt in doubts { is_true_of(doubt, plan, area) })
    and (every index in 0..plan.drains.size {
      if is_true_of(:open_drain(index), plan, area) { doubts.has(:open_drain(index)) }
    })
    and (every square in 0..square_count {
      if is_true_of(:low_edge(square), plan, area) { doubts.any(doubt => doubt is :low_edge(_)) }
    })
    and if is_reachable(plan, plan.forecast + plan.freeboard, area) {
      doubts.any(doubt => doubt is :thin_margin(_, _))
    }
}

// The cautions name each building for its own doubts, and for no others.
pub spec fn are_cautions_of(cautions: Cautions, plan: Plan) -> Bool {
  (every _, buildings in cautions {
    not buildings.is_empty() and every i in buildings { i < plan.buildings.size }
  }) and every i, building in plan.buildings { are_doubts_of(naming(cautions, i), plan, building) }
}

spec fn naming(cautions: Cautions, building: Size) -> [Doubt] {
  cautions.keys().filter(doubt => names(cautions, doubt, building))
}

spec fn names(cautions: Cautions, doubt: Doubt, building: Size) -> Bool {
  cautions.get(doubt) is some(buildings) and buildings.has(building)
}

pub fn of(plan: Plan, levels: SafeLevels) -> Cautions {
  proved require is_terrain_of(levels.terrain, plan)
  claim are_cautions_of(result, plan)
  claim result.is_empty() == every building in plan.buildings {
    not (is_relied_on(plan, building) and is_in_doubt(plan, building.area))
  }

  (low, thin) = (hollows(plan, levels), thin_margins(plan, levels))
  var doubts = List<List<Doubt>>()
  for at, building in plan.buildings {
    invariant doubts.size == at

    doubts.push(doubts_about(plan, levels.terrain, building, low[at], thin[at]))
  }

  found = gather(doubts)
  proof gathering_keeps_each_doubt(found, doubts, plan)
  found
}

fn doubts_about(
  plan: Plan,
  terrain: Terrain,
  building: Building,
  hollow: [Square],
  thin: Doubt?,
) -> List<Doubt> {
  proved require is_terrain_of(terrain, plan)
  proved require is_hollow_of(hollow, plan, building) and is_thin_margin_of(thin, plan, building)
  claim are_doubts_of(result, plan, building)

  var found = open_drains(plan, terrain, hollow)
  if lowest_edge(plan, hollow) is some(square) { found.push(:low_edge(square)) }
  if thin is some(doubt) { found.push(doubt) }
  found
}

// A building's "Dry up to", if it's one that gets cautions.
fn safe_level(plan: Plan, levels: SafeLevels, building: Building) -> Int? {
  proved require is_terrain_of(levels.terrain, plan)
  claim (result is not none) == is_relied_on(plan, building)
  claim if result is some(safe) { is_highest_safe_sea(safe, plan, building.area) }

  if not building.matters { return none }
  safe = try exposure.highest_safe_sea(plan, levels, building.area)
  if safe < plan.forecast { none } else { safe }
}

// For each building that gets cautions, the ground that's joined to it below the water level.
fn hollows(plan: Plan, levels: SafeLevels) -> List<List<Square>> {
  proved require is_terrain_of(levels.terrain, plan)
  claim result.size == plan.buildings.size
  claim every i, building in plan.buildings { is_hollow_of(result[i], plan, building) }

  var floors = List<List<Square>>()
  for at, building in plan.buildings {
    invariant floors.size == at

    floors.push(
      if safe_level(plan, levels, building) is none { [] } else { building.area.squares() }
    )
  }

  low: Zones = List<Int?>.filled_by(
    square_count,
    square => if levels.terrain.heights[square] < plan.forecast { 0 } else { none },
  )
  found = catchments(levels.terrain, low, floors)
  prove every i, building in plan.buildings { is_hollow_of(found[i], plan, building) } by {
    catchment_is_hollow(plan, levels.terrain, low, building, floors[i], found[i])
  }

  found
}

// The drains whose water would come out in a hollow.
fn open_drains(plan: Plan, terrain: Terrain, hollow: [Square]) -> List<Doubt> {
  proved require is_terrain_of(terrain, plan)
  claim every doubt in result {
    doubt is :open_drain(index) and comes_out_in(plan, index, hollow)
  }

  claim every index in 0..plan.drains.size {
    if comes_out_in(plan, index, hollow) { result.has(:open_drain(index)) }
  }

  low = Set.of(hollow)
  var found = List<Doubt>()
  for at, drain in plan.drains {
    invariant every doubt in found {
      doubt is :open_drain(index) and comes_out_in(plan, index, hollow)
    }

    invariant every index in 0..at {
      if comes_out_in(plan, index, hollow) { found.has(:open_drain(index)) }
    }

    ends = terrain.network_at(drain.grate.square())
    prove every end in 0..square_count {
      ends.has(end) == is_drained(plan.drains, drain.grate.square(), end)
    }

    if not drain.is_plugged and ends.any(end => low.has(end)) { found.push(:open_drain(at)) }
  }

  found
}

fn lowest_edge(plan: Plan, hollow: [Square]) -> Square? {
  claim match result {
    some(square) => hollow.has(square) and is_on_edge(square)
    none => every square in hollow { not is_on_edge(square) }
  }

  hollow.filter(square => is_on_edge(square)).min_by(square => plan.ground[square])
}

// A building's pool is the ground that's joined to it, and floods at the same level.
fn thin_margins(plan: Plan, levels: SafeLevels) -> List<Doubt?> {
  proved require is_terrain_of(levels.terrain, plan)
  claim result.size == plan.buildings.size
  claim every i, building in plan.buildings { is_thin_margin_of(result[i], plan, building) }

  var first_wet = List<List<Square>>()
  for at, building in plan.buildings {
    invariant first_wet.size == at
    invariant every i in 0..at {
      are_first_wet(first_wet[i], plan, levels, plan.buildings[i].area)
    }

    first_wet.push(first_wet_squares(plan, levels, building))
  }

  thin: Zones = List<Int?>.filled_by(square_count, square => {
    safe = try levels.of_square(square)
    if plan.forecast <= safe < plan.crest() { safe } else { none }
  })

  pools = catchments(levels.terrain, thin, first_wet)
  var found = List<Doubt?>()
  for at, building in plan.buildings {
    invariant found.size == at

    proof catchment_is_pool(plan, levels, thin, building.area, first_wet[at], pools[at])
    found.push(thin_margin(plan, levels, building, pools[at]))
  }

  found
}

fn first_wet_squares(plan: Plan, levels: SafeLevels, building: Building) -> List<Square> {
  proved require is_terrain_of(levels.terrain, plan)
  claim are_first_wet(result, plan, levels, building.area)

  safe = safe_level(plan, levels, building) else return []
  building.area.squares().filter(square => levels.of_square(square) == safe)
}

// The pool's squares work outward from a building, so the first that holds the sea back isn't the
// far end of a pier that happens to be just as high.
fn thin_margin(plan: Plan, levels: SafeLevels, building: Building, pool: [Square]) -> Doubt? {
  proved require is_terrain_of(levels.terrain, plan) and is_pool_of(pool, plan, building.area)
  claim is_thin_margin_of(result, plan, building)

  safe = try safe_level(plan, levels, building)
  if safe >= plan.crest() { return none }
  at = pool.first_where(square => holds_back(plan, levels, safe, square))
    else panic("the sea gets into each pool somewhere")
  :thin_margin(safe, at)
}

fn holds_back(plan: Plan, levels: SafeLevels, level: Int, square: Square) -> Bool {
  proved require is_terrain_of(levels.terrain, plan)
  claim result == is_barrier(plan, level, square)

  proof exposure.ways_in_are_routes(plan, levels.terrain, level)
  prove every other in 0..square_count {
    levels.is_wet_at(level, other) == floods(plan, level, other)
  }

  levels.terrain.heights[square] >= level
    and levels.terrain.exits(square).any(other => levels.is_wet_at(level, other))
}

// Gives each doubt one entry, with all the buildings that have it.
fn gather(doubts: [List<Doubt>]) -> Cautions {
  claim is_gathered(result, doubts, doubts.size, [])

  var found: Cautions = Map()
  for i, own in doubts {
    for at, doubt in own {
      invariant is_gathered(found, doubts, i, own[..at])

      found.get_or_insert(doubt, []).push(i)
    }
  }

  found
}
