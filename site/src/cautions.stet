// What a planner should go and check, where a key building is protected only as far as the map can
// tell.
import ./catchment { Zones, catchments }
import ./defenses { is_drained, is_sea, is_terrain_of, stops_water }
import ./exposure { floods, is_highest_safe_sea }
import ./flood { Terrain }
import ./grid { Area, Chain, Square, is_on_edge, square_count }
import ./margins { SafeLevels }
import ./plan { Building, Plan }
import ./protection { is_reachable, is_step }

// A drain is given by its position in the plan's list. `safe` is the buildings' "Dry up to".
pub type Doubt = open_drain(Size) | low_edge(Square) | thin_margin(safe: Int, at: Square)

// For each doubt, the positions of the buildings that share it.
pub type Cautions = Map<Doubt, List<Size>>

// Only a key building that's protected gets cautions.
pub spec fn is_relied_on(plan: Plan, building: Building) -> Bool {
  building.matters
    and (any square in 0..square_count { is_sea(plan.ground, square) })
    and not is_reachable(plan, plan.forecast, building.area)
}

// A route below a water level, over the ground and through open drains, that can start anywhere.
spec fn is_low(plan: Plan, level: Int, route: Chain) -> Bool {
  (every square in route.squares { not stops_water(plan, level, square) })
    and every i in 1..route.squares.size { is_step(plan, route.squares[i - 1], route.squares[i]) }
}

// If the forecast's water were on this square, it would get to the area.
spec fn would_flood(plan: Plan, from: Square, area: Area) -> Bool {
  any to in 0..square_count {
    area.covers(to)
      and any route: Chain { route.leads(from, to) and is_low(plan, plan.forecast, route) }
  }
}

// A sea at the safe level comes right up to this square, and is stopped by it. One that's 1 cm
// higher goes on from there to the area, without passing anywhere that the first one floods.
spec fn gets_over(plan: Plan, safe: Int, at: Square, area: Area) -> Bool {
  stops_water(plan, safe, at)
    and (any wet in 0..square_count { floods(plan, safe, wet) and is_step(plan, at, wet) })
    and any to in 0..square_count {
      area.covers(to) and any route: Chain {
        route.leads(at, to)
          and is_low(plan, safe + 1, route)
          and every square in route.squares { not floods(plan, safe, square) }
      }
    }
}

pub spec fn is_true_of(doubt: Doubt, plan: Plan, area: Area) -> Bool {
  match doubt {
    :open_drain(index) => index < plan.drains.size
      and not plan.drains[index].is_plugged
      and any end in 0..square_count {
        is_drained(plan.drains, plan.drains[index].grate.square(), end)
          and would_flood(plan, end, area)
      }
    :low_edge(square) => is_on_edge(square) and would_flood(plan, square, area)
    :thin_margin(safe, at) => is_highest_safe_sea(safe, plan, area)
      and safe < plan.forecast + plan.freeboard
      and gets_over(plan, safe, at, area)
  }
}

// An area has a thin margin just when a sea at the top of the margin would reach it.
pub spec fn is_in_doubt(plan: Plan, area: Area) -> Bool {
  (any index in 0..plan.drains.size { is_true_of(:open_drain(index), plan, area) })
    or (any square in 0..square_count { is_true_of(:low_edge(square), plan, area) })
    or is_reachable(plan, plan.forecast + plan.freeboard, area)
}

// Every one of these doubts is true of the building, and none that's called for is left out.
spec fn are_doubts_of(doubts: [Doubt], plan: Plan, building: Building) -> Bool {
  if not is_relied_on(plan, building) { return doubts.is_empty() }

  area = building.area
  (every doubt in doubts { is_true_of(doubt, plan, area) })
    and (every index in 0..plan.drains.size {
      if is_true_of(:open_drain(index), plan, area) { doubts.has(:open_drain(index)) }
    })
    and (every square in 0..square_count {
      if is_true_of(:low_edge(square), plan, area) { doubts.any(doubt => doubt is :low_edge(_)) }
    })
    and if is_reachable(plan, plan.forecast + plan.freeboard, area) {
      doubts.any(doubt => doubt is :thin_margin(_, _))
    }
}

// The cautions name each building for its own doubts, and for no others.
pub spec fn are_cautions_of(cautions: Cautions, plan: Plan) -> Bool {
  (every _, buildings in cautions {
    not buildings.is_empty() and every i in buildings { i < plan.buildings.size }
  })
    and every i, building in plan.buildings {
      are_doubts_of(cautions.keys().filter(doubt => names(cautions, doubt, i)), plan, building)
    }
}

spec fn names(cautions: Cautions, doubt: Doubt, building: Size) -> Bool {
  cautions.get(doubt) is some(buildings) and buildings.has(building)
}

pub fn of(plan: Plan, levels: SafeLevels) -> Cautions {
  proved require is_terrain_of(levels.terrain, plan)
  claim are_cautions_of(result, plan)

  gather(doubts_of_each(plan, levels))
}

// The doubts about each of the plan's buildings.
fn doubts_of_each(plan: Plan, levels: SafeLevels) -> List<List<Doubt>> {
  proved require is_terrain_of(levels.terrain, plan)
  claim result.size == plan.buildings.size
  claim every i, building in plan.buildings { are_doubts_of(result[i], plan, building) }

  terrain = levels.terrain
  safe_levels = plan.buildings.map(building => safe_level(plan, levels, building))
  var floors = List<List<Square>>(), first_wet = List<List<Square>>()
  for i, building in plan.buildings {
    floor = if safe_levels[i] is none { [] } else { building.area.squares() }
    first_wet.push(floor.filter(square => levels.of_square(square) == safe_levels[i]))
    floors.push(floor)
  }

  hollows = catchments(terrain, low_ground(terrain, plan.forecast), floors)
  pools = catchments(terrain, thin_ground(plan, levels), first_wet)
  var found = List<List<Doubt>>()
  for i, building in plan.buildings {
    var own = open_drains(plan, terrain, hollows[i])
    if lowest_edge(plan, hollows[i]) is some(square) { own.push(:low_edge(square)) }
    if safe_levels[i] is some(safe) and safe < plan.crest() {
      own.push(:thin_margin(safe, brim(levels, safe, pools[i])))
    }

    found.push(own)
  }

  found
}

// A building's "Dry up to", if it's one that gets cautions.
fn safe_level(plan: Plan, levels: SafeLevels, building: Building) -> Int? {
  proved require is_terrain_of(levels.terrain, plan)
  claim (result is not none) == is_relied_on(plan, building)

  if not building.matters { return none }
  safe = try exposure.highest_safe_sea(plan, levels, building.area)
  if safe < plan.forecast { none } else { safe }
}

fn low_ground(terrain: Terrain, level: Int) -> Zones {
  claim every square in 0..square_count {
    result[square] == if terrain.heights[square] < level { some(level) } else { none }
  }

  List<Int?>.filled_by(square_count, square => if terrain.heights[square] < level {
    level
  } else {
    none
  })
}

// The ground that floods within the margin, in pools that each fill at one level.
fn thin_ground(plan: Plan, levels: SafeLevels) -> Zones {
  List<Int?>.filled_by(square_count, square => {
    safe = try levels.of_square(square)
    if plan.forecast <= safe < plan.crest() { safe } else { none }
  })
}

// The drains whose water would come out in a hollow.
fn open_drains(plan: Plan, terrain: Terrain, hollow: [Square]) -> List<Doubt> {
  proved require is_terrain_of(terrain, plan)
  claim every doubt: Doubt {
    result.has(doubt)
      == (doubt is :open_drain(index)
        and index < plan.drains.size
        and not plan.drains[index].is_plugged
        and any end in hollow {
          is_drained(plan.drains, plan.drains[index].grate.square(), end)
        })
  }

  low = Set.of(hollow)
  var found = List<Doubt>()
  for index, drain in plan.drains {
    if not drain.is_plugged and terrain.network_at(drain.grate.square()).any(end => low.has(end)) {
      found.push(:open_drain(index))
    }
  }

  found
}

fn lowest_edge(plan: Plan, hollow: [Square]) -> Square? {
  hollow.filter(square => is_on_edge(square)).min_by(square => plan.ground[square])
}

// The first place where the sea stands ready to spill into a pool. The pool's squares work outward
// from a building, so this isn't the far end of a pier that happens to be just as high.
fn brim(levels: SafeLevels, safe: Int, pool: [Square]) -> Square {
  pool.first_where(
    square => levels.terrain.heights[square] == safe
      and levels.terrain.exits(square).any(other => levels.is_wet_at(safe, other))
  ) else panic("the sea gets into each pool somewhere")
}

// Gives each doubt one entry, with all the buildings that have it.
fn gather(doubts: [List<Doubt>]) -> Cautions {
  claim every doubt, buildings in result {
    not buildings.is_empty() and every i in buildings { i < doubts.size and doubts[i].has(doubt) }
  }

  claim every i, own in doubts {
    every doubt in own { result.get(doubt) is some(buildings) and buildings.has(i) }
  }

  var found: Cautions = Map()
  for i, own in doubts {
    for doubt in own { found.get_or_insert(doubt, []).push(i) }
  }

  found
}
