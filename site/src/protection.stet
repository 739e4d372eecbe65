// Decides which buildings may be called protected.
import ./defenses { has_sea, is_drained, is_sea, is_terrain_of, stops_water }
import ./flood { Flood, every_route_ends_in_water }
import ./grid { Area, Square, square_count, touches }
import ./plan { Plan }

// On a map that has no sea, nothing floods, but that's no reason to call anything protected.
pub type Status = protected | flooded | unknown

pub spec fn is_step(plan: Plan, from: Square, to: Square) -> Bool {
  touches(from, to) or is_drained(plan.drains, from, to)
}

// A route below a water level from the sea, over the ground and through open drains.
pub spec fn is_way_in(plan: Plan, level: Int, route: [Square]) -> Bool {
  route.size > 0
    and is_sea(plan.ground, route[0])
    and (every square in route { not stops_water(plan, level, square) })
    and (every i in 1..route.size { is_step(plan, route[i - 1], route[i]) })
}

pub spec fn is_reachable(plan: Plan, level: Int, area: Area) -> Bool {
  any route: List<Square> {
    is_way_in(plan, level, route) and area.covers(route[route.size - 1])
  }
}

// `statuses` has one for each of the plan's buildings.
pub data Outcome { flood: Flood, statuses: List<Status> }

pub fn assess(plan: Plan) -> Outcome {
  claim is_terrain_of(result.flood.terrain, plan) and result.flood.level == plan.forecast
  claim result.statuses.size == plan.buildings.size
  claim every i, building in plan.buildings {
    (result.statuses[i] == :protected)
      == (has_sea(plan.ground) and not is_reachable(plan, plan.forecast, building.area))
  }

  claim every i, building in plan.buildings {
    (result.statuses[i] == :flooded) == is_reachable(plan, plan.forecast, building.area)
  }

  flood = Flood(defenses.terrain(plan), plan.forecast)
  var statuses = List<Status>()
  for building in plan.buildings { statuses.push(status(plan, flood, building.area)) }
  Outcome { flood, statuses }
}

fn status(plan: Plan, flood: Flood, area: Area) -> Status {
  proved require is_terrain_of(flood.terrain, plan) and flood.level == plan.forecast
  claim (result == :flooded) == is_reachable(plan, plan.forecast, area)
  claim (result == :unknown) == flood.terrain.sea.is_empty()

  if first_wet_square(flood, area) is some(square) {
    route = flood.route_to(square)
    prove is_way_in(plan, plan.forecast, route) and area.covers(route[route.size - 1])
    return :flooded
  }

  // Any way in would end on a wet square, and the area has none.
  prove every route: List<Square> {
    if is_way_in(plan, plan.forecast, route) { flood.is_wet(route[route.size - 1]) }
  } by {
    every_way_in_ends_in_water(plan, flood, route)
  }

  if flood.terrain.sea.is_empty() { :unknown } else { :protected }
}

// Where the water first enters an area, if it does.
pub fn first_wet_square(flood: Flood, area: Area) -> Square? {
  claim match result {
    some(square) => area.covers(square) and flood.is_wet(square)
    none => every square in 0..square_count { not (area.covers(square) and flood.is_wet(square)) }
  }

  area.squares()
    .filter(square => flood.is_wet(square))
    .min_by(square => flood.distance_to(square) else 0)
}

proof fn every_way_in_ends_in_water(plan: Plan, flood: Flood, route: [Square]) {
  require is_terrain_of(flood.terrain, plan) and flood.level == plan.forecast
  require is_way_in(plan, plan.forecast, route)
  claim flood.is_wet(route[route.size - 1])

  // A way in is a route over the terrain, and the flood misses none of those.
  prove flood.terrain.is_route(flood.level, route)

  every_route_ends_in_water(flood, route)  // This is where the induction is.
}
