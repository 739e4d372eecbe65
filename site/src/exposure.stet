// How near each building is to flooding, or how badly it floods, with the plan's defenses in place.
import ./defenses { has_sea, is_terrain_of }
import ./flood { Terrain }
import ./grid { Area, Square, square_count }
import ./margins { SafeLevels }
import ./plan { Plan, Supplies, WaterLevel }
import ./protection { is_reachable, is_way_in }

// `safe` is the highest sea that has no way in, and `depth` is measured from the ground.
pub type Exposure = dry_up_to(safe: Int) | water_up_to(depth: Int, safe: Int) | no_sea

pub spec fn is_exposure_of(exposure: Exposure, plan: Plan, area: Area) -> Bool {
  match exposure {
    :dry_up_to(safe) =>
      has_sea(plan.ground) and safe >= plan.forecast and is_highest_safe_sea(safe, plan, area)
    :water_up_to(depth, safe) =>
      depth > 0 and is_greatest_depth(depth, plan, area) and is_highest_safe_sea(safe, plan, area)
    :no_sea => not has_sea(plan.ground)
  }
}

// No sea up to this level has a way in, and every higher one does.
pub spec fn is_highest_safe_sea(safe: Int, plan: Plan, area: Area) -> Bool {
  every level: Int { is_reachable(plan, level, area) == (level > safe) }
}

// Of the area's squares that the forecast reaches, one is this deep and none is deeper.
spec fn is_greatest_depth(depth: Int, plan: Plan, area: Area) -> Bool {
  (every square in 0..square_count {
    if area.covers(square) and floods(plan, plan.forecast, square) {
      plan.forecast - plan.ground[square] <= depth
    }
  })
    and any square in 0..square_count {
      area.covers(square)
        and floods(plan, plan.forecast, square)
        and plan.forecast - plan.ground[square] == depth
    }
}

pub spec fn floods(plan: Plan, level: Int, square: Square) -> Bool {
  any route: List<Square> {
    is_way_in(plan, level, route) and route[route.size - 1] == square
  }
}

pub fn exposures(plan: Plan, levels: SafeLevels) -> List<Exposure> {
  proved require is_terrain_of(levels.terrain, plan)
  claim result.size == plan.buildings.size
  claim every i, building in plan.buildings { is_exposure_of(result[i], plan, building.area) }

  var found = List<Exposure>()
  for building in plan.buildings { found.push(exposure(plan, levels, building.area)) }
  found
}

fn exposure(plan: Plan, levels: SafeLevels, area: Area) -> Exposure {
  proved require is_terrain_of(levels.terrain, plan)
  claim is_exposure_of(result, plan, area)

  safe = highest_safe_sea(plan, levels, area) else return :no_sea
  if deepest(plan, levels, area) is some(depth) {
    :water_up_to(depth, safe)
  } else {
    :dry_up_to(safe)
  }
}

pub fn highest_safe_sea(plan: Plan, levels: SafeLevels, area: Area) -> Int? {
  proved require is_terrain_of(levels.terrain, plan)
  claim (result is not none) == has_sea(plan.ground)
  claim if result is some(safe) { is_highest_safe_sea(safe, plan, area) }

  prove every level: Int {
    is_reachable(plan, level, area) == margins.reaches(levels.terrain, level, area)
  }

  levels.of_area(area)
}

fn deepest(plan: Plan, levels: SafeLevels, area: Area) -> Int? {
  proved require is_terrain_of(levels.terrain, plan)
  claim match result {
    some(depth) => depth > 0 and is_greatest_depth(depth, plan, area)
    none => not is_reachable(plan, plan.forecast, area)
  }

  proof ways_in_are_routes(plan, levels.terrain, plan.forecast)
  prove every square in 0..square_count {
    levels.is_wet_at(plan.forecast, square) == floods(plan, plan.forecast, square)
  }

  prove every square in 0..square_count {
    if floods(plan, plan.forecast, square) { plan.ground[square] < plan.forecast }
  }

  prove every route: List<Square> {
    if is_way_in(plan, plan.forecast, route) { floods(plan, plan.forecast, route[route.size - 1]) }
  }

  wet = area.squares().filter(square => levels.is_wet_at(plan.forecast, square))
  prove every square in 0..square_count {
    wet.has(square) == (area.covers(square) and floods(plan, plan.forecast, square))
  }

  wet.map(square => plan.forecast - plan.ground[square]).max()
}

pub proof fn ways_in_are_routes(plan: Plan, terrain: Terrain, level: Int) {
  require is_terrain_of(terrain, plan)
  claim every route: List<Square> {
    is_way_in(plan, level, route) == terrain.is_route(level, route)
  }
}

// A planner who's told "dry up to" a level can raise the forecast that far, and the building is
// still protected.
pub proof fn stays_protected_up_to_its_level(
  plan: Plan,
  area: Area,
  safe: Int,
  forecast: WaterLevel,
) {
  require is_exposure_of(:dry_up_to(safe), plan, area) and forecast <= safe
  claim not is_reachable(Plan { ..plan, forecast }, forecast, area)

  prove every route: List<Square> {
    if is_way_in(Plan { ..plan, forecast }, forecast, route) { is_way_in(plan, forecast, route) }
  }
}

// A building has a safe level just when it's protected, and a depth just when it's flooded.
pub proof fn agrees_with_its_status(plan: Plan, i: Size, exposure: Exposure) {
  require i < plan.buildings.size and is_exposure_of(exposure, plan, plan.buildings[i].area)
  claim if protection.assess(plan) returns outcome {
    (exposure is :dry_up_to(_)) == (outcome.statuses[i] == :protected)
      and (exposure is :water_up_to(_, _)) == (outcome.statuses[i] == :flooded)
  }
}

pub proof fn supplies_change_no_exposure(
  plan: Plan,
  supplies: Supplies,
  area: Area,
  before: Exposure,
  after: Exposure,
) {
  require is_exposure_of(before, plan, area)
    and is_exposure_of(after, Plan { ..plan, supplies }, area)
  claim after == before

  spec other = Plan { ..plan, supplies }
  prove every level: Int {
    is_reachable(other, level, area) == is_reachable(plan, level, area)
  }

  prove every square in 0..square_count {
    floods(other, plan.forecast, square) == floods(plan, plan.forecast, square)
  }
}
