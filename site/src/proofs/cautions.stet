// What each stage of the search hands on to the next, in the plan's own terms.
part of cautions

spec fn is_floor_of(floor: [Square], plan: Plan, building: Building) -> Bool {
  every square in 0..square_count {
    floor.has(square) == (is_relied_on(plan, building) and building.area.covers(square))
  }
}

spec fn is_hollow_of(hollow: [Square], plan: Plan, building: Building) -> Bool {
  every square in 0..square_count {
    hollow.has(square)
      == (is_relied_on(plan, building) and would_flood(plan, square, building.area))
  }
}

proof fn catchment_is_hollow(
  plan: Plan,
  terrain: Terrain,
  low: Zones,
  building: Building,
  floor: [Square],
  found: [Square],
) {
  require is_terrain_of(terrain, plan) and is_floor_of(floor, plan, building)
  require every square in 0..square_count {
    low[square] == if terrain.heights[square] < plan.forecast { some(0) } else { none }
  }

  require catchment.is_catchment(found, terrain, low, floor)
  claim is_hollow_of(found, plan, building)

  prove every route: Chain {
    catchment.keeps_to_a_zone(terrain, low, route) == is_low(plan, plan.forecast, route)
  }
}

spec fn comes_out_in(plan: Plan, index: Size, hollow: [Square]) -> Bool {
  index < plan.drains.size and not plan.drains[index].is_plugged and any end in hollow {
    is_drained(plan.drains, plan.drains[index].grate.square(), end)
  }
}

spec fn are_first_wet(squares: [Square], plan: Plan, levels: SafeLevels, area: Area) -> Bool {
  every square in squares {
    area.covers(square)
      and levels.of_square(square) is some(safe)
      and is_highest_safe_sea(safe, plan, area)
  }
}

spec fn is_pool_of(pool: [Square], plan: Plan, area: Area) -> Bool {
  every safe: Int {
    if is_highest_safe_sea(safe, plan, area) {
      every square in pool { is_on_the_way(plan, safe, square, area) }
    }
  }
}

proof fn catchment_is_pool(
  plan: Plan,
  levels: SafeLevels,
  thin: Zones,
  area: Area,
  first_wet: [Square],
  found: [Square],
) {
  require is_terrain_of(levels.terrain, plan) and are_first_wet(first_wet, plan, levels, area)
  require every square in 0..square_count {
    thin[square] is none or thin[square] == levels.of_square(square)
  }

  require catchment.is_catchment(found, levels.terrain, thin, first_wet)
  claim is_pool_of(found, plan, area)

  prove every safe: Int {
    if is_highest_safe_sea(safe, plan, area) {
      every square in found { is_on_the_way(plan, safe, square, area) }
    }
  } by {
    prove every to in first_wet {
      every square in found {
        if catchment.runs_to(levels.terrain, thin, square, to) {
          is_on_the_way(plan, safe, square, area)
        }
      }
    } by {
      run_is_on_the_way(plan, levels, thin, safe, square, to, area)
    }
  }
}

proof fn run_is_on_the_way(
  plan: Plan,
  levels: SafeLevels,
  thin: Zones,
  safe: Int,
  from: Square,
  to: Square,
  area: Area,
) {
  require is_terrain_of(levels.terrain, plan) and area.covers(to) and levels.of_square(to) == safe
  require every square in 0..square_count {
    thin[square] is none or thin[square] == levels.of_square(square)
  }

  require catchment.runs_to(levels.terrain, thin, from, to)
  claim is_on_the_way(plan, safe, from, area)

  prove every square in 0..square_count {
    if thin[square] == safe {
      not stops_water(plan, safe + 1, square) and not floods(plan, safe, square)
    }
  } by {
    floods_just_above(plan, levels, safe, square)
  }
}

proof fn floods_just_above(plan: Plan, levels: SafeLevels, safe: Int, square: Square) {
  require is_terrain_of(levels.terrain, plan) and levels.of_square(square) == safe
  claim not stops_water(plan, safe + 1, square) and not floods(plan, safe, square)

  exposure.ways_in_are_routes(plan, levels.terrain, safe)
  prove not levels.is_wet_at(safe, square)
}

spec fn is_thin_margin_of(thin: Doubt?, plan: Plan, building: Building) -> Bool {
  is_thin = is_relied_on(plan, building)
    and is_reachable(plan, plan.forecast + plan.freeboard, building.area)
  doubt = thin else return not is_thin
  is_thin and doubt is :thin_margin(_, _) and is_true_of(doubt, plan, building.area)
}

// The doubts of the first `done` buildings have been entered, and these of the next one.
spec fn is_gathered(cautions: Cautions, doubts: [List<Doubt>], done: Size, begun: [Doubt]) -> Bool {
  done <= doubts.size
    and (every _, buildings in cautions { not buildings.is_empty() })
    and every doubt: Doubt {
      every i: Size {
        names(cautions, doubt, i)
          == if i < done { doubts[i].has(doubt) } else { i == done and begun.has(doubt) }
      }
    }
}

proof fn order_is_ignored(doubts: [Doubt], same: [Doubt], plan: Plan, building: Building) {
  require are_doubts_of(doubts, plan, building)
  require every doubt: Doubt { same.has(doubt) == doubts.has(doubt) }
  claim are_doubts_of(same, plan, building)
}

proof fn gathering_keeps_each_doubt(cautions: Cautions, doubts: [List<Doubt>], plan: Plan) {
  require is_gathered(cautions, doubts, doubts.size, []) and doubts.size == plan.buildings.size
  require every i, building in plan.buildings { are_doubts_of(doubts[i], plan, building) }
  claim are_cautions_of(cautions, plan)
  claim cautions.is_empty() == every building in plan.buildings {
    not (is_relied_on(plan, building) and is_in_doubt(plan, building.area))
  }

  prove every i, building in plan.buildings {
    are_doubts_of(naming(cautions, i), plan, building)
  } by {
    prove every doubt: Doubt { naming(cautions, i).has(doubt) == names(cautions, doubt, i) }
    order_is_ignored(doubts[i], naming(cautions, i), plan, building)
  }

  prove every i, building in plan.buildings {
    doubts[i].is_empty() == not (is_relied_on(plan, building) and is_in_doubt(plan, building.area))
  } by {
    any_doubt_will_do(doubts[i], plan, building)
  }

  none_are_gathered(cautions, doubts)
}

proof fn any_doubt_will_do(doubts: [Doubt], plan: Plan, building: Building) {
  require are_doubts_of(doubts, plan, building)
  claim doubts.is_empty() == not (is_relied_on(plan, building) and is_in_doubt(plan, building.area))
}

proof fn none_are_gathered(cautions: Cautions, doubts: [List<Doubt>]) {
  require is_gathered(cautions, doubts, doubts.size, [])
  claim cautions.is_empty() == every own in doubts { own.is_empty() }

  prove every i, own in doubts { own.is_empty() or names(cautions, own[0], i) }
}

// None of the rules that a caution rests on reads the supplies.
pub proof fn supplies_change_no_caution(plan: Plan, supplies: Supplies, cautions: Cautions) {
  require are_cautions_of(cautions, Plan { ..plan, supplies })
  claim are_cautions_of(cautions, plan)

  spec other = Plan { ..plan, supplies }
  prove every level: Int {
    every area: Area {
      is_reachable(other, level, area) == is_reachable(plan, level, area)
    }
  }

  prove every level: Int {
    every square in 0..square_count { floods(other, level, square) == floods(plan, level, square) }
  }

  prove every level: Int {
    every route: Chain { is_low(other, level, route) == is_low(plan, level, route) }
  }

  prove every area: Area {
    every square in 0..square_count {
      would_flood(other, square, area) == would_flood(plan, square, area)
    }
  }

  prove every level: Int {
    every square in 0..square_count {
      is_barrier(other, level, square) == is_barrier(plan, level, square)
    }
  }

  prove every level: Int {
    every area: Area {
      every square in 0..square_count {
        is_on_the_way(other, level, square, area) == is_on_the_way(plan, level, square, area)
      }
    }
  }

  prove every area: Area {
    every doubt: Doubt {
      is_true_of(doubt, other, area) == is_true_of(doubt, plan, area)
    }
  }
}
