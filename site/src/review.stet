// Puts the flood, the bags and the crew together into one answer about a plan.
import ./cautions { Cautions, are_cautions_of, is_in_doubt }
import ./defenses
import ./estimate { Effort, Estimate }
import ./exposure { Exposure, is_exposure_of }
import ./grid { Area }
import ./margins { SafeLevels }
import ./plan { Plan, Supplies }
import ./protection { Outcome, Status, is_reachable }

pub type Verdict =
  | no_sea
  | nothing_marked
  | floods
  | short_of_bags
  | short_of_time
  | holds_with_cautions
  | holds

// `exposures` has one for each of the plan's buildings.
pub data Review {
  outcome: Outcome,
  exposures: List<Exposure>,
  cautions: Cautions,
  estimate: Estimate,
  effort: Effort,
  verdict: Verdict,
}

pub fn review(plan: Plan) -> Review {
  claim result.outcome == protection.assess(plan) and result.estimate == Estimate(plan)
  claim result.exposures.size == plan.buildings.size
  claim every i, building in plan.buildings {
    is_exposure_of(result.exposures[i], plan, building.area)
  }

  claim are_cautions_of(result.cautions, plan)

  spec plugs = plan.drains.count(drain => drain.is_plugged)
  claim result.effort == estimate.effort(result.estimate.bags, plugs, plan.supplies)

  // Nobody is told that a plan holds if it lets the sea in or can't be built, and nobody is told
  // otherwise without a reason.
  spec supplies = plan.supplies
  spec hours_for_bags = supplies.crew * supplies.hours_left - plugs * estimate.hours_to_plug
  spec has_sea = defenses.has_sea(plan.ground)
  spec has_key_building = any building in plan.buildings { building.matters }
  spec is_dry = every building in plan.buildings {
    not (building.matters and is_reachable(plan, plan.forecast, building.area))
  }

  spec can_be_built =
    result.estimate.bags <= min(supplies.bags, hours_for_bags * supplies.bags_per_hour)
  spec is_sound = has_sea and has_key_building and is_dry and can_be_built
  spec has_doubts = any building in plan.buildings {
    building.matters and is_in_doubt(plan, building.area)
  }

  claim (result.verdict == :holds) == (is_sound and not has_doubts)
  claim (result.verdict == :holds_with_cautions) == (is_sound and has_doubts)

  // Each other verdict names the first thing that's wrong. So "short of bags" and "short of time",
  // which say that the lines would hold, are only given if they would.
  spec would_hold = has_sea and has_key_building and is_dry
  spec has_enough_bags = result.estimate.bags <= supplies.bags
  claim (result.verdict == :no_sea) == not has_sea
  claim (result.verdict == :nothing_marked) == (has_sea and not has_key_building)
  claim (result.verdict == :floods) == not is_dry
  claim (result.verdict == :short_of_bags) == (would_hold and not has_enough_bags)
  claim (result.verdict == :short_of_time) == (would_hold and has_enough_bags and not can_be_built)

  outcome = protection.assess(plan)
  levels = SafeLevels(outcome.flood.terrain)
  warnings = cautions.of(plan, levels)
  prove outcome.flood.terrain.sea.is_empty() == not has_sea
  prove if has_sea and is_dry { warnings.is_empty() == not has_doubts }
  bill = Estimate(plan)
  effort = estimate.effort(bill.bags, plan.plug_count(), plan.supplies)
  verdict: Verdict = if outcome.flood.terrain.sea.is_empty() {
    :no_sea
  } else if not plan.buildings.any(building => building.matters) {
    :nothing_marked
  } else if count_marked(plan, outcome, :flooded) > 0 {
    :floods
  } else if bill.bags > plan.supplies.bags {
    :short_of_bags
  } else if not effort.is_in_time {
    :short_of_time
  } else if not warnings.is_empty() {
    :holds_with_cautions
  } else {
    :holds
  }

  exposures = exposure.exposures(plan, levels)
  Review { outcome, exposures, cautions: warnings, estimate: bill, effort, verdict }
}

// The share of spares, like the other supplies, has no bearing on where the water goes.
pub proof fn supplies_change_no_flood(plan: Plan, supplies: Supplies) {
  spec other = Plan { ..plan, supplies }
  claim if review(plan) returns before {
    if review(other) returns after {
      after.outcome.statuses == before.outcome.statuses
        and after.exposures == before.exposures
        and are_cautions_of(after.cautions, plan)
    }
  }

  if review(plan) returns before and review(other) returns after {
    prove every i, building in plan.buildings { after.exposures[i] == before.exposures[i] } by {
      exposure.supplies_change_no_exposure(
        plan,
        supplies,
        building.area,
        before.exposures[i],
        after.exposures[i],
      )
    }

    cautions.supplies_change_no_caution(plan, supplies, after.cautions)
  }
}

// How many of the buildings that matter have this status.
pub fn count_marked(plan: Plan, outcome: Outcome, status: Status) -> Size {
  require outcome.statuses.size == plan.buildings.size
  claim result == range_list(0, plan.buildings.size)
    .count(i => plan.buildings[i].matters and outcome.statuses[i] == status)
  claim (result == 0) == every i, building in plan.buildings {
    not (building.matters and outcome.statuses[i] == status)
  }

  var count: Size = 0
  for at, building in plan.buildings {
    if building.matters and outcome.statuses[at] == status { count += 1 }
  }

  count
}
