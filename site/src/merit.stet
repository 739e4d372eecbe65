// Whether a plan fits, and which of two plans for the same town is the better.
import ./estimate { Estimate }
import ./grid { Area }
import ./margins { SafeLevels }
import ./plan { Plan }
import ./priority
import ./protection { is_reachable }
import ./defenses
import ./exposure

// The pile covers all the bags, and the crew has the time for them and for the plugs.
pub spec fn can_be_built(plan: Plan) -> Bool {
  (bags, supplies) = (Estimate(plan).bags, plan.supplies)
  hours_for_bags = supplies.crew * supplies.hours_left - 2 * plan.drains.count(it => it.is_plugged)
  bags <= supplies.bags and bags <= hours_for_bags * supplies.bags_per_hour
}

// For each key building, most important first, whether a sea at this level has no way in.
spec fn are_dry(flags: [Bool], plan: Plan, level: Int) -> Bool {
  areas = key_areas(plan)
  flags.size == areas.size
    and every place, area in areas { flags[place] == not is_reachable(plan, level, area) }
}

// At this level, the two plans keep the same of the first so many key buildings dry.
spec fn agree(a: Plan, b: Plan, level: Int, count: Int) -> Bool {
  every place, area in key_areas(a) {
    place >= count or is_reachable(a, level, area) == is_reachable(b, level, area)
  }
}

// Going down the list, `a` keeps dry the first building that only one of them does.
spec fn saves_first(a: Plan, b: Plan, level: Int) -> Bool {
  any place, area in key_areas(a) {
    not is_reachable(a, level, area) and is_reachable(b, level, area) and agree(a, b, level, place)
  }
}

// A building has its full margin just when a sea at the top of that margin can't reach it.
pub spec fn is_better(a: Plan, b: Plan) -> Bool {
  (level, crest, all) = (a.forecast, a.forecast + a.freeboard, key_areas(a).size)
  if not agree(a, b, level, all) { return saves_first(a, b, level) }
  if not agree(a, b, crest, all) { return saves_first(a, b, crest) }
  if Estimate(a).bags != Estimate(b).bags { return Estimate(a).bags < Estimate(b).bags }
  a.drains.count(it => it.is_plugged) < b.drains.count(it => it.is_plugged)
}

pub fn key_areas(plan: Plan) -> List<Area> {
  priority.order(plan.buildings).map(index => plan.buildings[index].area)
}

// The two lists have one for each key building, most important first.
pub data Merit {
  is_protected: List<Bool>,
  has_full_margin: List<Bool>,
  bags: Int,
  plugs: Size,
  fits: Bool,
}

pub fn Merit.new(plan: Plan) -> Merit {
  claim are_dry(result.is_protected, plan, plan.forecast)
  claim are_dry(result.has_full_margin, plan, plan.forecast + plan.freeboard)
  claim result.bags == Estimate(plan).bags and result.plugs == plan.plug_count()
  claim result.fits == can_be_built(plan)

  levels = SafeLevels(defenses.terrain(plan))
  (bags, plugs) = (Estimate(plan).bags, plan.plug_count())
  Merit {
    is_protected: dry_at(plan, levels, plan.forecast),
    has_full_margin: dry_at(plan, levels, plan.crest()),
    bags,
    plugs,
    fits: bags <= plan.supplies.bags and estimate.effort(bags, plugs, plan.supplies).is_in_time,
  }
}

fn dry_at(plan: Plan, levels: SafeLevels, level: Int) -> List<Bool> {
  proved require defenses.is_terrain_of(levels.terrain, plan)
  claim are_dry(result, plan, level)

  key_areas(plan).map(area => level <= (exposure.highest_safe_sea(plan, levels, area) else level))
}

// Lists are compared by the first place where they differ, and true comes after false.
pub fn Merit.beats(self, other: Merit) -> Bool {
  (@is_protected[..], @has_full_margin[..], other.bags, other.plugs)
    > (other.is_protected[..], other.has_full_margin[..], @bags, @plugs)
}

// Whether one plan is better than another with the same buildings and water.
pub fn is_improvement(new: Plan, present: Plan) -> Bool {
  proved require new.buildings == present.buildings
  proved require new.forecast == present.forecast and new.freeboard == present.freeboard
  claim result == is_better(new, present)

  Merit(new).beats(Merit(present))
}
