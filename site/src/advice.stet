// Decides what to suggest. The search only proposes, and all that's said of its plan is worked out
// here, by the same rules as for any other.
import ./additions { Additions, fortified, is_beyond_saving, only_adds_to }
import ./defenses { has_sea }
import ./estimate { Effort, Estimate }
import ./grid { Area }
import ./merit { Merit, can_be_built, is_better, key_areas }
import ./plan { Plan }
import ./pricing { Prices }
import ./protection { is_reachable }
import ./review { Review }
import ./search

pub table Mode | label: Str {
  keep         | "Keep my lines"
  afresh       | "Start afresh"
}

// What becomes of a key building. `priced` has what protecting it would take beyond the plan's own
// figures, and one of the two may be negative if the quoted plan has more or fewer plugs.
// `shortfall` is the bags that the pile lacks for all of that plan, and is 0 if only time runs out.
pub type Fate = protected | hopeless | priced(bags: Int, crew_tenths: Int, shortfall: Int)

// `plan` is the whole plan as it would be once the suggestion was accepted.
pub data Suggestion { plan: Plan, review: Review, added: Additions }

// There's a fate for each key building, most important first.
pub type Answer =
  | no_sea
  | nothing_marked
  | kept_too_much(bags: Int, effort: Effort)
  | nothing_better(fates: List<Fate>)
  | suggested(Suggestion, fates: List<Fate>)

pub data Advice { mode: Mode, answer: Answer, would_afresh_help: Bool }

spec fn are_fates_of(fates: [Fate], plan: Plan) -> Bool {
  fates.size == key_areas(plan).size and every place, area in key_areas(plan) {
    (fates[place] == :protected) == not is_reachable(plan, plan.forecast, area)
      and (fates[place] == :hopeless) == is_beyond_saving(plan, area)
      and if fates[place] is :priced(more, _, shortfall) {
        shortfall == max(Estimate(plan).bags + more - plan.supplies.bags, 0)
      }
  }
}

spec fn is_answer_for(answer: Answer, plan: Plan, mode: Mode) -> Bool {
  if not has_sea(plan.ground) { return answer == :no_sea }
  if not any building in plan.buildings { building.matters } { return answer == :nothing_marked }

  base = if mode == :keep { plan } else { Plan { ..plan, lines: [] } }
  match answer {
    :no_sea | :nothing_marked => false
    :kept_too_much(_, _) => not can_be_built(base)
    :nothing_better(fates) => can_be_built(plan) and are_fates_of(fates, plan)
    :suggested(suggestion, fates) => can_be_built(suggestion.plan)
      and (not can_be_built(plan) or is_better(suggestion.plan, plan))
      and only_adds_to(suggestion.plan, base)
      and suggestion.review == review.review(suggestion.plan)
      and are_fates_of(fates, suggestion.plan)
  }
}

spec fn is_lost(area: Area, before: Plan, after: Plan) -> Bool {
  not is_reachable(before, before.forecast, area) and is_reachable(after, after.forecast, area)
}

pub fn advise(plan: Plan, mode: Mode) -> Advice {
  claim result.mode == mode and is_answer_for(result.answer, plan, mode)

  // Nobody is told to build what they can't, or to give up a building that their own plan can keep
  // dry, except for one that they've put above it.
  claim if result.answer is :suggested(suggestion, _) {
    suggestion.review.verdict is not (:short_of_bags | :short_of_time)
      and suggestion.review.estimate.bags <= plan.supplies.bags
      and suggestion.review.effort.is_in_time
  }

  spec areas = key_areas(plan)
  claim if result.answer is :suggested(suggestion, _) and can_be_built(plan) {
    every place, area in areas {
      if is_lost(area, plan, suggestion.plan) {
        any above in 0..place { is_lost(areas[above], suggestion.plan, plan) }
      }
    }
  }

  answer = answer_for(plan, mode)
  would_afresh_help =
    mode == :keep and not plan.lines.is_empty() and is_outdone_afresh(plan, answer)
  Advice { mode, answer, would_afresh_help }
}

fn is_outdone_afresh(plan: Plan, answer: Answer) -> Bool {
  if answer is :kept_too_much(_, _) { return Merit(kept(plan, :afresh)).fits }
  :suggested(fresh, _) = answer_for(plan, :afresh) else return false
  :suggested(suggestion, _) = answer else return true
  Merit(fresh.plan).beats(Merit(suggestion.plan))
}

fn finds_sea(plan: Plan) -> Bool {
  claim result == has_sea(plan.ground)

  not defenses.terrain(plan).sea.is_empty()
}

fn kept(plan: Plan, mode: Mode) -> Plan {
  if mode == :keep { plan } else { Plan { ..plan, lines: [] } }
}

fn answer_for(plan: Plan, mode: Mode) -> Answer {
  claim is_answer_for(result, plan, mode)

  if not finds_sea(plan) { return :no_sea }
  if not plan.buildings.any(building => building.matters) { return :nothing_marked }
  base = kept(plan, mode)
  least = Merit(base)
  if not least.fits { return :kept_too_much(least.bags, effort_of(least, plan)) }

  // The lines that are being replaced may be hard to beat, so the search is told of them.
  hint = if mode == :keep { [] } else { plan.lines.flat_map(line => line.spans()) }
  found = search.best_for(base, hint)
  proposed = found.added.added_to(base)
  if not Merit(proposed).fits { panic("the search only keeps plans that fit") }
  if Merit(plan).fits and not merit.is_improvement(proposed, plan) {
    return :nothing_better(fates(plan, found.prices))
  }

  suggestion = Suggestion { plan: proposed, review: review.review(proposed), added: found.added }
  :suggested(suggestion, fates(proposed, found.prices))
}

fn effort_of(merit: Merit, plan: Plan) -> Effort {
  estimate.effort(merit.bags, merit.plugs, plan.supplies)
}

fn fates(plan: Plan, prices: Prices) -> List<Fate> {
  claim are_fates_of(result, plan)

  (own, possible) = (Merit(plan), Merit(fortified(plan)))
  prove every place, area in key_areas(plan) {
    possible.is_protected[place] == not is_beyond_saving(plan, area)
  } by {
    additions.nothing_does_more_than_fortifying(plan, area)
  }

  List.filled_by(own.is_protected.size, place => {
    if own.is_protected[place] { return :protected }
    if not possible.is_protected[place] { return :hopeless }
    quote =
      prices.quotes.get(place) else panic("the search prices each building that it leaves out")
    effort = estimate.effort(quote.pile, quote.merit.plugs, plan.supplies)
    :priced(
      quote.pile - own.bags,
      effort.crew_tenths - effort_of(own, plan).crew_tenths,
      max(quote.pile - plan.supplies.bags, 0),
    )
  })
}
