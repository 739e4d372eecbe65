// Decides what to suggest. The search only proposes, and all that's said of its plan is worked out
// here, by the same rules as for any other.
import ./additions { Additions, fortified }
import ./defenses { is_sea }
import ./estimate { Effort }
import ./grid { square_count }
import ./merit { Merit }
import ./plan { Plan }
import ./review { Review }
import ./search

pub table Mode | label: Str {
  keep         | "Keep my lines"
  afresh       | "Start afresh"
}

// What becomes of a key building. `dearer` is what protecting it would take beyond the plan's own
// figures, and one of the two may be negative if that way has more or fewer plugs.
pub type Fate = protected | hopeless | dearer(bags: Int, crew_tenths: Int)

// `plan` is the whole plan as it would be once the suggestion was accepted.
pub data Suggestion { plan: Plan, review: Review, added: Additions }

// There's a fate for each key building, most important first.
pub type Answer =
  | no_sea
  | nothing_marked
  | kept_too_much(bags: Int, effort: Effort)
  | nothing_better(fates: List<Fate>)
  | suggested(Suggestion, fates: List<Fate>)

pub data Advice { mode: Mode, answer: Answer, would_afresh_help: Bool }

pub fn advise(plan: Plan, mode: Mode) -> Advice {
  answer = answer_for(plan, mode)
  would_afresh_help =
    mode == :keep and not plan.lines.is_empty() and is_outdone_afresh(plan, answer)
  Advice { mode, answer, would_afresh_help }
}

fn is_outdone_afresh(plan: Plan, answer: Answer) -> Bool {
  if answer is :kept_too_much(_, _) { return Merit(kept(plan, :afresh)).fits }
  :suggested(fresh, _) = answer_for(plan, :afresh) else return false
  :suggested(suggestion, _) = answer else return true
  Merit(fresh.plan).beats(Merit(suggestion.plan))
}

fn kept(plan: Plan, mode: Mode) -> Plan {
  if mode == :keep { plan } else { Plan { ..plan, lines: [] } }
}

fn answer_for(plan: Plan, mode: Mode) -> Answer {
  if defenses.terrain(plan).sea.is_empty() { return :no_sea }
  if not plan.buildings.any(building => building.matters) { return :nothing_marked }
  base = kept(plan, mode)
  least = Merit(base)
  if not least.fits { return :kept_too_much(least.bags, effort_of(least, plan)) }

  // The lines that are being replaced may be hard to beat, so the search is told of them.
  hint = if mode == :keep { [] } else { plan.lines.flat_map(line => line.spans()) }
  found = search.best_for(base, hint)
  proposed = found.added.added_to(base)
  (present, best) = (Merit(plan), Merit(proposed))
  if not best.fits { panic("the search only keeps plans that fit") }
  if present.fits and not best.beats(present) { return :nothing_better(fates(plan, found.dearer)) }

  suggestion = Suggestion { plan: proposed, review: review.review(proposed), added: found.added }
  :suggested(suggestion, fates(proposed, found.dearer))
}

fn effort_of(merit: Merit, plan: Plan) -> Effort {
  estimate.effort(merit.bags, merit.plugs, plan.supplies)
}

fn fates(plan: Plan, dearer: Map<Size, Merit>) -> List<Fate> {
  (own, possible) = (Merit(plan), Merit(fortified(plan)))
  List.filled_by(own.is_protected.size, place => {
    if own.is_protected[place] { return :protected }
    if not possible.is_protected[place] { return :hopeless }
    way = dearer.get(place) else panic("the search prices each building that it leaves out")
    :dearer(
      way.bags - own.bags,
      effort_of(way, plan).crew_tenths - effort_of(own, plan).crew_tenths,
    )
  })
}
