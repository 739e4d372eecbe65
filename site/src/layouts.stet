// Lays out stretches and plugs that meet some needs, for the search and for the pricing. Each
// layout is remembered, so none is worked out twice, and the search can pick the best of them all.
import ./additions { Additions, Need }
import ./cuts
import ./grid { Area, Square }
import ./merit { Merit }
import ./plan { Plan }
import ./tidying { tidied }

// What's added to the base, and the merit of the whole plan that it makes.
pub data Layout { added: Additions, merit: Merit }

pub fn Layout.new(base: Plan, added: Additions) -> Layout {
  Layout { added, merit: Merit(added.added_to(base)) }
}

pub fn Layout.can_replace(self, best: Layout) -> Bool { @merit.fits and @merit.beats(best.merit) }

// Needs to be met in this order, by adding to what's been started.
data Job { start: Additions, needs: List<Need>, plug_price: Int }

pub type Layouts {
  pub readonly base: Plan,
  pub readonly possible: Merit,  // The most that any lines and plugs could do.
  areas: List<Area>,
  done: Map<Job, Layout> = Map(),
}

pub fn Layouts.new(base: Plan) -> Layouts {
  Layouts { base, possible: Merit(additions.fortified(base)), areas: merit.key_areas(base) }
}

pub fn Layouts.building_count(self) -> Size { @areas.size }

// The best layout so far that fits, or this one if none beats it. A tie goes to the earlier.
pub fn Layouts.best_or(self, take best: Layout) -> Layout {
  for _, layout in @done {
    if layout.can_replace(best) { best = layout }
  }

  best
}

// Each list says which of the first so many buildings it's for.
pub fn Layouts.needs(self, protected: [Bool], with_full_margin: [Bool]) -> List<Need> {
  var full = List<Square>(), thin = List<Square>()
  for place, area in @areas {
    if with_full_margin.get(place) == true {
      full.append(area.squares())
    } else if protected.get(place) == true {
      thin.append(area.squares())
    }
  }

  [
    Need { level: @base.crest(), squares: full },
    Need { level: @base.forecast, squares: thin },
  ].filter(need => not need.squares.is_empty())
}

// Adds to what's been started, and if that doesn't fit, lays everything out again. Returns the
// merit of the first if it fits, and otherwise of the cheaper.
pub fn Layouts.extend_or_redo(edit self, start: Additions, needs: [Need]) -> Merit {
  extended = @with_plugs_in_time(start, needs)
  if extended.fits { extended } else { cheaper(extended, @from_nothing(needs)) }
}

// Stretches for one level often serve for the other, so it matters which is seen to first.
pub fn Layouts.from_nothing(edit self, needs: [Need]) -> Merit {
  cheaper(
    @with_plugs_in_time(Additions {}, needs),
    @with_plugs_in_time(Additions {}, needs.reversed()),
  )
}

fn cheaper(a: Merit, b: Merit) -> Merit {
  if (b.bags, b.plugs) < (a.bags, a.plugs) { b } else { a }
}

// Plugs take no bags, so they're used freely unless it's the time that runs out.
fn Layouts.with_plugs_in_time(edit self, start: Additions, needs: [Need]) -> Merit {
  cheapest = @with_free_plugs(needs, start: start).merit
  in_time = cuts.plug_price_in_time(@base)
  var latest = cheapest
  for plug_price in [in_time / 2, in_time] {
    is_only_late = not latest.fits and latest.bags <= @base.supplies.bags
    if is_only_late and latest.plugs > @base.plug_count() {
      latest = @for_job(Job { start: copy start, needs: copy needs, plug_price }).merit
    }
  }

  if latest.fits { latest } else { cheaper(cheapest, latest) }
}

// These stretches and plugs are the same whatever the pile and the crew.
pub fn Layouts.with_free_plugs(
  edit self,
  needs: [Need],
  start: Additions = Additions {},
) -> Layout {
  @for_job(Job { start, needs, plug_price: cuts.least_plug_price })
}

fn Layouts.for_job(edit self, job: Job) -> Layout {
  if not @done.has(job) { @done[job] = Layout(@base, job.carried_out(@base)) }
  @done[job]
}

fn Job.carried_out(self, base: Plan) -> Additions {
  var rough = @start
  for need in @needs {
    more = cuts.cheapest(rough.added_to(base), need, @plug_price)
    rough = Additions { spans: rough.spans + more.spans, plugs: rough.plugs + more.plugs }
  }

  tidied(base, rough, @needs, settled: @start.spans)
}
