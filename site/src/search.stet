// Looks for the best additions to a plan that fit. It goes down the key buildings, trying to
// protect each as well as those above it, and then down again for their full margins. Once that
// finds nothing better, it has pricing.stet price the buildings that are left out.
import ./additions { Additions }
import ./grid { Span }
import ./layouts { Layout, Layouts }
import ./merit { Merit }
import ./plan { Plan }
import ./pricing { Prices }
import ./tidying { tidied }

pub data Found { added: Additions, prices: Prices }

// Laying something out leaves `best` alone. Only the two methods named `keep_…` replace it.
type Search { layouts: Layouts, best: Layout }

// The base has to fit. What's found is no worse than the base with the `hint`, if that fits.
pub fn best_for(base: Plan, hint: [Span]) -> Found {
  var search = Search { layouts: Layouts(base), best: Layout(base, Additions {}) }
  search.keep_tidied_if_better(Layout(base, Additions { spans: hint }))

  loop {
    before = copy search.best.merit
    search.protect_in_order()
    search.add_margins_in_order()
    search.save_bags()
    too_costly = search.protect_one_more()

    // A better plan may leave room for more, so it's too soon to price what it leaves out.
    if search.best.merit != before { continue }
    prices = pricing.price(edit search.layouts, search.best.merit, too_costly)

    // Pricing lays out plans of its own, and its promise depends on our taking one that's better.
    // The prices are then those of the wrong plan, so that takes another round too.
    search.keep_best_layout()
    if search.best.merit == before { return Found { added: search.best.added, prices } }
  }
}

fn Search.keep_best_layout(edit self) { @best = @layouts.best_or(@best) }

fn Search.keep_tidied_if_better(edit self, rough: Layout) {
  needs = @layouts.needs(rough.merit.is_protected, rough.merit.has_full_margin)
  tidy = Layout(@layouts.base, tidied(@layouts.base, rough.added, needs))
  if tidy.can_replace(@best) { @best = tidy }
}

fn Search.is_left_out(self, place: Size) -> Bool {
  @layouts.possible.is_protected[place] and not @best.merit.is_protected[place]
}

// Protecting a building may cost those below it their protection, and any building its margin.
fn Search.protect_in_order(edit self) {
  for place in 0..@layouts.building_count() {
    if not @is_left_out(place) { continue }
    needs = @layouts.needs(@best.merit.is_protected[..place] + [true], [])
    _ = @layouts.extend_or_redo(@best.added, needs)
    @keep_best_layout()
  }
}

fn Search.add_margins_in_order(edit self) {
  for place in 0..@layouts.building_count() {
    so_far = copy @best.merit
    is_thin = so_far.is_protected[place] and not so_far.has_full_margin[place]
    if not (is_thin and @layouts.possible.has_full_margin[place]) { continue }
    needs = @layouts.needs(so_far.is_protected, so_far.has_full_margin[..place] + [true])
    _ = @layouts.extend_or_redo(@best.added, needs)
    @keep_best_layout()
  }
}

// What was added for one building at a time may be had for less all at once.
fn Search.save_bags(edit self) {
  needs = @layouts.needs(@best.merit.is_protected, @best.merit.has_full_margin)
  _ = @layouts.from_nothing(needs)
  @keep_best_layout()
  @keep_tidied_if_better(copy @best)
}

// Tries to add each building that's left out, without giving up any other. If that never betters
// the best, then none of the plans that it returns fits. They're keyed by the building's place.
fn Search.protect_one_more(edit self) -> Map<Size, Merit> {
  var tried = Map<Size, Merit>()
  for place in 0..@layouts.building_count() {
    if not @is_left_out(place) { continue }
    var wanted = copy @best.merit.is_protected
    wanted[place] = true
    tried[place] = @layouts.extend_or_redo(@best.added, @layouts.needs(wanted, []))
    @keep_best_layout()
  }

  tried
}
