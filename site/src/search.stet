// Looks for the best additions to a plan that fit. It goes down the key buildings, trying to
// protect each as well as those above it, and then down again for their full margins.
import ./additions { Additions }
import ./grid { Span }
import ./layouts { Layout, Layouts }
import ./merit { Merit }
import ./plan { Plan }
import ./tidying { tidied }

// A way to protect more buildings, and the pile to ask for. That covers the way, and may be a
// little more, so that a search with that pile is sure to use it well (see `sure_piles`).
pub data Quote { way: Merit, bags: Int }

// For each building that could be protected and isn't, `dearer` has the cheapest quote for
// protecting it too. It's keyed by the building's place in the order.
pub type Found { pub readonly added: Additions, pub readonly dearer: Map<Size, Quote> }
  // No building is priced above a way that's quoted for another and protects it too.
  claim every place, own in @dearer {
    every _, other in @dearer {
      other.way.is_protected.get(place) != true or own.bags <= other.bags
    }
  }

// Laying something out leaves `best` alone. Only the two methods named `keep_…` replace it.
type Search { layouts: Layouts, best: Layout }

// The base has to fit. What's found is no worse than the base with the `hint`, if that fits.
pub fn best_for(base: Plan, hint: [Span]) -> Found {
  var search = Search { layouts: Layouts(base), best: Layout(base, Additions {}) }
  search.keep_tidied_if_better(Layout(base, Additions { spans: hint }))

  // Each round but the last finds a better plan, which may leave room for more.
  loop {
    before = copy search.best.merit
    search.protect_in_order()
    search.add_margins_in_order()
    search.save_bags()
    ways = search.price_the_rest()
    if search.best.merit != before { continue }
    piles = search.sure_piles(ways.keys())
    search.keep_best_layout()
    if search.best.merit == before {
      return Found(search.best.added, ways.keys(), ways.values().map(way => quote(way, piles)))
    }
  }
}

// The quote has to hold for the highest building that the way adds, since that one may be given it.
fn quote(way: Merit, piles: Map<Size, Int>) -> Quote {
  highest = piles.keys().first_where(place => way.is_protected[place])
    else panic("a way protects a building that's left out")
  Quote { way, bags: max(way.bags, piles[highest]) }
}

// The way for one building may be the cheapest for another too.
fn Found.new(added: Additions, left_out: [Size], quotes: [Quote]) -> Found {
  var dearer = Map<Size, Quote>()
  for place in left_out {
    invariant every other, own in dearer { is_cheapest_for(other, own, quotes) }

    dearer[place] = quotes
        .filter(it => it.way.is_protected[place])
        .min_by(it => (it.bags, it.way.plugs))
      else panic("a building's own way protects it")
  }

  Found { added, dearer }
}

spec fn is_cheapest_for(place: Size, own: Quote, quotes: [Quote]) -> Bool {
  quotes.has(own) and every other in quotes {
    other.way.is_protected.get(place) != true or own.bags <= other.bags
  }
}

fn Search.keep_best_layout(edit self) { @best = @layouts.best_or(@best) }

fn Search.keep_tidied_if_better(edit self, rough: Layout) {
  needs = @layouts.needs(rough.merit.is_protected, rough.merit.has_full_margin)
  tidy = Layout(@layouts.base, tidied(@layouts.base, rough.added, needs))
  if tidy.can_replace(@best) { @best = tidy }
}

fn Search.is_left_out(self, place: Size) -> Bool {
  @layouts.possible.is_protected[place] and not @best.merit.is_protected[place]
}

// Protecting a building may cost those below it their protection, and any building its margin.
fn Search.protect_in_order(edit self) {
  for place in 0..@layouts.building_count() {
    if not @is_left_out(place) { continue }
    needs = @layouts.needs(@best.merit.is_protected[..place] + [true], [])
    _ = @layouts.extend_or_redo(@best.added, needs)
    @keep_best_layout()
  }
}

fn Search.add_margins_in_order(edit self) {
  for place in 0..@layouts.building_count() {
    so_far = copy @best.merit
    is_thin = so_far.is_protected[place] and not so_far.has_full_margin[place]
    if not (is_thin and @layouts.possible.has_full_margin[place]) { continue }
    needs = @layouts.needs(so_far.is_protected, so_far.has_full_margin[..place] + [true])
    _ = @layouts.extend_or_redo(@best.added, needs)
    @keep_best_layout()
  }
}

// What was added for one building at a time may be had for less all at once.
fn Search.save_bags(edit self) {
  needs = @layouts.needs(@best.merit.is_protected, @best.merit.has_full_margin)
  _ = @layouts.from_nothing(needs)
  @keep_best_layout()
  @keep_tidied_if_better(copy @best)
}

fn Search.price_the_rest(edit self) -> Map<Size, Merit> {
  var dearer = Map<Size, Merit>()
  for place in 0..@layouts.building_count() {
    if not @is_left_out(place) { continue }
    var wanted = copy @best.merit.is_protected
    wanted[place] = true
    dearer[place] = @layouts.extend_or_redo(@best.added, @layouts.needs(wanted, []))
    @keep_best_layout()
  }

  dearer
}

// For each building that's left out, a pile with which any search protects it or a higher one
// that's left out, if there's time.
//
// The search takes another path with another pile, and may never meet the way that it quoted. But
// the plans tried here depend only on which of the buildings above are protected, and every search
// ends by trying them. So one with this pile can't stop at a worse list than these plans have.
fn Search.sure_piles(edit self, left_out: [Size]) -> Map<Size, Int> {
  var piles = Map<Size, Int>()
  last = left_out.last() else return piles
  protected = copy @best.merit.is_protected
  var for_above = Merit(@layouts.base), to_get_here = 0, least = Int.max_value()
  for place in 0..=last {
    if left_out.has(place) {
      var ways = @ways_for_next(protected[..place])
      if piles.is_empty() { ways.append(@ways_for_lower(protected[..place], for_above)) }
      for way in ways {
        if way.is_protected[place] { least = min(least, max(to_get_here, way.bags)) }
      }

      piles[place] = least
    } else if protected[place] and not for_above.is_protected[place] {
      for_above = @layouts.with_free_plugs(@layouts.needs(protected[..place + 1], [])).merit
      to_get_here = max(to_get_here, for_above.bags)
    }
  }

  piles
}

// Ways to protect these buildings and the next. A finished plan has its margins, and adding to one
// that has them can come out a few bags cheaper than starting from nothing.
fn Search.ways_for_next(edit self, above: [Bool]) -> List<Merit> {
  needs = @layouts.needs(above + [true], [])
  margins =
    List.filled_by(above.size, place => above[place] and @layouts.possible.has_full_margin[place])
  finished = @layouts.with_free_plugs(@layouts.needs(above, margins))
  [
    @layouts.with_free_plugs(needs).merit,
    @layouts.with_free_plugs(needs, start: finished.added).merit,
  ]
}

// Ways to protect these buildings and one below the next, which may protect the next as well, for
// less than its own way. It's too slow to try them for more than the first that's left out.
fn Search.ways_for_lower(edit self, above: [Bool], for_above: Merit) -> List<Merit> {
  var ways: List<Merit> = [for_above]
  for lower in above.size + 1..@layouts.building_count() {
    is_seen_to = ways.any(way => way.is_protected[lower] and not way.is_protected[above.size])
    if is_seen_to or not @layouts.possible.is_protected[lower] { continue }
    wanted = above + List.filled(lower - above.size, false) + [true]
    ways.push(@layouts.with_free_plugs(@layouts.needs(wanted, [])).merit)
  }

  ways
}
