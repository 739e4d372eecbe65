// Looks for the best additions to a plan that fit. It goes down the key buildings, trying to
// protect each as well as those above it, and then down again for their full margins.
import ./additions { Additions, Need }
import ./cuts
import ./estimate
import ./grid { Area, Span, Square }
import ./merit { Merit }
import ./plan { Plan }
import ./tidying { tidied }

// A way to protect more buildings, and the pile to ask for. That covers the way, and may be a
// little more, so that a search with that pile is sure to use it well (see `sure_piles`).
pub data Quote { way: Merit, bags: Int }

// For each building that could be protected and isn't, `dearer` has the cheapest quote for
// protecting it too. It's keyed by the building's place in the order.
pub type Found { pub readonly added: Additions, pub readonly dearer: Map<Size, Quote> }
  // No building is priced above a way that's quoted for another and protects it too.
  claim every place, own in @dearer {
    every _, other in @dearer {
      other.way.is_protected.get(place) != true or own.bags <= other.bags
    }
  }

data Candidate { added: Additions, merit: Merit }

// Needs to be met in this order, by adding to what's been started.
data Job { start: Additions, needs: List<Need>, plug_price: Int }

type Search {
  base: Plan,
  areas: List<Area>,
  possible: Merit,
  best: Candidate,
  done: Map<Job, Candidate> = Map(),
}

// The base has to fit. What's found is no worse than the base with the `hint`, if that fits.
pub fn best_for(base: Plan, hint: [Span]) -> Found {
  var search = Search {
    base,
    areas: merit.key_areas(base),
    possible: Merit(additions.fortified(base)),
    best: candidate(base, Additions {}),
  }

  search.polish(candidate(base, Additions { spans: hint }))

  // Each round but the last finds a better plan, which may leave room for more.
  loop {
    before = copy search.best.merit
    search.protect_in_order()
    search.add_margins_in_order()
    search.save_bags()
    ways = search.price_the_rest()
    if search.best.merit != before { continue }
    piles = search.sure_piles(ways.keys())
    if search.best.merit == before {
      return Found(search.best.added, ways.keys(), ways.values().map(way => quote(way, piles)))
    }
  }
}

// The quote has to hold for the highest building that the way adds, since that one may be given it.
fn quote(way: Merit, piles: Map<Size, Int>) -> Quote {
  highest = piles.keys().first_where(place => way.is_protected[place])
    else panic("a way protects a building that's left out")
  Quote { way, bags: max(way.bags, piles[highest]) }
}

// The way for one building may be the cheapest for another too.
fn Found.new(added: Additions, left_out: [Size], quotes: [Quote]) -> Found {
  var dearer = Map<Size, Quote>()
  for place in left_out {
    invariant every other, own in dearer { is_cheapest_for(other, own, quotes) }

    dearer[place] = quotes
        .filter(it => it.way.is_protected[place])
        .min_by(it => (it.bags, it.way.plugs))
      else panic("a building's own way protects it")
  }

  Found { added, dearer }
}

spec fn is_cheapest_for(place: Size, own: Quote, quotes: [Quote]) -> Bool {
  quotes.has(own) and every other in quotes {
    other.way.is_protected.get(place) != true or own.bags <= other.bags
  }
}

fn candidate(base: Plan, added: Additions) -> Candidate {
  Candidate { added, merit: Merit(added.added_to(base)) }
}

fn Search.consider(edit self, other: Candidate) {
  if other.merit.fits and other.merit.beats(@best.merit) { @best = other }
}

fn Search.polish(edit self, rough: Candidate) {
  needs = @needs(rough.merit.is_protected, rough.merit.has_full_margin)
  @consider(candidate(@base, tidied(@base, rough.added, needs)))
}

fn Search.is_left_out(self, place: Size) -> Bool {
  @possible.is_protected[place] and not @best.merit.is_protected[place]
}

fn Search.protect_in_order(edit self) {
  for place in 0..@areas.size {
    if not @is_left_out(place) { continue }
    _ = @attempt(@needs(@best.merit.is_protected[..place] + [true], []))
  }
}

fn Search.add_margins_in_order(edit self) {
  for place in 0..@areas.size {
    so_far = copy @best.merit
    is_thin = so_far.is_protected[place] and not so_far.has_full_margin[place]
    if not (is_thin and @possible.has_full_margin[place]) { continue }
    _ = @attempt(@needs(so_far.is_protected, so_far.has_full_margin[..place] + [true]))
  }
}

// What was added for one building at a time may be had for less all at once.
fn Search.save_bags(edit self) {
  _ = @from_nothing(@needs(@best.merit.is_protected, @best.merit.has_full_margin))
  @polish(copy @best)
}

fn Search.price_the_rest(edit self) -> Map<Size, Merit> {
  var dearer = Map<Size, Merit>()
  for place in 0..@areas.size {
    if not @is_left_out(place) { continue }
    var wanted = copy @best.merit.is_protected
    wanted[place] = true
    dearer[place] = @attempt(@needs(wanted, []))
  }

  dearer
}

// For each building that's left out, a pile with which any search protects it or a higher one
// that's left out, if there's time.
//
// The search takes another path with another pile, and may never meet the way that it quoted. But
// the plans tried here depend only on which of the buildings above are protected, and every search
// ends by trying them. So one with this pile can't stop at a worse list than these plans have.
fn Search.sure_piles(edit self, left_out: [Size]) -> Map<Size, Int> {
  var piles = Map<Size, Int>()
  last = left_out.last() else return piles
  protected = copy @best.merit.is_protected
  var for_above = Merit(@base), to_get_here = 0, least = Int.max_value()
  for place in 0..=last {
    if left_out.has(place) {
      var ways = @ways_for_next(protected[..place])
      if piles.is_empty() { ways.append(@ways_for_lower(protected[..place], for_above)) }
      for way in ways {
        if way.is_protected[place] { least = min(least, max(to_get_here, way.bags)) }
      }

      piles[place] = least
    } else if protected[place] and not for_above.is_protected[place] {
      for_above = @laid_out(@needs(protected[..place + 1], [])).merit
      to_get_here = max(to_get_here, for_above.bags)
    }
  }

  piles
}

// Ways to protect these buildings and the next. A finished plan has its margins, and adding to one
// that has them can come out a few bags cheaper than starting from nothing.
fn Search.ways_for_next(edit self, above: [Bool]) -> List<Merit> {
  needs = @needs(above + [true], [])
  margins = List.filled_by(above.size, place => above[place] and @possible.has_full_margin[place])
  finished = @laid_out(@needs(above, margins))
  [@laid_out(needs).merit, @laid_out(needs, start: finished.added).merit]
}

// Ways to protect these buildings and one below the next, which may protect the next as well, for
// less than its own way. It's too slow to try them for more than the first that's left out.
fn Search.ways_for_lower(edit self, above: [Bool], for_above: Merit) -> List<Merit> {
  var ways: List<Merit> = [for_above]
  for lower in above.size + 1..@areas.size {
    is_seen_to = ways.any(way => way.is_protected[lower] and not way.is_protected[above.size])
    if is_seen_to or not @possible.is_protected[lower] { continue }
    wanted = above + List.filled(lower - above.size, false) + [true]
    ways.push(@laid_out(@needs(wanted, [])).merit)
  }

  ways
}

// This plugs freely, so the plan is the same whatever the pile and the crew.
fn Search.laid_out(edit self, needs: [Need], start: Additions = Additions {}) -> Candidate {
  @run(Job { start, needs, plug_price: cuts.least_plug_price })
}

// Each list says which of the first so many buildings it's for.
fn Search.needs(self, protected: [Bool], with_full_margin: [Bool]) -> List<Need> {
  var full = List<Square>(), thin = List<Square>()
  for place, area in @areas {
    if with_full_margin.get(place) == true {
      full.append(area.squares())
    } else if protected.get(place) == true {
      thin.append(area.squares())
    }
  }

  [
    Need { level: @base.crest(), squares: full },
    Need { level: @base.forecast, squares: thin },
  ].filter(need => not need.squares.is_empty())
}

// Adds to the best plan so far, and if that doesn't fit, lays everything out again. Returns the
// cheapest of the plans that it tried.
fn Search.attempt(edit self, needs: [Need]) -> Merit {
  extended = @meet(copy @best.added, needs)
  if extended.fits { extended } else { cheaper(extended, @from_nothing(needs)) }
}

// Stretches for one level often serve for the other, so it matters which is seen to first.
fn Search.from_nothing(edit self, needs: [Need]) -> Merit {
  cheaper(@meet(Additions {}, needs), @meet(Additions {}, needs.reversed()))
}

fn cheaper(a: Merit, b: Merit) -> Merit {
  if (b.bags, b.plugs) < (a.bags, a.plugs) { b } else { a }
}

// Plugs take no bags, so they're used freely unless it's the time that runs out.
fn Search.meet(edit self, start: Additions, needs: [Need]) -> Merit {
  cheapest = @laid_out(needs, start: start).merit
  in_time = cuts.plug_price_in_time(@base)
  var latest = cheapest
  for plug_price in [in_time / 2, in_time] {
    is_only_late = not latest.fits and latest.bags <= @base.supplies.bags
    if is_only_late and latest.plugs > @base.plug_count() {
      latest = @run(Job { start: copy start, needs: copy needs, plug_price }).merit
    }
  }

  if latest.fits { latest } else { cheaper(cheapest, latest) }
}

fn Search.run(edit self, job: Job) -> Candidate {
  if not @done.has(job) { @done[job] = candidate(@base, job.carried_out(@base)) }
  outcome = copy @done[job]
  @consider(outcome)
  outcome
}

fn Job.carried_out(self, base: Plan) -> Additions {
  var rough = @start
  for need in @needs {
    more = cuts.cheapest(rough.added_to(base), need, @plug_price)
    rough = Additions { spans: rough.spans + more.spans, plugs: rough.plugs + more.plugs }
  }

  tidied(base, rough, @needs, settled: @start.spans)
}
