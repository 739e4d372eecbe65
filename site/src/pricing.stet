// Prices the buildings that a search has left out. A price is a pile, and it comes with a promise:
// given the time, a search with that pile protects the building, or a higher one that's left out.
//
// The bags of a plan that protects the building aren't enough for that, since a search takes
// another path with another pile, and may never meet that plan. The promise rests on three things:
//
// 1. Every search ends here, and `sure_piles` then lays out plans that depend only on which of the
//    buildings above are protected, and not on the pile or the crew.
// 2. A search doesn't end while any plan that's been laid out fits and beats its best.
// 3. A price covers each of those plans that's needed to get down the list to its building, and one
//    that protects it or a higher one that's left out.
//
// So suppose that the next search has that pile, and is about to end with no such gain. At the
// first building where it does worse than those plans, it lays out the same one. That now fits and
// beats its best, so it goes on. This isn't proved, and advice.tests tries it on drawn towns.
import ./layouts { Layouts }
import ./merit { Merit }

// The merit of a plan that protects more buildings, and the pile to ask for. That covers the plan's
// bags, and may be a little more, to keep the promise.
pub data Quote { merit: Merit, pile: Int }

// The cheapest quote for each building that could be protected and isn't, by its place in the
// order.
pub type Prices { pub readonly quotes: Map<Size, Quote> }
  // No building is priced above a plan that's quoted for another and protects it too.
  claim every place, own in @quotes {
    every _, other in @quotes {
      other.merit.is_protected.get(place) != true or own.pile <= other.pile
    }
  }

// For each building that `best` leaves out, in order, `too_costly` has a plan that protects it as
// well, and doesn't fit. The prices only stand if none of the layouts that this adds beats `best`.
pub fn price(edit layouts: Layouts, best: Merit, too_costly: Map<Size, Merit>) -> Prices {
  left_out = too_costly.keys()
  piles = sure_piles(edit layouts, best.is_protected, left_out)
  Prices(left_out, too_costly.values().map(merit => quote_for(merit, piles)))
}

// For each building that's left out, a pile that keeps the promise.
fn sure_piles(edit layouts: Layouts, protected: [Bool], left_out: [Size]) -> Map<Size, Int> {
  var piles = Map<Size, Int>()
  last = left_out.last() else return piles

  // A plan for just the protected buildings that are above this place.
  var for_above = Merit(layouts.base)

  // The most bags that any such plan has taken. With fewer, a search might lose one of those.
  var pile_to_get_here = 0

  // It never rises, since a pile that keeps the promise for one building does for all below it.
  var sure_pile = Int.max_value()

  for place in 0..=last {
    above = protected[..place]
    if left_out.has(place) {
      var plans = plans_for_next(edit layouts, above)
      is_first_left_out = place == left_out[0]
      if is_first_left_out {
        plans.append(plans_for_lower(edit layouts, above, for_above))
      }

      for plan in plans {
        if not plan.is_protected[place] { continue }
        sure_pile = min(sure_pile, max(pile_to_get_here, plan.bags))
      }

      piles[place] = sure_pile
    } else if protected[place] and not for_above.is_protected[place] {
      for_above = layouts.with_free_plugs(layouts.needs(above + [true], [])).merit
      pile_to_get_here = max(pile_to_get_here, for_above.bags)
    }
  }

  piles
}

// Plans that protect these buildings and the next. A finished plan has its margins, and adding to
// one that has them can come out a few bags cheaper than starting from nothing.
fn plans_for_next(edit layouts: Layouts, above: [Bool]) -> List<Merit> {
  needs = layouts.needs(above + [true], [])
  margins =
    List.filled_by(above.size, place => above[place] and layouts.possible.has_full_margin[place])
  finished = layouts.with_free_plugs(layouts.needs(above, margins))
  [
    layouts.with_free_plugs(needs).merit,
    layouts.with_free_plugs(needs, start: finished.added).merit,
  ]
}

// Plans that protect these buildings and one below the next, which may protect the next as well,
// for less than its own plan. It's too slow to try them for more than the first that's left out.
fn plans_for_lower(edit layouts: Layouts, above: [Bool], for_above: Merit) -> List<Merit> {
  var plans: List<Merit> = [for_above]
  for lower in above.size + 1..layouts.building_count() {
    is_seen_to = plans.any(plan => plan.is_protected[lower] and not plan.is_protected[above.size])
    if is_seen_to or not layouts.possible.is_protected[lower] { continue }
    wanted = above + List.filled(lower - above.size, false) + [true]
    plans.push(layouts.with_free_plugs(layouts.needs(wanted, [])).merit)
  }

  plans
}

// A quote may be given to any building that its plan adds, so it takes the sure pile of the
// highest, which is the largest.
fn quote_for(merit: Merit, piles: Map<Size, Int>) -> Quote {
  highest = piles.keys().first_where(place => merit.is_protected[place])
    else panic("the plan protects a building that's left out")
  Quote { merit, pile: max(merit.bags, piles[highest]) }
}

// The plan for one building may be the cheapest for another too.
fn Prices.new(left_out: [Size], offers: [Quote]) -> Prices {
  var quotes = Map<Size, Quote>()
  for place in left_out {
    invariant every other, own in quotes { is_cheapest_for(other, own, offers) }

    quotes[place] = offers
        .filter(it => it.merit.is_protected[place])
        .min_by(it => (it.pile, it.merit.plugs))
      else panic("a building's own plan protects it")
  }

  Prices { quotes }
}

spec fn is_cheapest_for(place: Size, own: Quote, offers: [Quote]) -> Bool {
  offers.has(own) and every other in offers {
    other.merit.is_protected.get(place) != true or own.pile <= other.pile
  }
}
