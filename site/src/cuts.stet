// Finds the cheapest squares to bag and drains to plug, as a minimum cut between the sea and what's
// to be kept dry. Each square and drain is two nodes, which water enters and leaves it by, and
// what it costs to close is the capacity of the edge between them.
import graph { Network }

import ./additions { Additions, Need }
import ./defenses
import ./estimate
import ./grid { Heights, Span, Square, columns, neighbors, point_of, square_count }
import ./plan { Plan }
import ./sandbags

// A slanted stretch covers two squares for the bags of 1.4. So a square is charged only 3 sevenths
// of its bags for being closed, 2 more for each of its corners that the water comes up to, and 1
// for each that's on something high. That makes 7 in a straight line, and 5 in a diagonal one.
const seventh = 50
const never_closed: u32 = 1_000_000_000

// With this price, plugs only settle a tie between cuts that take the same bags.
pub const least_plug_price = 1

// The price of the bags that the crew could lay in the time that a plug takes. A square's price
// leaves out its spares, so they come off this one too.
pub fn plug_price_in_time(plan: Plan) -> Int {
  bags = estimate.hours_to_plug * plan.supplies.bags_per_hour
  price = bags * sandbags.bag_length * 7 * seventh / plan.square_width
  price * 100 / (100 + plan.supplies.spare_percent)
}

const source = 0
const sink = 1

// The drains are numbered on from the squares.
fn inlet(place: Int) -> Int { 2 + 2 * place }
fn outlet(place: Int) -> Int { 3 + 2 * place }

data Edges { ends: List<(Int, Int)> = [], prices: List<u32> = [] }

fn Edges.add(edit self, from: Int, to: Int, price: Int = never_closed) {
  @ends.push((from, to))
  @prices.push(u32(price))
}

// The stretches that it gives run along rows and columns. The need has to be one that can be met.
pub fn cheapest(plan: Plan, need: Need, plug_price: Int) -> Additions {
  plugged = defenses.terrain(additions.with_every_plug(plan)).heights
  edges = waterways(plan, plugged, need, plug_price)
  network = Network.from_edges(inlet(square_count + plan.drains.size), edges.ends)
    else panic("each edge joins two nodes")
  is_wet = network.max_flow(source, sink, edges.prices).is_source_side
  is_closed = List.filled_by(
    square_count + plan.drains.size,
    place => is_wet[inlet(place)] and not is_wet[outlet(place)],
  )

  Additions {
    spans: runs(List.filled_by(square_count, it => is_closed[it] and plugged[it] < need.level)),
    plugs: List<Size>
      .filled_by(plan.drains.size, it => it)
      .filter(it => is_closed[square_count + it]),
  }
}

// `plugged` has the height of each square once its drains are plugged.
fn waterways(plan: Plan, plugged: Heights, need: Need, plug_price: Int) -> Edges {
  terrain = defenses.terrain(plan)
  bagged = defenses.terrain(additions.fortified(plan)).heights
  var edges = Edges {}
  for square in terrain.sea { edges.add(source, inlet(square)) }
  for square in need.squares { edges.add(outlet(square), sink) }

  for square in 0..square_count {
    if terrain.heights[square] >= need.level { continue }
    takes_bags = plugged[square] < need.level <= bagged[square]
    share = sandbags.bags_across(plugged[square], plan.crest()) * seventh
    var sevenths = 3
    for other in neighbors(square) {
      is_corner = grid.squared_distance(square, other) == 2
      if terrain.heights[other] < need.level {
        edges.add(outlet(other), inlet(square))
        if is_corner and takes_bags { edges.add(outlet(other), outlet(square), price: 2 * share) }
      } else if is_corner {
        sevenths += 1
      }
    }

    if plugged[square] < need.level {
      price = if takes_bags { sevenths * share } else { never_closed }
      edges.add(inlet(square), outlet(square), price: price)
    }
  }

  // An open drain goes round whatever stands on its ends, and joins others at an end's inlet.
  for index, drain in plan.drains {
    if drain.is_plugged { continue }
    place = square_count + index
    edges.add(inlet(place), outlet(place), price: plug_price)
    for end in [drain.grate.square(), drain.outfall.square()] {
      edges.add(inlet(end), inlet(place))
      edges.add(outlet(place), inlet(end))
      if terrain.heights[end] < need.level { edges.add(outlet(place), outlet(end)) }
    }
  }

  edges
}

// The longest runs of the chosen squares, none of which is on the map's edge. A stretch has two
// ends, so a square that's alone takes in the one beside it.
fn runs(is_chosen: [Bool]) -> List<Span> {
  var found = List<Span>()
  for square in 0..square_count {
    if not is_chosen[square] { continue }
    steps = [1, columns]
    for step in steps {
      if is_chosen[square - step] or not is_chosen[square + step] { continue }
      var last = square
      while is_chosen[last + step] { last += step }
      found.push(Span { from: point_of(square), to: point_of(last) })
    }

    if steps.all(step => not is_chosen[square - step] and not is_chosen[square + step]) {
      west = if grid.is_on_edge(square + 1) { square - 1 } else { square }
      found.push(Span { from: point_of(west), to: point_of(west + 1) })
    }
  }

  found
}
