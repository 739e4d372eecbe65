// Explains how the water gets to the buildings that matter. No verdict depends on this file.
import ./defenses
import ./flood { Flood }
import ./grid { Square, are_neighbors, column_of, columns, neighbors, row_of, squared_distance }
import ./groups { Exits }
import ./plan { Plan, line_letter }
import ./protection
import ./units

// A number here is a position in one of the plan's lists.
pub type Cause =
  | drain(Size)
  | through_building(Size)
  | over_line(Size)
  | over_wall(Size)
  | round_line(Size, Square)
  | round_wall(Square)
  | corner_gap(Square)
  | open_ground(Square)

pub data Leak { cause: Cause, at: Square }

// The route leads to the first building that the water reaches through this leak. It includes the
// squares where it passes from one drain to the next, which may be dry.
pub data Way { leak: Leak, building: Size, route: List<Square> }

// The shortest route hides any others, so each drain that's found is plugged, and the search is run
// again until only routes over the ground are left.
pub fn ways_in(plan: Plan, flood: Flood) -> List<Way> {
  var ways = List<Way>(), trial = copy plan, water = copy flood
  walls = defending_walls(plan)
  built = built_squares(plan, walls)
  loop {
    ends = loose_ends_among(trial, walls, water)
    far_ends = defenses.far_ends(trial.drains)
    var drains = List<Size>()
    for index, building in plan.buildings {
      if not building.matters { continue }
      entry = protection.first_wet_square(water, building.area) else continue
      route = with_joints(water.route_to(entry), far_ends)
      leak = leak_on(route, trial, water, built, ends)
      if leak.cause is :drain(drain) { drains.push(drain) }
      record(edit ways, Way { leak, building: index, route })
    }

    if drains.is_empty() { return ways }
    for drain in drains { trial.drains[drain].is_plugged = true }
    water = protection.assess(trial).flood
  }
}

// The flood takes a run of drains as one step, so this fills in the way from each to the next.
fn with_joints(route: [Square], far_ends: Exits) -> List<Square> {
  var filled = route[..1].list()
  for i in 1..route.size {
    (from, to) = (route[i - 1], route[i])
    if are_neighbors(from, to) {
      filled.push(to)
    } else {
      filled.append(joints(far_ends, from, to))
    }
  }

  filled
}

// The far end of each of the fewest drains that lead from one square to another.
fn joints(far_ends: Exits, from: Square, to: Square) -> List<Square> {
  nearest_first = groups.around(to, far_ends)
  var ends = List<Square>()
  while ends.last() != to {
    choices = far_ends[ends.last() else from]
    ends.push(nearest_first.first_where(end => choices.has(end)) else panic("the two are joined"))
  }

  ends
}

fn record(edit ways: List<Way>, take way: Way) {
  known = ways.find_where(other => other.leak.cause == way.leak.cause) else return ways.push(way)
  if way.route.size < ways[known].route.size { ways[known] = way }
}

// A drain is named if the route has one, and otherwise the last defense that the route gets past.
fn leak_on(
  route: [Square],
  plan: Plan,
  flood: Flood,
  built: Map<Square, Cause>,
  ends: [Leak],
) -> Leak {
  for i in reverse 1..route.size {
    if drain_between(plan, flood, route[i - 1], route[i]) is some(drain) {
      return Leak { cause: :drain(drain), at: route[i] }
    }
  }

  for i in reverse 1..route.size {
    square = route[i]
    if crossing(plan, built, square) is some(cause) { return Leak { cause, at: square } }
    if is_squeezed(flood, built, route[i - 1], square) {
      return Leak { cause: :corner_gap(square), at: square }
    }

    if ends.first_where(end => squared_distance(end.at, square) <= 10) is some(end) { return end }
  }

  highest = route.max_by(square => plan.ground[square]) else panic("a route has squares")
  Leak { cause: :open_ground(highest), at: highest }
}

fn drain_between(plan: Plan, flood: Flood, a: Square, b: Square) -> Size? {
  if are_neighbors(a, b) and flood.is_wet(a) and flood.is_wet(b) { return none }
  plan.drains.find_where(drain => drain.is_open_at(a) and drain.is_open_at(b))
}

// A wall that's mostly in the sea, with the everyday tide on both sides, is a breakwater. It was
// never meant to keep the town dry, so it's left out, and isn't blamed.
fn defending_walls(plan: Plan) -> List<Size> {
  everyday = Flood(defenses.terrain(Plan { ..plan, drains: [] }), 1)
  walled = Set.of(plan.walls.flat_map(wall => wall.span.squares()))
  var found = List<Size>()
  for index, wall in plan.walls {
    low = wall.span.squares().filter(square => plan.ground[square] <= 0)
    surrounded =
      low.count(square => neighbors(square).all(it => everyday.is_wet(it) or walled.has(it)))
    is_breakwater = 2 * low.size > wall.span.square_count() and 2 * surrounded > low.size
    if not is_breakwater { found.push(index) }
  }

  found
}

// What it would mean for water to be on each square that has bags or one of these walls.
fn built_squares(plan: Plan, walls: [Size]) -> Map<Square, Cause> {
  var built = Map<Square, Cause>()
  for index in walls {
    for square in plan.walls[index].span.squares() { built[square] = :over_wall(index) }
  }

  for index, line in plan.lines {
    for square in line.squares() { built[square] = :over_line(index) }
  }

  built
}

fn crossing(plan: Plan, built: Map<Square, Cause>, square: Square) -> Cause? {
  overtopped = try built.get(square)
  if plan.drains.find_where(drain => drain.is_open_at(square)) is some(drain) {
    return :drain(drain)
  }

  index = plan.buildings.find_where(building => building.area.covers(square)) else return overtopped
  :through_building(index)
}

// Whether a step goes between the corners of two dry squares, one of which has been built on.
fn is_squeezed(flood: Flood, built: Map<Square, Cause>, from: Square, to: Square) -> Bool {
  sides: List<Square> = [
    row_of(from) * columns + column_of(to),
    row_of(to) * columns + column_of(from),
  ]
  sides.all(side => not flood.is_wet(side)) and sides.any(side => built.has(side))
}

// The ends of lines and walls that the water has got right round. One that's tied to a drowned
// wall isn't loose, since it's the wall that needs raising.
pub fn loose_ends(plan: Plan, flood: Flood) -> List<Leak> {
  loose_ends_among(plan, defending_walls(plan), flood)
}

fn loose_ends_among(plan: Plan, walls: [Size], flood: Flood) -> List<Leak> {
  built = built_squares(plan, walls)
  var ends = List<Leak>()
  for index, line in plan.lines {
    for at in loose_ends_of(line.squares(), flood, built) {
      ends.push(Leak { cause: :round_line(index, at), at })
    }
  }

  for index in walls {
    for at in loose_ends_of(plan.walls[index].span.squares(), flood, built) {
      ends.push(Leak { cause: :round_wall(at), at })
    }
  }

  ends
}

fn loose_ends_of(squares: [Square], flood: Flood, built: Map<Square, Cause>) -> List<Square> {
  var ends = List<Square>()
  for run in [squares.list(), squares.reversed()] {
    (end, tail) = (run[0], run[..min(run.size, 5)])
    if not flood.is_wet(end)
        and neighbors(end)
          .all(other => tail.has(other) or (flood.is_wet(other) and not built.has(other))) {
      ends.push(end)
    }
  }

  ends
}

pub fn Cause.describe(self, plan: Plan) -> Text {
  match self {
    :drain(index) => "Up through {plan.drains[index].name}"
    :through_building(index) => "Through {plan.buildings[index].name}, which isn't watertight"
    :over_line(index) => "Over line {line_letter(index)}, where it's too deep for bags"
    :over_wall(index) => "Over a wall whose top is {units.meters(plan.walls[index].top)}"
    :round_line(index, _) => "Round the end of line {line_letter(index)}"
    :round_wall(_) => "Round the end of a wall"
    :corner_gap(_) => "Between two corners that only just touch"
    :open_ground(_) => "Over open ground"
  }
}
