// Finds what's at a point on the map, and moves or removes it.
import ./grid { Area, Point, Span }
import ./plan { Line, Plan }

// Each of these holds a position in one of the plan's lists.
pub type Thing = stretch(line: Size, position: Size) | wall(Size) | building(Size) | drain(Size)

// A point of the plan that can be picked up. A bend is the middle of a stretch, which becomes a new
// corner when it's moved.
pub type Handle =
  | corner(line: Size, position: Size)
  | bend(line: Size, position: Size)
  | wall_start(Size)
  | wall_end(Size)
  | grate(Size)
  | outfall(Size)

pub data Grip { handle: Handle, point: Point }

pub fn grips(plan: Plan) -> List<Grip> {
  var found = List<Grip>()
  for index, line in plan.lines {
    for position, point in line.corners {
      found.push(Grip { handle: :corner(index, position), point })
    }

    for position, span in line.spans() {
      // On a short stretch, a bend would be in the way of the corners.
      if span.square_count() < 7 { continue }
      found.push(Grip { handle: :bend(index, position), point: span.middle() })
    }
  }

  for index, drain in plan.drains {
    found.push(Grip { handle: :grate(index), point: drain.grate })
    found.push(Grip { handle: :outfall(index), point: drain.outfall })
  }

  for index, wall in plan.walls {
    found.push(Grip { handle: :wall_start(index), point: wall.span.from })
    found.push(Grip { handle: :wall_end(index), point: wall.span.to })
  }

  found
}

fn squared_distance(a: Point, b: Point) -> Int { grid.squared_distance(a.square(), b.square()) }

// Things can be picked from the next square, since a finger isn't exact.
pub fn is_near(a: Point, b: Point) -> Bool { squared_distance(a, b) <= 2 }

pub fn grip_at(plan: Plan, point: Point) -> Grip? {
  grips(plan)
    .filter(grip => is_near(grip.point, point))
    .min_by(grip => squared_distance(grip.point, point))
}

pub fn thing_at(plan: Plan, point: Point) -> Thing? { things_at(plan, point).first() }

// The things that are nearest to a point. Of each kind, the one that's drawn on top comes first.
pub fn things_at(plan: Plan, point: Point) -> List<Thing> {
  var found = List<(Thing, Int)>()
  for index, drain in reverse plan.drains {
    found.push(
      (
        :drain(index),
        min(squared_distance(drain.grate, point), squared_distance(drain.outfall, point)),
      )
    )
  }

  for index, line in reverse plan.lines {
    for position, span in reverse line.spans() {
      found.push((:stretch(index, position), squared_distance(nearest_on(span, point), point)))
    }
  }

  for index, wall in reverse plan.walls {
    found.push((:wall(index), squared_distance(nearest_on(wall.span, point), point)))
  }

  for index, building in reverse plan.buildings {
    if building.area.covers(point.square()) { found.push((:building(index), 0)) }
  }

  nearest = found.map(((_, distance)) => distance).min()
  found.filter(((_, distance)) => distance <= 2 and distance == nearest).map(((thing, _)) => thing)
}

fn nearest_on(span: Span, point: Point) -> Point {
  span.squares().map(grid.point_of).min_by(other => squared_distance(other, point))
    else panic("a span has squares")
}

// Pulls a point onto a corner or a wall that's beside it, so that a near miss leaves no gap.
pub fn snapped(plan: Plan, point: Point) -> Point {
  corners = plan.lines.flat_map(line => line.corners)
    + plan.walls.flat_map(wall => [wall.span.from, wall.span.to])
  along_walls = plan.walls.map(wall => nearest_on(wall.span, point))
  nearest_of(corners, point) else nearest_of(along_walls, point) else point
}

fn nearest_of(points: [Point], point: Point) -> Point? {
  points.filter(other => is_near(other, point)).min_by(other => squared_distance(other, point))
}

pub fn move_handle(edit plan: Plan, handle: Handle, to: Point) {
  match handle {
    :corner(line, position) => plan.lines[line].corners[position] = to
    :bend(line, position) => plan.lines[line].corners.insert(position + 1, to)
    :wall_start(index) => plan.walls[index].span.from = to
    :wall_end(index) => plan.walls[index].span.to = to
    :grate(index) => plan.drains[index].grate = to
    :outfall(index) => plan.drains[index].outfall = to
  }
}

// Slides an area as far as it can go without leaving the map.
pub fn slid(area: Area, east: Int, south: Int) -> Area {
  across = east.clamp(1 - area.west(), grid.columns - 2 - area.east())
  down = south.clamp(1 - area.north(), grid.rows - 2 - area.south())
  Area {
    from: Point { x: area.from.x + across, y: area.from.y + down },
    to: Point { x: area.to.x + across, y: area.to.y + down },
  }
}

pub fn remove(edit plan: Plan, thing: Thing) {
  match thing {
    :stretch(line, position) => remove_stretch(edit plan.lines, line, position)
    :wall(index) => _ = plan.walls.remove(index)
    :building(index) => _ = plan.buildings.remove(index)
    :drain(index) => _ = plan.drains.remove(index)
  }
}

// Taking a stretch from the middle of a line leaves two lines.
fn remove_stretch(edit lines: List<Line>, index: Size, position: Size) {
  corners = lines.remove(index).corners
  if position + 2 < corners.size {
    lines.insert(index, Line { corners: corners[position + 1..] })
  }

  if position > 0 {
    lines.insert(index, Line { corners: corners[..position + 1] })
  }
}
