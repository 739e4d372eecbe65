// What a drag across the map does to a plan, whether it's made by a pointer or by the keys.
import ./brush { Brush }
import ./grid { Area, Height, Point, Span }
import ./plan { Building, Drain, Line, Plan, Wall }
import ./priority
import ./things { Thing, snapped }

pub table Tool | label: Str | key: Str {
  sandbags     | "Sandbags" | "s"
  adjust       | "Adjust"   | "a"
  building     | "Building" | "b"
  drain        | "Drain"    | "d"
  wall         | "Wall"     | "w"
  ground       | "Ground"   | "g"
}

pub data Toolbox { tool: Tool = :sandbags, wall_top: Height = 250, brush: Brush = Brush {} }

// `draft` is the plan as it would be if the drag ended now, and `thing` is what would be selected.
pub type Gesture {
  toolbox: Toolbox,
  before: Plan,
  start: Point,
  at: Point,
  pub readonly draft: Plan,
  pub readonly thing: Thing?,
}

pub fn Gesture.new(plan: Plan, toolbox: Toolbox, start: Point) -> Gesture {
  var gesture = Gesture { toolbox, before: plan, start, at: start, draft: plan, thing: none }
  if toolbox.tool == :ground {
    toolbox.brush.touch(edit gesture.draft.ground, start)
  } else {
    gesture.thing = picked(plan, toolbox.tool, start)
  }

  gesture
}

pub fn Gesture.move(edit self, to: Point) {
  if to == @at { return }
  if @toolbox.tool == :ground {
    @toolbox.brush.stroke(edit @draft.ground, Span { from: @at, to })
  } else {
    @draft = @before
    @thing =
      drag(edit @draft, @toolbox, Span { from: @start, to }) else picked(@draft, @toolbox.tool, to)
  }

  @at = to
}

// Where things share a square, a tool picks its own kind, so that nothing is buried by another
// kind.
fn picked(plan: Plan, tool: Tool, point: Point) -> Thing? {
  nearest = things.things_at(plan, point)
  nearest.first_where(thing => maker(thing) == tool) else nearest.first()
}

table maker(thing: Thing) -> Tool {
  :stretch(_, _) => :sandbags
  :wall(_)       => :wall
  :building(_)   => :building
  :drain(_)      => :drain
}

// Returns the thing that the drag made or moved, if it can tell.
fn drag(edit plan: Plan, toolbox: Toolbox, span: Span) -> Thing? {
  if span.from == span.to { return none }
  snug = Span { from: snapped(plan, span.from), to: snapped(plan, span.to) }
  match toolbox.tool {
    :sandbags => lay_bags(edit plan.lines, snug)
    :adjust => adjust(edit plan, span)
    :building => add_building(edit plan.buildings, Area { from: span.from, to: span.to })
    :drain => add_drain(edit plan.drains, span)
    :wall => add_wall(edit plan.walls, Wall { span: snug, top: toolbox.wall_top })
    :ground => none
  }
}

// A stretch that starts or stops at the end of a line becomes part of that line.
fn lay_bags(edit lines: List<Line>, span: Span) -> Thing? {
  back = span.reversed()
  is_laid = lines.any(line => line.spans().has(span) or line.spans().has(back))
  if span.from == span.to or is_laid { return none }

  if (extend(edit lines, span) else extend(edit lines, back)) is some(stretch) { return stretch }
  lines.push(Line { corners: [span.from, span.to] })
  :stretch(lines.size - 1, 0)
}

fn extend(edit lines: List<Line>, span: Span) -> Thing? {
  if lines.find_where(line => line.corners.last() == span.from) is some(index) {
    lines[index].corners.push(span.to)
    return :stretch(index, lines[index].corners.size - 2)
  }

  index = try lines.find_where(line => line.corners.first() == span.from)
  lines[index].corners.insert(0, span.to)
  :stretch(index, 0)
}

fn add_building(edit buildings: List<Building>, area: Area) -> Thing {
  buildings.push(Building { name: unused_name("Building", buildings.map(it => it.name)), area })
  priority.put_last(edit buildings, buildings.size - 1)
  :building(buildings.size - 1)
}

// A press that slips by a square shouldn't leave a drain behind.
fn add_drain(edit drains: List<Drain>, span: Span) -> Thing? {
  if things.is_near(span.from, span.to) { return none }
  drains.push(Drain {
    name: unused_name("Drain", drains.map(it => it.name)),
    grate: span.from,
    outfall: span.to,
  })

  :drain(drains.size - 1)
}

fn add_wall(edit walls: List<Wall>, wall: Wall) -> Thing? {
  if wall.span.from == wall.span.to { return none }
  walls.push(wall)
  :wall(walls.size - 1)
}

fn unused_name(noun: Str, names: [Text]) -> Text {
  var number = 1
  while names.has("{noun} {number}") { number += 1 }
  "{noun} {number}"
}

fn adjust(edit plan: Plan, span: Span) -> Thing? {
  if things.grip_at(plan, span.from) is some(grip) {
    // A corner mustn't snap back to where it came from, or it could never be moved a little.
    snug = snapped(plan, span.to)
    is_snapped = grip.handle is (:corner(_, _) | :bend(_, _)) and snug != grip.point
    things.move_handle(edit plan, grip.handle, if is_snapped { snug } else { span.to })
    plan.lines = plan.lines.filter_map(without_repeats)
    return none
  }

  some(:building(index)) = things.thing_at(plan, span.from) else return none
  edit building = plan.buildings[index]
  building.area = things.slid(building.area, span.to.x - span.from.x, span.to.y - span.from.y)
  :building(index)
}

// A corner that's dropped on the next one merges with it, and a line with one corner is gone.
fn without_repeats(line: Line) -> Line? {
  var corners = List<Point>()
  for corner in line.corners {
    if corners.last() != corner { corners.push(corner) }
  }

  if corners.size < 2 { none } else { Line { corners } }
}
