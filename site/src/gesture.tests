import ./testing/fixtures { across, point, valley }

fn dragged(plan: Plan, tool: Tool, points: [Point]) -> Gesture {
  var gesture = Gesture(plan, Toolbox { tool }, points[0])
  for next in points[1..] { gesture.move(next) }
  gesture
}

fn corners(gesture: Gesture) -> List<List<(Int, Int)>> {
  gesture.draft.lines.map(line => line.corners.map(it => (Int(it.x), Int(it.y))))
}

fn half_closed() -> Plan { Plan { ..valley(), lines: [across(9, 15, 30)] } }

test "a drag lays one straight stretch, however it wanders" {
  gesture = dragged(valley(), :sandbags, [point(9, 30), point(3, 3), point(21, 31)])
  expect corners(gesture) == [[(9, 30), (21, 31)]] and gesture.thing == :stretch(0, 0)
}

test "a stretch joins the line whose end it starts or stops near" {
  forward = dragged(half_closed(), :sandbags, [point(16, 31), point(21, 30)])
  backward = dragged(half_closed(), :sandbags, [point(21, 30), point(16, 31)])
  expect corners(forward) == [[(9, 30), (15, 30), (21, 30)]]
    and corners(backward) == corners(forward)
  expect forward.thing == :stretch(0, 1)
  expect corners(dragged(half_closed(), :sandbags, [point(9, 30), point(5, 25)]))
    == [[(5, 25), (9, 30), (15, 30)]]
}

test "the same stretch isn't laid twice" {
  expect dragged(half_closed(), :sandbags, [point(15, 30), point(9, 30)]).draft == half_closed()
}

test "a drag that comes back to its start only selects" {
  tool = each(Tool.sandbags, Tool.adjust, Tool.building, Tool.drain, Tool.wall)
  gesture = dragged(half_closed(), tool, [point(15, 11), point(20, 20), point(15, 11)])
  expect gesture.draft == half_closed() and gesture.thing == :building(0)
}

test "adjusting moves a corner, adds a bend, or merges two corners" {
  expect corners(dragged(half_closed(), :adjust, [point(15, 30), point(16, 30)]))
    == [[(9, 30), (16, 30)]]
  expect corners(dragged(half_closed(), :adjust, [point(12, 30), point(12, 25)]))
    == [[(9, 30), (12, 25), (15, 30)]]
  expect corners(dragged(half_closed(), :adjust, [point(15, 30), point(10, 30)])).is_empty()
}

test "a building slides with the pointer" {
  gesture = dragged(valley(), :adjust, [point(15, 11), point(17, 14), point(18, 9)])
  expect gesture.draft.buildings[0].area == Area { from: point(17, 8), to: point(19, 10) }
}

test "new buildings and drains get names that aren't in use" {
  once = dragged(valley(), :building, [point(30, 5), point(33, 8)]).draft
  twice = dragged(once, :building, [point(40, 5), point(43, 8)]).draft
  expect twice.buildings.map(it => it.name) == ["Clinic", "Building 1", "Building 2"]
  expect dragged(valley(), :drain, [point(12, 20), point(12, 42)]).draft.drains
    == [Drain { name: "Drain 1", grate: point(12, 20), outfall: point(12, 42) }]
}

test "whatever is dragged, what's selected is there to be removed" (drags: List<(Tool, u8, u8)>) {
  var plan = half_closed()
  for (tool, from, to) in drags[..min(drags.size, 12)] {
    gesture = dragged(plan, tool, [crowded_point(from), crowded_point(to)])
    plan = gesture.draft
    expect plan.lines.all(line => line.spans().all(span => span.from != span.to))
    if gesture.thing is some(thing) {
      var smaller = copy plan
      things.remove(edit smaller, thing)
      expect smaller != plan
    }
  }
}

// The last that the map draws of this tool's own things, among those that are on the square.
fn topmost(plan: Plan, tool: Tool, square: grid.Square) -> Thing? {
  match tool {
    :building => :building(try plan.buildings.find_last_where(it => it.area.covers(square)))
    :wall => :wall(try plan.walls.find_last_where(it => it.span.squares().has(square)))
    :drain => :drain(
      try plan.drains.find_last_where(
        it => square == it.grate.square() or square == it.outfall.square()
      )
    )
    :sandbags => {
      line = try plan.lines.find_last_where(it => it.squares().has(square))
      :stretch(line, try plan.lines[line].spans().find_last_where(it => it.squares().has(square)))
    }
    else => none
  }
}

test "a click with a tool selects its own kind of thing, whatever else is there" (
  drags: List<(Tool, u8, u8)>,
) {
  var plan = half_closed(), places = List<Point>()
  for (tool, from, to) in drags[..min(drags.size, 12)] {
    plan = dragged(plan, tool, [crowded_point(from), crowded_point(to)]).draft
    places.extend([crowded_point(from), crowded_point(to)])
  }

  for place in places {
    for tool in [Tool.building, Tool.wall, Tool.drain, Tool.sandbags] {
      thing = topmost(plan, tool, place.square()) else continue
      expect dragged(plan, tool, [place]).thing == thing
    }
  }
}

// These are close together, so that drags often meet what earlier ones made.
fn crowded_point(number: u8) -> Point { point(8 + Int(number) % 16, 22 + Int(number) / 16) }
