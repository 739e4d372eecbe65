import ./plan { Drain, Wall }
import ./testing/fixtures { across, point, span, valley }

fn busy_valley() -> Plan {
  Plan {
    ..valley(),
    lines: [Line { corners: [point(9, 30), point(12, 30), point(20, 30), point(22, 28)] }],
    walls: [Wall { span: span(30, 20, 40, 20), top: 200 }],
    drains: [Drain { name: "Drain", grate: point(17, 13), outfall: point(17, 42) }],
  }
}

test "a thing is found from its own square or the next, and the nearest wins" {
  plan = busy_valley()
  expect thing_at(plan, point(15, 31)) == :stretch(0, 1) and thing_at(plan, point(15, 32)) is none
  expect thing_at(plan, point(35, 19)) == :wall(0) and thing_at(plan, point(17, 42)) == :drain(0)
  expect thing_at(plan, point(16, 12)) == :building(0)
}

test "only a long stretch has a bend to pick up" {
  expect grip_at(busy_valley(), point(16, 30))?.handle == :bend(0, 1)
  expect grip_at(busy_valley(), point(10, 30))?.handle == :corner(0, 0)
}

test "a point snaps to a corner before the side of a wall" {
  plan = busy_valley()
  expect snapped(plan, point(31, 21)) == point(30, 20)
    and snapped(plan, point(35, 21)) == point(35, 20)
  expect snapped(plan, point(35, 22)) == point(35, 22)
}

test "removing a stretch keeps all of the others" {
  var plan = busy_valley()
  position: Size = each(0, 1, 2)
  var others = plan.lines[0].spans()
  _ = others.remove(position)
  remove(edit plan, :stretch(0, position))
  expect plan.lines.flat_map(line => line.spans()) == others
  expect plan.lines.size == if position == 1 { 2 } else { 1 }
}

test "removing a line's only stretch removes the line" {
  var plan = Plan { ..valley(), lines: [across(9, 21, 30)] }
  remove(edit plan, :stretch(0, 0))
  expect plan.lines.is_empty()
}

test "an area keeps its size however far it's slid" (area: Area, east: i16, south: i16) {
  expect slid(area, east, south).squares().size == area.squares().size
}
