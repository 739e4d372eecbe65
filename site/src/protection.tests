import ./grid { Height, Point }
import ./plan { Building, Drain, Line, Wall }
import ./testing/drawn_towns { drawn_town }
import ./testing/fixtures { across, drains_through, point, quay_town, span, valley }
import ./testing/model { Model }

fn clinic(plan: Plan) -> Status { assess(plan).statuses[0] }

test "a line protects only if it reaches high ground at both ends" {
  expect clinic(valley()) == :flooded
  expect clinic(Plan { ..valley(), lines: [across(10, 19, 30)] }) == :flooded
  expect clinic(Plan { ..valley(), lines: [across(10, 20, 30)] }) == :protected
}

test "lines that only meet at a corner leak" {
  expect clinic(Plan { ..valley(), lines: [across(10, 15, 30), across(16, 20, 31)] }) == :flooded
  expect clinic(Plan { ..valley(), lines: [across(10, 16, 30), across(16, 20, 31)] }) == :protected
}

test "a line at any slant is watertight" {
  var plan = valley()
  plan.lines = [Line { corners: [point(9, 20), point(21, each(14..=38))] }]
  expect clinic(plan) == :protected
}

test "an open drain lets water in behind a line, and a plugged one doesn't" {
  drain = Drain { name: "Drain", grate: point(12, 20), outfall: point(12, 42) }
  closed = Plan { ..valley(), lines: [across(9, 21, 30)] }
  expect clinic(Plan { ..closed, drains: [drain] }) == :flooded
  expect clinic(Plan { ..closed, drains: [Drain { ..drain, is_plugged: true }] }) == :protected
}

test "a wall holds until the water is above it" {
  walled = Plan { ..valley(), walls: [Wall { span: span(9, 30, 21, 30), top: 150 }] }
  expect clinic(walled) == :protected and clinic(Plan { ..walled, forecast: 151 }) == :flooded
}

test "bags aren't trusted in water that's over 1.5 m deep" {
  closed = Plan { ..valley(), lines: [across(9, 21, 30)] }
  expect clinic(Plan { ..closed, forecast: 250 }) == :protected
  expect clinic(Plan { ..closed, forecast: 251 }) == :flooded
}

test "water goes round a line that ends at a low edge of the map" {
  var plan = Plan { ..valley(), lines: [across(1, 70, 30)] }
  for edit height in plan.ground { height = min(height, 100) }
  expect clinic(plan) == :flooded
}

test "nothing is called protected on a map that has no sea" {
  expect clinic(Plan { ..valley(), ground: List<Height>.filled(square_count, 100) }) == :unknown
}

test "an outfall that's drawn in a wall, or a grate under bags, still has to be plugged" {
  drain = each(
    Drain { name: "Outfall in the wall", grate: point(12, 20), outfall: point(12, 30) },
    Drain { name: "Grate under the bags", grate: point(18, 30), outfall: point(18, 42) },
  )
  closed = Plan {
    ..valley(),
    walls: [Wall { span: span(9, 30, 15, 30), top: 200 }],
    lines: [across(15, 21, 30)],
  }

  expect clinic(Plan { ..closed, drains: [drain] }) == :flooded
  expect clinic(Plan { ..closed, drains: [Drain { ..drain, is_plugged: true }] }) == :protected
}

// How far `at` is to the left of the way from one point to another, times that way's length.
fn leftward(from: Point, to: Point, at: Point) -> Int {
  (at.x - from.x) * (to.y - from.y) - (at.y - from.y) * (to.x - from.x)
}

test "a triangle of bags or of walls keeps the sea from all that's inside it" (
  a: Point,
  b: Point,
  c: Point,
  is_wall: Bool,
) {
  ring = Line { corners: [a, b, c, a] }
  var plan = Plan { ..valley(), ground: List<Height>.filled(square_count, 0), buildings: [] }
  if is_wall {
    plan.walls = ring.spans().map(it => Wall { span: it, top: 150 })
  } else {
    plan.lines = [ring]
  }

  flood = assess(plan).flood
  expect flood.is_wet(0)
  for square in 0..square_count {
    if grid.is_on_edge(square) { continue }
    sides = ring.spans().map(it => leftward(it.from, it.to, grid.point_of(square)))
    if sides.all(side => side > 0) or sides.all(side => side < 0) {
      expect not flood.is_wet(square)
    }
  }
}

test "the flood is just where water gets to, over the ground and from drain to drain" (seed: u32) {
  plan = drawn_town(seed)
  (town, outcome) = (Model(plan), assess(plan))
  reached = town.reached(plan.forecast, town.sea)
  for i, building in plan.buildings {
    expect (outcome.statuses[i] == :protected) == not model.is_wet(building.area, reached)
  }

  for square in 0..square_count {
    expect outcome.flood.is_wet(square) == reached.has(:on(square))
  }
}

test "drains that only cross, or that end a square apart, don't join" {
  from_town = drains_through([point(20, 20), point(20, 38)])
  to_sea = drains_through([each(point(18, 36), point(20, 37), point(21, 38)), point(25, 43)])
  expect clinic(Plan { ..quay_town(), drains: from_town + to_sea }) == :protected
}
