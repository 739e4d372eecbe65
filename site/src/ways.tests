import ./grid
import ./plan { Drain, Line, Wall }
import ./testing/drawn_towns { drawn_town }
import ./testing/fixtures { across, drains_through, point, quay_town, span, valley }
import ./towns

fn ways_of(plan: Plan) -> List<Way> { ways_in(plan, protection.assess(plan).flood) }
fn causes(plan: Plan) -> List<Text> { ways_of(plan).map(way => way.leak.cause.describe(plan)) }
fn with_lines(lines: List<Line>) -> Plan { Plan { ..valley(), lines } }

test "each kind of leak is told apart" {
  expect causes(valley()) == ["Over open ground"]
  expect causes(with_lines([across(9, 21, 30)])).is_empty()
  expect causes(with_lines([across(30, 35, 20), across(9, 18, 30)])) == ["Round the end of line B"]
  expect causes(with_lines([across(9, 15, 30), across(16, 21, 31)]))
    == ["Between two corners that only just touch"]
  expect causes(Plan { ..with_lines([across(9, 21, 30)]), forecast: 260 })
    == ["Over line A, where it's too deep for bags"]
  expect causes(with_lines([across(9, 21, 12)])) == ["Through Clinic, which isn't watertight"]
  expect causes(Plan { ..valley(), walls: [Wall { span: span(9, 30, 21, 30), top: 140 }] })
    == ["Over a wall whose top is 1.40 m"]
  expect causes(Plan { ..valley(), walls: [Wall { span: span(9, 30, 18, 30), top: 200 }] })
    == ["Round the end of a wall"]
}

test "one drain doesn't hide another, or the way over the ground" {
  drains: List<Drain> = [
    Drain { name: "the far drain", grate: point(12, 25), outfall: point(12, 44) },
    Drain { name: "the near drain", grate: point(15, 14), outfall: point(15, 44) },
    Drain { name: "the hill drain", grate: point(40, 14), outfall: point(40, 44) },
  ]
  expect causes(Plan { ..with_lines([across(9, 18, 30)]), drains })
    == ["Up through the near drain", "Up through the far drain", "Round the end of line A"]
}

test "a ring has no loose ends, even when it's flooded from inside" {
  ring = Line {
    corners: [point(12, 20), point(18, 20), point(18, 26), point(12, 26), point(12, 20)],
  }

  plan = Plan {
    ..with_lines([ring, across(12, 21, 33)]),
    drains: [Drain { name: "Drain", grate: point(15, 23), outfall: point(15, 44) }],
  }

  expect loose_ends(plan, protection.assess(plan).flood).map(end => end.at)
    == [point(12, 33).square()]
}

test "once Saltby's leaks are mended, a higher sea comes over the saddle behind the knoll" {
  var plan = towns.saltby()
  expect causes(plan) == ["Up through Market drain", "Round the end of line B"]
  plan.lines[1].corners.push(point(52, 26))
  plan.drains[0].is_plugged = true
  plan.forecast = 230
  expect ways_of(plan).map(way => way.leak.cause is :open_ground(_)) == [true]
  saddle = ways_of(plan)[0].leak.at
  expect 52 <= column_of(saddle) <= 57 and row_of(saddle) < 20
}

test "a way is given whenever a building that matters floods" (spans: List<grid.Span>) {
  var plan = towns.saltby()
  for it in spans[..min(spans.size, 6)] { plan.lines.push(Line { corners: [it.from, it.to] }) }
  outcome = protection.assess(plan)
  ways = ways_in(plan, outcome.flood)
  for index, building in plan.buildings {
    if building.matters and outcome.statuses[index] == :flooded { expect not ways.is_empty() }
  }

  for way in ways {
    expect way.route.all(square => outcome.flood.is_wet(square))
    expect plan.buildings[way.building].matters
    expect plan.buildings[way.building].area.covers(way.route[way.route.size - 1])
  }
}

test "when a line is tied to a wall that's too low, the wall is blamed" {
  plan = Plan {
    ..with_lines([across(9, 14, 30)]),
    walls: [Wall { span: span(14, 30, 21, 30), top: 140 }],
  }

  expect causes(plan) == ["Over a wall whose top is 1.40 m"]
  expect loose_ends(plan, protection.assess(plan).flood).is_empty()
}

test "a sea wall that's too low is blamed, though the town behind it is below sea level" {
  var plan = Plan { ..valley(), walls: [Wall { span: span(9, 39, 21, 39), top: 140 }] }
  for edit height in plan.ground {
    if height == 100 { height = -50 }
  }

  expect causes(plan) == ["Over a wall whose top is 1.40 m"]
}

type Floor = Int where -100 <= it <= 100
type Front = Int where 20 <= it <= 45
type Top = Int where 101 <= it <= 149

test "the one wall that the sea comes over is blamed, wherever it stands" (
  floor: Floor,
  front: Front,
  top: Top,
) {
  var plan = valley()
  for edit height in plan.ground {
    if height == 100 { height = floor }
  }

  // High walls run down from the hills to each end of the low one, which may be out at sea.
  plan.walls = [
    Wall { span: span(9, front, 21, front), top },
    Wall { span: span(9, 19, 9, front), top: 300 },
    Wall { span: span(21, 19, 21, front), top: 300 },
  ]
  expect ways_of(plan).map(way => way.leak.cause) == [:over_wall(0)]
}

test "a breakwater isn't blamed, whether the sea goes over it or round it" {
  breakwater = Wall { span: span(8, 42, each(14, 22), 42), top: each(140, 300) }
  plan = Plan { ..valley(), walls: [breakwater] }
  expect causes(plan) == ["Over open ground"]
  expect loose_ends(plan, protection.assess(plan).flood).is_empty()
}

test "joined drains are named, even if each is only a square long" {
  drains = drains_through(List.filled_by(6, i => point(20, 35 + i)))
  expect causes(Plan { ..quay_town(), drains }) == ["Up through Drain 1"]
}

test "a way goes over wet ground, or along one open drain at a time" (seed: u32) {
  plan = drawn_town(seed)
  flood = protection.assess(plan).flood
  for way in ways_in(plan, flood) {
    for i in 1..way.route.size {
      (from, to) = (way.route[i - 1], way.route[i])
      expect (are_neighbors(from, to) and flood.is_wet(from) and flood.is_wet(to))
        or plan.drains.any(drain => drain.is_open_at(from) and drain.is_open_at(to))
    }
  }
}
