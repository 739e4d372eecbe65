import ./grid { Height }
import ./plan { Drain, Wall }
import ./review
import ./testing/fixtures { across, closed_valley, point, span, valley }

fn clinic(plan: Plan) -> Exposure { review.review(plan).exposures[0] }

test "behind bags, a building is dry up to their crest, or to the 1.5 m that they're trusted for" {
  expect clinic(Plan { ..closed_valley(), freeboard: 0 }) == :dry_up_to(150)
  expect clinic(Plan { ..closed_valley(), freeboard: 35 }) == :dry_up_to(185)
  expect clinic(Plan { ..closed_valley(), forecast: 200, freeboard: 100 }) == :dry_up_to(250)
}

test "the lowest part of a defense sets the level, and the highest of several defenses" {
  low_wall = Wall { span: span(15, 30, 21, 30), top: 155 }
  plan = Plan { ..valley(), walls: [low_wall], lines: [across(9, 14, 30)] }
  expect clinic(plan) == :dry_up_to(155)

  high_wall = Wall { span: span(9, 20, 21, 20), top: 290 }
  expect clinic(Plan { ..plan, walls: [low_wall, high_wall] }) == :dry_up_to(290)
}

test "an open drain that's above the forecast lowers the level, until it's plugged" {
  var plan = Plan { ..valley(), walls: [Wall { span: span(9, 30, 21, 30), top: 300 }] }
  plan.ground[point(12, 20).square()] = 170
  plan.drains = [Drain { name: "Drain", grate: point(12, 20), outfall: point(12, 42) }]
  expect clinic(plan) == :dry_up_to(170)
  plan.drains[0].is_plugged = true
  expect clinic(plan) == :dry_up_to(300)
}

test "the depth is that of the lowest square that the water gets to" {
  var plan = valley()
  for square in plan.buildings[0].area.squares() { plan.ground[square] = 150 }
  expect clinic(plan) == :dry_up_to(150)

  plan.ground[point(15, 11).square()] = -50  // It's a cellar, with higher ground all round.
  expect clinic(plan) == :dry_up_to(150)
  expect clinic(Plan { ..plan, forecast: 151 }) == :water_up_to(201, 150)

  plan.buildings[0].area.to = point(16, 13)
  expect clinic(plan) == :water_up_to(50, 100)
}

test "a map with no sea gives no level" {
  expect clinic(Plan { ..valley(), ground: List<Height>.filled(square_count, 100) }) == :no_sea
}
