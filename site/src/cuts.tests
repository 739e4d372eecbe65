import ./merit { Merit }
import ./plan { Wall }
import ./testing/drawn_towns { drawn_town }
import ./testing/fixtures { across, drains_through, point, span, valley_town }

fn for_clinic(plan: Plan, plug_price: Int = least_plug_price) -> Additions {
  cheapest(
    plan,
    Need { level: plan.forecast, squares: plan.buildings[0].area.squares() },
    plug_price,
  )
}

test "a valley is closed straight across, or where a line has been begun" {
  expect for_clinic(valley_town()) == Additions { spans: [span(10, 38, 15, 38)] }
  begun = Plan { ..valley_town(), lines: [across(10, 13, 25)] }
  expect for_clinic(begun) == Additions { spans: [span(14, 25, 15, 25)] }
}

test "a wall that's too low is built on" {
  walled = Plan { ..valley_town(), walls: [Wall { span: span(9, 20, 16, 20), top: 180 }] }
  expect for_clinic(walled) == Additions { spans: [span(10, 20, 15, 20)] }
}

test "one plug stops a run of drains, and one that's under bags or in a wall needs it too" {
  run = Plan {
    ..valley_town(),
    drains: drains_through([point(12, 9), point(25, 20), point(25, 43)]),
  }

  expect for_clinic(run).plugs.size == 1

  in_wall = Plan {
    ..valley_town(),
    walls: [Wall { span: span(9, 20, 16, 20), top: 250 }],
    drains: drains_through([point(12, 20), point(25, 20)]),
  }

  expect for_clinic(in_wall) == Additions { plugs: [0] }
}

test "a plug is left out if bags are quicker" {
  var plan = Plan { ..valley_town(), drains: drains_through([point(12, 5), point(12, 43)]) }
  for y in 5..8 { plan.ground[point(12, y).square()] = 185 }
  plan.supplies.bags_per_hour = 100
  expect for_clinic(plan).plugs == [0]
  expect for_clinic(plan, plug_price: plug_price_in_time(plan)).plugs.is_empty()

  // The 40 bags that would do instead are quicker at 21 an hour, but not with half as many again.
  plan.supplies.bags_per_hour = 21
  expect for_clinic(plan, plug_price: plug_price_in_time(plan)).plugs.is_empty()
  plan.supplies.spare_percent = 50
  expect for_clinic(plan, plug_price: plug_price_in_time(plan)).plugs == [0]
}

test "a cut protects each building that anything could" (seed: u32) {
  plan = drawn_town(seed)
  possible = Merit(additions.fortified(plan)).has_full_margin
  var squares = List<Square>()
  for place, area in merit.key_areas(plan) {
    if possible[place] { squares.append(area.squares()) }
  }

  found = cheapest(plan, Need { level: plan.crest(), squares }, least_plug_price)
  expect Merit(found.added_to(plan)).has_full_margin == possible
}
