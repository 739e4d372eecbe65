import ./grid
import ./testing/fixtures { across, point, span, valley }

fn height_at(plan: Plan, x: grid.Column, y: grid.Row) -> Int {
  terrain(plan).heights[point(x, y).square()]
}

test "bags raise low ground to the crest, and leave high ground as it is" {
  plan = Plan { ..valley(), lines: [across(9, 15, 30)] }
  expect [height_at(plan, 9, 30), height_at(plan, 15, 30), height_at(plan, 16, 30)]
    == [400, 160, 100]
}

test "bags on a wall start from its top" {
  plan = Plan {
    ..valley(),
    forecast: 300,
    walls: [Wall { span: span(12, 30, 13, 30), top: 140 }],
    lines: [across(11, 12, 30)],
  }

  expect [height_at(plan, 11, 30), height_at(plan, 12, 30), height_at(plan, 13, 30)]
    == [250, 290, 140]
}

test "nothing that's drawn through a building holds water there" {
  plan = Plan {
    ..valley(),
    walls: [Wall { span: span(13, 10, 17, 10), top: 300 }],
    lines: [across(13, 17, 11)],
  }

  expect [height_at(plan, 13, 10), height_at(plan, 14, 10)] == [300, 100]
  expect [height_at(plan, 13, 11), height_at(plan, 14, 11)] == [160, 100]
}

test "a hollow inland isn't the sea" {
  var plan = valley()
  plan.ground[point(40, 10).square()] = -200
  expect not terrain(plan).sea.has(point(40, 10).square())
    and terrain(plan).sea.has(square_count - 1)
}
