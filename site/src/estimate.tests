import random

import ./grid { Area }
import ./plan { Wall }
import ./testing/drawn_towns { threatened_town }
import ./testing/fixtures { across, point, span, valley, valley_town_with_lines, with_spare }

fn rows(plan: Plan) -> List<(Text, Int, Int, Int)> {
  Estimate(plan).stretches.map(it => (it.place.name(), it.length, it.tallest, it.bags))
}

// In the valley, a stack has 6 courses and is 21 bags across, which is 140 bags for each square.
test "each stretch is sized, and the total is their sum" {
  bent = Line { corners: [point(9, 30), point(13, 30), point(16, 34)] }
  plan = Plan { ..valley(), lines: [bent, across(30, 35, 20)] }
  expect rows(plan) == [("A1", 1000, 6, 560), ("A2", 1200, 6, 840), ("B1", 1200, 0, 0)]
  expect Estimate(plan).bags == 1400
  expect Estimate(valley()).bags == 0
}

test "topping up a low wall takes only the courses above it" {
  plan = Plan {
    ..valley(),
    walls: [Wall { span: span(10, 30, 20, 30), top: 140 }],
    lines: [across(10, 20, 30)],
  }

  expect rows(plan) == [("A1", 2200, 2, 220)]
}

test "a stretch is as tall as the stack in its deepest dip, wherever that is" {
  var plan = Plan { ..valley(), lines: [across(10, 14, 30)] }
  plan.ground[point(each(10..=14), 30).square()] = 9

  // The dip takes 16 courses, which are 136 bags across, and the other four squares take 21 each.
  expect rows(plan) == [("A1", 1000, 16, 1467)]
}

test "a slipway takes no fewer bags on a slant than straight across" {
  var plan = valley()
  for square in Area { from: point(10, 20), to: point(20, 39) }.squares() {
    if grid.column_of(square) != 15 { plan.ground[square] = 400 }
  }

  expect Estimate(Plan { ..plan, lines: [across(10, 20, 30)] }).bags == 140
  slanted = Line { corners: [point(15, 30), point(25, 21)] }
  expect Estimate(Plan { ..plan, lines: [slanted] }).bags >= 140
}

// Walks the drawn line in small steps, and builds a pyramid on whatever ground is underfoot.
fn bags_along(drawn: Span, plan: Plan) -> F64 {
  (across, down, steps) = (F64(drawn.to.x - drawn.from.x), F64(drawn.to.y - drawn.from.y), 5000)
  bags_a_step = across.hypot(down) * F64(plan.square_width) / 30.0 / F64(steps)
  var total = 0.0
  for step in 0..steps {
    share = (F64(step) + 0.5) / F64(steps)
    x = (F64(drawn.from.x) + across * share).round().to_int() else panic("it's finite")
    y = (F64(drawn.from.y) + down * share).round().to_int() else panic("it's finite")
    courses = max(plan.crest() - plan.ground[y * grid.columns + x], 0).ceil_div(10)
    total += bags_a_step * F64(courses * (courses + 1) / 2)
  }

  total
}

test "on any ground, a stretch has the bags to build the line as it's drawn" (
  drawn: Span,
  seed: u32,
) {
  var rng = random.new(seed), plan = Plan { ..valley(), buildings: [] }
  for edit height in plan.ground { height = [-100, 20, 100, 400, 400, 400][rng.below(6)] }
  plan.lines = [Line { corners: [drawn.from, drawn.to] }]

  // The walk may be out by a step at each side of a square, and the page by a centimeter.
  expect F64(Estimate(plan).bags) >= 0.98 * bags_along(drawn, plan)
}

test "a stretch that's too tall to trust is still counted in full" {
  plan = Plan { ..valley(), forecast: each(240, 241), lines: [across(10, 12, 30)] }
  stretch = Estimate(plan).stretches[0]
  expect (stretch.is_too_tall(), stretch.bags)
    == if plan.forecast == 240 { (false, 2400) } else { (true, 2720) }
}

test "the work is rounded up, and includes the plugs" {
  supplies = Supplies { crew: 4, bags_per_hour: 12, hours_left: 3 }
  expect effort(120, 1, supplies)
    == Effort { crew_tenths: 120, elapsed_tenths: 30, is_in_time: true }
  expect effort(121, 1, supplies)
    == Effort { crew_tenths: 121, elapsed_tenths: 31, is_in_time: false }
}

test "spares add to a stretch's bags, rounded up, and not to its stack" {
  (percent, bags) = each((0, 2640), (1, 2667), (7, 2825), (10, 2904), (50, 3960))
  expect rows(with_spare(valley_town_with_lines(1), percent)) == [("A1", 1200, 11, bags)]
}

// A share of 1% of all 1,400 bags would be only 14.
test "each stretch has its own whole spares, and one that takes no bags has none" {
  bent = Line { corners: [point(9, 30), point(13, 30), point(16, 34)] }
  plan = with_spare(Plan { ..valley(), lines: [bent, across(30, 35, 20)] }, 1)
  expect rows(plan) == [("A1", 1000, 6, 566), ("A2", 1200, 6, 849), ("B1", 1200, 0, 0)]
  expect Estimate(plan).bags == 1415
}

test "on any ground, a stretch has as many spares as counting them out would give" (
  drawn: Span,
  seed: u32,
  percent: SparePercent,
) {
  plan = Plan { ..threatened_town(seed), lines: [Line { corners: [drawn.from, drawn.to] }] }
  bare = Estimate(with_spare(plan, 0)).stretches[0]
  var spares = 0
  while spares * 100 < bare.bags * percent { spares += 1 }
  expect Estimate(with_spare(plan, percent)).stretches
    == [Stretch { ..bare, bags: bare.bags + spares }]
}

test "the pile has to cover the spares at each forecast" {
  expect reach_of_pile(valley_town_with_lines(3), 350) == 190
  expect reach_of_pile(with_spare(valley_town_with_lines(3), 10), 350) == 180
}
