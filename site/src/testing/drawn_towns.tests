// Towns that are drawn at random, from a seed.
import random

import ../grid { Area, Height, Span, columns, nearest_point, rows, square_count }
import ../plan { Building, Drain, Line, Plan, Supplies, Wall }
import ../towns

// The ground is in blocks, many of them close to the forecast of 1.9 m or to its margin. The drains
// share a few ends, so that they form chains, forks and rings.
pub fn drawn_town(seed: u32) -> Plan {
  var rng = random.new(seed)
  choices: List<Height> = [100, 100, 100, 100, 189, 190, 200, 200, 209, 210, 300, 300, 300, 300]
  blocks = List<Height>.filled_by(square_count, _ => choices[rng.below(choices.size)])
  ground = List<Height>.filled_by(square_count, square => {
    (x, y) = (square % columns / 6, square / columns / 6)
    if y == 7 { return -100 }
    if grid.is_on_edge(square) and rng.below(40) > 0 { return 300 }
    if y == 6 { max(blocks[x], 190) } else { blocks[y * columns + x] }
  })

  var plan = Plan { name: "Drawn", ground }
  ends = List.filled_by(9, _ => nearest_point(rng.below(columns), rng.below(rows)))
  for number in 0..rng.below(9) {
    (grate, outfall) = (ends[rng.below(ends.size)], ends[rng.below(ends.size)])
    plan.drains.push(Drain { name: "{number}", grate, outfall, is_plugged: rng.below(5) == 0 })
  }

  for number in 0..6 {
    from = nearest_point(rng.below(columns), rng.below(36))
    area = Area { from, to: nearest_point(from.x + rng.below(9), from.y + rng.below(5)) }
    plan.buildings.push(Building { name: "{number}", area, matters: rng.below(5) > 0 })
  }

  plan.walls = [Wall { span: Span { from: ends[0], to: ends[1] }, top: 200 }]
  plan.lines = [Line { corners: [ends[1], ends[2]] }]
  plan
}

// A drawn town with a sea that tops more of its shore, and with supplies that may well run out.
pub fn threatened_town(seed: u32) -> Plan {
  var plan = drawn_town(seed), rng = random.new(seed)
  plan.forecast = [195, 205, 215, 240, 255][rng.below(5)]
  plan.supplies = Supplies { bags: rng.below(1 << rng.below(17)), crew: 1 + rng.below(200) }
  for edit building in plan.buildings { building.rank = rng.below(4) }
  if rng.below(3) > 0 {
    plan.lines[0].corners[1] =
      nearest_point(plan.lines[0].corners[0].x + 5, plan.lines[0].corners[0].y + 1)
  }

  if rng.below(2) == 0 { plan.supplies.spare_percent = rng.below(51) }
  plan
}

// Saltby with other key buildings, water and supplies. Its ground is smooth, so many ways of
// closing it differ by only a few bags.
pub fn drawn_saltby(seed: u32) -> Plan {
  var plan = towns.saltby(), rng = random.new(seed)
  plan.forecast = 180 + 5 * rng.below(14)
  plan.supplies.bags = rng.below(20_000)
  plan.supplies.crew = [24, 100, 1000][rng.below(3)]
  for edit building in plan.buildings {
    building.matters = rng.below(2) == 0
    building.rank = rng.below(10)
  }

  plan
}
