// Drawn towns, and a slow, plain model of the water in them. The model follows README.md. All that
// it takes from the code is the height of each square with its walls and bags.
import random

import ./defenses
import ./grid { Area, Height, Heights, Span, Square, columns, nearest_point, rows, square_count }
import ./plan { Building, Drain, Line, Plan, Supplies, Wall }

// The ground is in blocks, many of them close to the forecast of 1.9 m or to its margin. The drains
// share a few ends, so that they form chains, forks and rings.
pub fn drawn_town(seed: u32) -> Plan {
  var rng = random.new(seed)
  choices: List<Height> = [100, 100, 100, 100, 189, 190, 200, 200, 209, 210, 300, 300, 300, 300]
  blocks = List<Height>.filled_by(square_count, _ => choices[rng.below(choices.size)])
  ground = List<Height>.filled_by(square_count, square => {
    (x, y) = (square % columns / 6, square / columns / 6)
    if y == 7 { return -100 }
    if grid.is_on_edge(square) and rng.below(40) > 0 { return 300 }
    if y == 6 { max(blocks[x], 190) } else { blocks[y * columns + x] }
  })

  var plan = Plan { name: "Drawn", ground }
  ends = List.filled_by(9, _ => nearest_point(rng.below(columns), rng.below(rows)))
  for number in 0..rng.below(9) {
    (grate, outfall) = (ends[rng.below(ends.size)], ends[rng.below(ends.size)])
    plan.drains.push(Drain { name: "{number}", grate, outfall, is_plugged: rng.below(5) == 0 })
  }

  for number in 0..6 {
    from = nearest_point(rng.below(columns), rng.below(36))
    area = Area { from, to: nearest_point(from.x + rng.below(9), from.y + rng.below(5)) }
    plan.buildings.push(Building { name: "{number}", area, matters: rng.below(5) > 0 })
  }

  plan.walls = [Wall { span: Span { from: ends[0], to: ends[1] }, top: 200 }]
  plan.lines = [Line { corners: [ends[1], ends[2]] }]
  plan
}

// A drawn town with a sea that tops more of its shore, and with supplies that may well run out.
pub fn threatened_town(seed: u32) -> Plan {
  var plan = drawn_town(seed), rng = random.new(seed)
  plan.forecast = [195, 205, 215, 240, 255][rng.below(5)]
  plan.supplies = Supplies { bags: rng.below(1 << rng.below(17)), crew: 1 + rng.below(200) }
  for edit building in plan.buildings { building.rank = rng.below(4) }
  if rng.below(3) > 0 {
    plan.lines[0].corners[1] =
      nearest_point(plan.lines[0].corners[0].x + 5, plan.lines[0].corners[0].y + 1)
  }

  if rng.below(2) == 0 { plan.supplies.spare_percent = rng.below(51) }
  plan
}

// Water is either on a square, or inside one of the plan's drains.
pub type Place = on(Square) | inside(Size)
pub data Model { heights: Heights, drains: List<Drain>, sea: List<Place> }

pub fn Model.new(plan: Plan) -> Model {
  sea = outermost().filter(square => plan.ground[square] <= 0).map(square => Place.on(square))
  Model { heights: defenses.terrain(plan).heights, drains: plan.drains, sea }
}

pub fn outermost() -> List<Square> {
  List<Square>
    .filled_by(square_count, square => square)
    .filter(square => square % columns is (0 | 71) or square / columns is (0 | 47))
}

// Everywhere that water at this level gets to, from these places.
pub fn Model.reached(self, level: Int, sources: [Place]) -> Set<Place> {
  var found = Set<Place>(), waiting = sources.list()
  while waiting.pop() is some(place) {
    is_open = match place {
      :on(square) => @heights[square] < level
      :inside(drain) => not @drains[drain].is_plugged
    }

    if is_open and found.add(place) { waiting.append(@next_to(place)) }
  }

  found
}

pub fn Model.next_to(self, place: Place) -> List<Place> {
  match place {
    :on(square) => {
      var found = @drains_at(square)
      for y in max(square / columns - 1, 0)..min(square / columns + 2, rows) {
        for x in max(square % columns - 1, 0)..min(square % columns + 2, columns) {
          found.push(:on(y * columns + x))
        }
      }

      found
    }
    :inside(drain) => [@drains[drain].grate.square(), @drains[drain].outfall.square()].flat_map(
      end => @drains_at(end) + [Place.on(end)]
    )
  }
}

fn Model.drains_at(self, square: Square) -> List<Place> {
  var found = List<Place>()
  for index, drain in @drains {
    if square == drain.grate.square() or square == drain.outfall.square() {
      found.push(:inside(index))
    }
  }

  found
}

pub fn is_wet(area: Area, reached: Set<Place>) -> Bool {
  area.squares().any(square => reached.has(:on(square)))
}
