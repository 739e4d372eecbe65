// A quick way to tell whether some stretches meet their needs, for a search that tries thousands.
// No verdict depends on this file.
import ./additions { Need }
import ./defenses
import ./flood { Terrain }
import ./grid { Heights, Span, Square, square_count }
import ./groups { Exits }
import ./plan { Plan }

pub type Trial {
  needs: List<Need>,
  terrain: Terrain,
  bagged: Heights,  // How high each square is if it has bags.
  exits: Exits,
  is_sea: List<Bool>,
  layers: List<Int>,  // How many of the stretches being tried are on each square.
}

pub fn Trial.new(plan: Plan, needs: [Need]) -> Trial {
  terrain = defenses.terrain(plan)
  Trial {
    needs,
    bagged: defenses.terrain(additions.with_bags_everywhere(plan)).heights,
    exits: List.filled_by(square_count, square => terrain.exits(square)),
    is_sea: List.filled_by(square_count, square => defenses.is_sea(plan.ground, square)),
    layers: List.filled(square_count, 0),
    terrain,
  }
}

pub fn Trial.lay(edit self, spans: [Span]) { @add_layers(spans, 1) }
pub fn Trial.lift(edit self, spans: [Span]) { @add_layers(spans, -1) }

fn Trial.add_layers(edit self, spans: [Span], count: Int) {
  for span in spans {
    for square in span.squares() { @layers[square] += count }
  }
}

// If a need isn't met, the squares where bags would stop one of the ways in.
pub fn Trial.leak(self) -> Set<Square>? {
  for need in @needs {
    if @route_to_sea(need) is some(route) {
      return Set.of(route.filter(square => @bagged[square] >= need.level))
    }
  }

  none
}

// This works outward from the need, since what's kept dry is usually less than what floods.
fn Trial.route_to_sea(self, need: Need) -> List<Square>? {
  var came_from = List<Square?>.filled(square_count, none)
  var found = need.squares.filter(square => @is_low(square, need.level))
  for square in found { came_from[square] = square }

  var at = 0
  while at < found.size {
    square = found[at]
    if @is_sea[square] { return way_back(square, came_from) }
    for next in @exits[square] {
      if came_from[next] is none and @is_low(next, need.level) {
        came_from[next] = square
        found.push(next)
      }
    }

    at += 1
  }

  none
}

fn Trial.is_low(self, square: Square, level: Int) -> Bool {
  level > if @layers[square] > 0 { @bagged[square] } else { @terrain.heights[square] }
}

fn way_back(end: Square, came_from: [Square?]) -> List<Square> {
  var route: List<Square> = [end], here = end
  while came_from[here] is some(earlier) and earlier != here {
    route.push(earlier)
    here = earlier
  }

  route
}
