// How much worse than the forecast the sea could be, with the bags stacked as they're planned.
import ./flood { Terrain }
import ./grid { Area, Square, square_count }

// For each square, the highest water level that leaves it dry. That's the top of the lowest pass
// between it and the sea. It's none on a map that has no sea.
pub type SafeLevels { levels: List<Int?> }

pub fn SafeLevels.new(terrain: Terrain) -> SafeLevels {
  var levels = List<Int?>.filled(square_count, none)
  var rising = Heap<(Int, Square)>()
  for square in terrain.sea {
    levels[square] = terrain.heights[square]
    rising.push((terrain.heights[square], square), is_lower)
  }

  while rising.pop(is_lower) is some((level, square)) {
    for next in terrain.exits(square) {
      if levels[next] is not none { continue }
      pass = max(level, terrain.heights[next])
      levels[next] = pass
      rising.push((pass, next), is_lower)
    }
  }

  SafeLevels { levels }
}

fn is_lower(a: (Int, Square), b: (Int, Square)) -> Bool { a.0 < b.0 }

pub fn SafeLevels.of_area(self, area: Area) -> Int? {
  area.squares().filter_map(square => @levels[square]).min()
}
