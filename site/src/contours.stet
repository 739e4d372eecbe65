// Traces smooth outlines through a grid of numbers, by marching squares.
import ./grid { columns, rows }
import ./geometry { Spot, unit }

// The grid gets two rings of padding. The inner one repeats the edge, so that shapes run off the
// map, and the outer one is outside every shape, so that every outline closes.
const width = columns + 4
const height = rows + 4
const far_below = -1_000_000

pub type Field { values: List<Int> }

pub fn Field.new(value_of: fn(grid.Square) -> Int) -> Field {
  Field {
    values: List.filled_by(width * height, index => {
      (x, y) = (index % width, index / width)
      if x == 0 or y == 0 or x == width - 1 or y == height - 1 { return far_below }
      value_of((y - 2).clamp(0, rows - 1) * columns + (x - 2).clamp(0, columns - 1))
    }),
  }
}

// An SVG path round the parts of the field that are above `level`.
pub fn Field.path_above(self, level: Int) -> Text { @loops_above(level).map(rounded_path).join("") }

fn Field.loops_above(self, level: Int) -> List<List<Spot>> {
  var links = @links(level)
  var loops = List<List<Spot>>()
  for start in links.keys() {
    var side = start, spots = List<Spot>()
    while links.swap_remove(side) is some(next) {
      spots.push(@crossing(side, level))
      side = next
    }

    if not spots.is_empty() { loops.push(spots) }
  }

  loops
}

// Each value has two sides, which are numbered twice its index for the one to its east, and one
// more for the one to its south. This gives the next side along the outline from each that it
// crosses.
fn Field.links(self, level: Int) -> Map<Int, Int> {
  var links = Map<Int, Int>()
  for first in 0..width * (height - 1) - 1 {
    is_in = @values[first] > level
    if is_in == (@values[first + 1] > level)
        and is_in == (@values[first + width] > level)
        and is_in == (@values[first + width + 1] > level) {
      continue
    }

    // Going clockwise and cutting off the corners that are outside joins up diagonal neighbors,
    // just as the flood does.
    inside =
      [first, first + 1, first + width + 1, first + width].map(index => @values[index] > level)
    sides = [2 * first, 2 * (first + 1) + 1, 2 * (first + width), 2 * first + 1]
    for corner in 0..4 {
      if not inside[corner] or inside[(corner + 1) % 4] { continue }
      var back_in = (corner + 1) % 4
      while not inside[(back_in + 1) % 4] { back_in = (back_in + 1) % 4 }
      links[sides[corner]] = sides[back_in]
    }
  }

  links
}

fn Field.crossing(self, side: Int, level: Int) -> Spot {
  (index, is_south) = (side / 2, side % 2 == 1)
  (near, far) = (@values[index], @values[index + if is_south { width } else { 1 }])
  along = unit * F64(level - near) / F64(far - near)
  start = geometry.center(index % width - 2, index / width - 2)
  if is_south { Spot { ..start, y: start.y + along } } else { Spot { ..start, x: start.x + along } }
}

fn rounded_path(spots: [Spot]) -> Text {
  var path = "M{spots[spots.size - 1].toward(spots[0], 0.5)}"
  for i, spot in spots {
    path.add("Q{spot} {spot.toward(spots[(i + 1) % spots.size], 0.5)}")
  }

  path + "Z"
}
