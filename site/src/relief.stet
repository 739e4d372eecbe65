// Stretches a table of heights over the map, so that the water does just what the table says. Each
// entry gets a square of its own, and the ground slopes from one to the next.
import ./grid { Height, Heights, columns, rows, square_count }

pub data Table { heights: List<List<Height>> }
  where 2 <= heights.size <= rows
    and 2 <= heights[0].size <= columns
    and heights.all(row => row.size == heights[0].size)

fn Table.width(self) -> Int { @heights[0].size }
fn Table.depth(self) -> Int { @heights.size }

// Where on the map the table's columns and rows go.
fn Table.x(self, column: Int) -> Int { nearest(column, @width(), columns) }
fn Table.y(self, row: Int) -> Int { nearest(row, @depth(), rows) }

// The nearest square, when `count` entries are spaced evenly from the first square to the last.
fn nearest(index: Int, count: Int, squares: Int) -> Int {
  (2 * index * (squares - 1) + count - 1).floor_div(2 * (count - 1))
}

pub fn Table.ground(self) -> Heights {
  var ground: Heights = List<Height>.filled(square_count, grid.highest)
  for row in 0..@depth() - 1 {
    for column in 0..@width() - 1 {
      @patch(row, column).lay(edit ground, @x(column), @y(row))
    }
  }

  ground
}

// The ground between four entries, which are at its corners. Its width and depth are the steps from
// one corner to the next, so it shares each side with the patch beside it.
data Patch {
  width: Int,
  depth: Int,
  north_west: Height,
  north_east: Height,
  south_west: Height,
  south_east: Height,
} where 0 < width < columns and 0 < depth < rows

fn Table.patch(self, row: Int, column: Int) -> Patch {
  Patch {
    width: @x(column + 1) - @x(column),
    depth: @y(row + 1) - @y(row),
    north_west: @heights[row][column],
    north_east: @heights[row][column + 1],
    south_west: @heights[row + 1][column],
    south_east: @heights[row + 1][column + 1],
  }
}

// In a narrow patch a creek's bed runs along a side, so a shared square takes the lower height.
fn Patch.lay(self, edit ground: Heights, west: Int, north: Int) {
  for y in north..north + @depth + 1 {
    for x in west..west + @width + 1 {
      square = y * columns + x
      ground[square] = min(ground[square], @height_at(x - west, y - north))
    }
  }
}

// `east` and `south` are steps from the north-west corner.
fn Patch.height_at(self, east: Int, south: Int) -> Height {
  if @has_creek() { return @creek_height(east, south) }
  if @mirrored().has_creek() { return @mirrored().creek_height(@width - east, south) }
  upper = @north_west * (@width - east) + @north_east * east
  lower = @south_west * (@width - east) + @south_east * east
  (upper * (@depth - south) + lower * south).floor_div(@width * @depth)
}

fn Patch.mirrored(self) -> Patch {
  Patch {
    ..self,
    north_west: @north_east,
    north_east: @north_west,
    south_west: @south_east,
    south_east: @south_west,
  }
}

// Water passes from the north-west corner to the south-east one before it can go round by either of
// the others. Mixing all four heights would dam it.
fn Patch.has_creek(self) -> Bool { max(@north_west, @south_east) < min(@north_east, @south_west) }

// The patch is folded along the creek, and a flat bank rises to each of the other corners. The bed
// is the squares nearest to the fold, which are kept no higher than the creek's higher end.
fn Patch.creek_height(self, east: Int, south: Int) -> Height {
  (across, down, whole) = (east * @depth, south * @width, @width * @depth)
  bank = if @is_creek_bed(east, south) {
    max(@north_west, @south_east)
  } else if across > down {
    @north_east
  } else {
    @south_west
  }

  ends = @north_west * (whole - max(across, down)) + @south_east * min(across, down)
  (ends + bank * (across - down).abs()).floor_div(whole)
}

fn Patch.is_creek_bed(self, east: Int, south: Int) -> Bool {
  2 * (east * @depth - south * @width).abs() <= max(@width, @depth)
}
