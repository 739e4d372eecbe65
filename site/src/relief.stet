// Stretches a table of heights over the map, so that the water does just what the table says. Each
// entry gets a square of its own, and the ground slopes from one to the next.
import ./defenses { is_terrain_of }
import ./flood { Flood }
import ./grid { Height, Heights, Square, column_of, columns, row_of, rows, square_count }
import ./patch { Patch, low_corners_flood_together }
import ./plan { Plan }
import ./protection
import ./sandbags { SquareWidth }

part proofs/relief

pub data Table { heights: List<List<Height>> }
  where 2 <= heights.size <= rows
    and 2 <= heights[0].size <= columns
    and heights.all(row => row.size == heights[0].size)

fn Table.width(self) -> Int { @heights[0].size }
fn Table.depth(self) -> Int { @heights.size }

pub fn Table.ground(self) -> Heights {
  claim @is_stretched(result)

  // Each patch lowers its squares, and between them they cover the map.
  var ground: Heights = List<Height>.filled(square_count, grid.highest)
  for row in 0..@depth() - 1 {
    invariant every square in 0..square_count { @is_supported(square, ground[square]) }

    for column in 0..@width() - 1 {
      invariant every square in 0..square_count { @is_supported(square, ground[square]) }

      proof patch_is_supported(self, row, column)
      @patch(row, column).lay(edit ground)
    }
  }

  ground
}

// The patch that has this entry at its north-west corner.
fn Table.patch(self, row: Int, column: Int) -> Patch {
  Patch {
    west: @x(column),
    north: @y(row),
    width: @x(column + 1) - @x(column),
    depth: @y(row + 1) - @y(row),
    north_west: @heights[row][column],
    north_east: @heights[row][column + 1],
    south_west: @heights[row + 1][column],
    south_east: @heights[row + 1][column + 1],
  }
}

// Where on the map the table's columns and rows go.
fn Table.x(self, column: Int) -> Int { nearest(column, @width(), columns) }
fn Table.y(self, row: Int) -> Int { nearest(row, @depth(), rows) }

// The nearest square, when `count` entries are spaced evenly from the first square to the last.
fn nearest(index: Int, count: Int, squares: Int) -> Int {
  (2 * index * (squares - 1) + count - 1).floor_div(2 * (count - 1))
}

// How far apart a table's entries are on the map, to the nearest centimeter.
pub data Spacing { west_to_east: Int, north_to_south: Int }

pub fn Table.spacing(self, square_width: SquareWidth) -> Spacing {
  claim is_rounded(result.west_to_east, 71 * square_width, @heights[0].size - 1)
  claim is_rounded(result.north_to_south, 47 * square_width, @heights.size - 1)

  Spacing {
    west_to_east: rounded((columns - 1) * square_width, @width() - 1),
    north_to_south: rounded((rows - 1) * square_width, @depth() - 1),
  }
}

fn rounded(length: Int, gaps: Int) -> Int { (2 * length + gaps) / (2 * gaps) }

spec fn is_rounded(spacing: Int, length: Int, gaps: Int) -> Bool {
  2 * (spacing * gaps - length).abs() <= gaps
}

// Whether one spacing is more than 5% over the other, before they're rounded. Each is multiplied by
// the gaps both ways, which leaves whole numbers.
pub fn Table.is_uneven(self) -> Bool {
  (across, down) = ((columns - 1) * (@depth() - 1), (rows - 1) * (@width() - 1))
  100 * max(across, down) > 105 * min(across, down)
}

// The rest of this file says what the stretching has to keep, in the table's own terms.
pub data Entry { row: Int, column: Int }

spec fn Table.has(self, entry: Entry) -> Bool {
  0 <= entry.row < @depth() and 0 <= entry.column < @width()
}

spec fn Table.height(self, entry: Entry) -> Int {
  require @has(entry)

  @heights[entry.row][entry.column]
}

spec fn Table.place(self, entry: Entry) -> Int {
  require @has(entry)
  claim 0 <= result < square_count

  @y(entry.row) * columns + @x(entry.column)
}

spec fn Table.is_sea(self, entry: Entry) -> Bool {
  is_outermost =
    entry.row == 0 or entry.row == @depth() - 1 or entry.column == 0 or entry.column == @width() - 1
  @has(entry) and is_outermost and @height(entry) <= 0
}

spec fn are_close(a: Entry, b: Entry) -> Bool {
  (a.row - b.row).abs() <= 1 and (a.column - b.column).abs() <= 1
}

// A way in, read in the table itself. It starts in the sea, and goes between entries that are below
// the water level and touch at a side or a corner.
spec fn Table.is_way_in(self, level: Int, way: [Entry]) -> Bool {
  way.size > 0
    and @is_sea(way[0])
    and (every entry in way { @has(entry) and @height(entry) < level })
    and (every i in 1..way.size { are_close(way[i - 1], way[i]) })
}

pub proof fn each_entry_keeps_its_height(table: Table, entry: Entry) {
  require table.has(entry)
  claim table.ground()[table.place(entry)] == table.height(entry)

  place_has_height(table, table.ground(), entry)
}

spec fn has_nothing_built(plan: Plan) -> Bool {
  plan.lines.is_empty() and plan.walls.is_empty() and plan.drains.is_empty()
}

// Wherever the sea gets to in the table, it gets to on the map.
pub proof fn no_gap_is_closed(table: Table, plan: Plan, flood: Flood, way: List<Entry>) {
  require plan.ground == table.ground() and has_nothing_built(plan)
  require is_terrain_of(flood.terrain, plan) and flood.level == plan.forecast
  require table.is_way_in(plan.forecast, way)
  claim flood.is_wet(table.place(way[way.size - 1]))

  flood_follows_way(table, plan, flood, way)
}

// If the sea can get to an entry's place on the map, it can get to that entry in the table.
pub proof fn no_gap_is_opened(table: Table, plan: Plan, route: List<Square>, entry: Entry) {
  require plan.ground == table.ground() and has_nothing_built(plan)
  require protection.is_way_in(plan, plan.forecast, route)
  require table.has(entry) and route[route.size - 1] == table.place(entry)
  claim any way: List<Entry> {
    table.is_way_in(plan.forecast, way) and way[way.size - 1] == entry
  }

  way_follows_route(table, plan, route)
  alone_at_its_place(table, entry)
}
