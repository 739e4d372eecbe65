// Reads and writes ground heights as a table of meters, with north at the top.
import ./grid { Height, Heights, column_of, columns, row_of, rows, square_count }
import ./units { Meters }

pub type Problem =
  | too_small
  | too_large
  | ragged(row: Int, found: Int, expected: Int)
  | not_a_height(row: Int, cell: Text)

pub fn Problem.advice(self) -> Text {
  match self {
    :too_small => "Enter at least two rows of two heights."
    :too_large => "The map has room for {rows} rows of {columns} heights."
    :ragged(row, found, expected) =>
      "Row {row} has {found.with_noun("height")}, but the first has {expected}."
    :not_a_height(row, cell) => "Row {row} has “{cell}”, which isn't a height from {grid.lowest / 100} to {grid.highest / 100} m."
  }
}

// A table that's smaller than the map is stretched over it. A larger one is refused, since
// shrinking it could close a narrow channel.
pub fn read(text: Str) -> Heights {
  table = read_table(text)
  if table.size < 2 or table[0].size < 2 { fail Problem.too_small }
  if table.size > rows or table[0].size > columns { fail Problem.too_large }
  List<Height>.filled_by(square_count, square => blend(table, column_of(square), row_of(square)))
}

fn read_table(text: Str) -> List<List<Height>> {
  var table = List<List<Height>>()
  separator = "\t;,".bytes.first_where(mark => text.has(mark))
  for line in text.lines() {
    if line.is_blank() { continue }
    row = table.size + 1
    cells = if separator is some(mark) { line.split(mark).list() } else { line.words().list() }
    heights = cells.map(
      cell => read_height(cell.trim())
        else fail Problem.not_a_height(row, cell.trim().first_bytes(20))
    )
    if table.first() is some(first) and first.size != heights.size {
      fail Problem.ragged(row, heights.size, first.size)
    }

    table.push(heights)
  }

  table
}

// Where tabs or semicolons part the cells, a comma is a decimal mark.
fn read_height(cell: Str) -> Height? {
  meters = try cell.replace(",", ".").to_float()
  Height.of(try (meters * 100.0).round().to_int())
}

// The height at a square, mixed from the four entries round it.
fn blend(table: [List<Height>], x: Int, y: Int) -> Height {
  (across, down) = (columns - 1, rows - 1)
  (west, east_share) = position(x * (table[0].size - 1), across)
  (north, south_share) = position(y * (table.size - 1), down)
  upper = table[north][west] * (across - east_share) + table[north][west + 1] * east_share
  lower = table[north + 1][west] * (across - east_share) + table[north + 1][west + 1] * east_share
  (upper * (down - south_share) + lower * south_share).floor_div(across * down)
}

// The entry before `scaled / parts`, and how many parts past it that is. The last entry is reached
// from the one before, so that there's always a next one.
fn position(scaled: Int, parts: Int) -> (Int, Int) {
  before = max(scaled - 1, 0) / parts
  (before, scaled - before * parts)
}

pub fn write(ground: Heights) -> Text {
  ground.chunks(columns)
    .map(row => row.map(height => "{Meters.units(height)}").join(",") + "\n")
    .join("")
}
