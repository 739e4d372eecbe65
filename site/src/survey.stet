// Reads and writes ground heights as a table of meters, with north at the top.
import ./grid { Height, Heights, columns, rows }
import ./relief { Table }
import ./units { Meters }

pub type Problem =
  | too_small
  | too_large
  | ragged(row: Int, found: Int, expected: Int)
  | not_a_height(row: Int, cell: Text)

pub fn Problem.advice(self) -> Text {
  match self {
    :too_small => "Enter at least two rows of two heights."
    :too_large => "The map has room for {rows} rows of {columns} heights."
    :ragged(row, found, expected) =>
      "Row {row} has {found.with_noun("height")}, but the first has {expected}."
    :not_a_height(row, cell) => "Row {row} has “{cell}”, which isn't a height from {grid.lowest / 100} to {grid.highest / 100} m."
  }
}

pub fn read(text: Str) -> Heights { read_table(text).ground() }

// A table that's smaller than the map is stretched over it. A larger one is refused, since
// shrinking it could close a narrow channel.
pub fn read_table(text: Str) -> Table {
  table = read_rows(text)
  if table.size < 2 or table[0].size < 2 { fail Problem.too_small }
  if table.size > rows or table[0].size > columns { fail Problem.too_large }
  Table { heights: table }
}

fn read_rows(text: Str) -> List<List<Height>> {
  var table = List<List<Height>>()
  filled = text.lines().filter(line => not line.is_blank())
  separator = "\t;,".bytes.first_where(mark => filled.any(line => line.has(mark)))
  for line in text.lines() {
    row = table.size + 1
    if line.is_blank() {
      // Tabs part empty cells. To skip such a row would move the ground after it north.
      if line.has('\t') and 0 < table.size < filled.size { fail Problem.not_a_height(row, "") }
      continue
    }

    cells = if separator is some(mark) { line.split(mark).list() } else { line.words().list() }
    heights = cells.map(
      cell => read_height(cell.trim())
        else fail Problem.not_a_height(row, cell.trim().first_bytes(20))
    )
    if table.first() is some(first) and first.size != heights.size {
      fail Problem.ragged(row, heights.size, first.size)
    }

    table.push(heights)
  }

  table
}

// Where tabs or semicolons part the cells, a comma is a decimal mark.
fn read_height(cell: Str) -> Height? {
  meters = try cell.replace(",", ".").to_float()
  nearest = try Height.of(try (meters * 100.0).round().to_int())

  // Rounding mustn't turn land into sea, or lift ground that's under water up to the water level.
  if 0.0 < meters < 0.01 { return 1 }
  if F64(nearest) / 100.0 > meters { max(nearest - 1, grid.lowest) } else { nearest }
}

pub fn write(ground: Heights) -> Text {
  ground.chunks(columns)
    .map(row => row.map(height => "{Meters.units(height)}").join(",") + "\n")
    .join("")
}
