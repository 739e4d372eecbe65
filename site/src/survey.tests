import ./grid { square_count }
import ./towns

test "a whole map reads back exactly" {
  expect read(write(towns.saltby().ground)) == towns.saltby().ground
}

test "a small table is stretched from corner to corner" {
  ground = read("4.7, 5.41\n\n0, 0.71\n")
  expect [ground[0], ground[71], ground[47 * columns], ground[square_count - 1]]
    == [470, 541, 0, 71]
  expect ground[40 * columns + 30] == 70 + 30
}

test "a creek on a slant has a level bed, and banks that slope" {
  // These entries go to columns 0, 36 and 71, and rows 0, 24 and 47.
  ground = read("1 4.6 1\n4.6 1 4.6\n4.6 4.6 4.6")
  expect ground[12 * columns + 12..12 * columns + 25]
    == [160, 150, 140, 130, 120, 110, 100, 110, 120, 130, 140, 150, 160]
  expect ground[..37] == List.filled_by(37, x => 100 + 10 * x)
}

test "heights are rounded down to a centimeter, but land stays above 0 m" {
  expect read("1.896 1.894\n0.004 -0.004") == read("1.89 1.89\n0.01 -0.01")
  expect read("-100.004 1000.004\n0 0") == read("-100 1000\n0 0")
}

test "every height in whole centimeters is read exactly" {
  for height in grid.lowest..=grid.highest {
    expect read_height("{Meters.units(height)}") == height
  }
}

test "a spreadsheet's separators and decimal commas are understood" {
  expect read(each("1.5 -2\n3  4", "1,5\t-2\r\n3\t4", "1,5;-2\n3;4")) == read("1.5,-2\n3,4")
}

test "what can't be read is refused, with its row" {
  expect read(each("", "1 2", "1\n2")) fails Problem.too_small
  expect read("1 2\n".repeat(49)) fails Problem.too_large
  expect read("1 2\n3 4 5") fails Problem.ragged(2, 3, 2)
  expect read("1,2\n,4") fails Problem.not_a_height(2, "")
  expect read("1,5 2,5\n3,5 4,5") fails Problem.not_a_height(1, "5 2")
  for cell in ["high", "NaN", "1e99", "-9999"] {
    expect read("1 2\n3 {cell}") fails Problem.not_a_height(2, cell)
  }
}

table Separator | mark: Str {
  tab           | "\t"
  comma         | ","
  semicolon     | ";"
  space         | " "
}

// What stands between tabs is a cell, even if it's empty. The other blank lines have no cells.
table Blank  | text: Str | has_cells: Bool {
  empty      | ""        | false
  spaces     | "  "      | false
  one_tab    | "\t"      | true
  many_tabs  | "\t\t\t"  | true
  padded_tab | " \t "    | true
}

type Gap = Int where 0 <= it <= 4

test "blank lines never move a row: the table reads as it would without them, or is refused" (
  separator: Separator,
  blanks: List<(Gap, Blank)>,
  is_from_windows: Bool,
) {
  heights = List.filled_by(4, row => "{row}{separator.mark}{-row}")
  var lines = List<Text>()
  for gap in 0..=4 {
    for (at, blank) in blanks {
      if at == gap { lines.push(blank.text) }
    }

    if gap < 4 { lines.push(heights[gap]) }
  }

  text = lines.join(if is_from_windows { "\r\n" } else { "\n" })
  holes = blanks.filter(((at, blank)) => 0 < at < 4 and blank.has_cells).map(((at, _)) => at)
  if holes.min() is some(rows_before) {
    expect read(text) fails Problem.not_a_height(rows_before + 1, "")
  } else {
    expect read(text) == read(heights.join("\n"))
  }
}
