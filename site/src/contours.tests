import ./grid { Point }

fn peaks(points: [(grid.Column, grid.Row)]) -> Field {
  squares = points.map(((x, y)) => Point { x, y }.square())
  Field(square => if squares.has(square) { 100 } else { 0 })
}

test "an outline crosses between two squares where the level does" {
  loops = peaks([(5, 3)]).loops_above(75)
  expect loops.size == 1
  expect loops[0].map(spot => "{spot}").sorted() == ["105 70", "110 65", "110 75", "115 70"]
}

test "squares that share a corner are in one outline, and others aren't" {
  expect peaks([(5, 3), (6, 4)]).loops_above(50).size == 1
  expect peaks([(5, 3), (7, 4)]).loops_above(50).size == 2
}

test "a level field is either all in or all out" {
  expect Field(_ => 10).path_above(10) == ""
  outline = Field(_ => 10).loops_above(9)
  expect outline.size == 1
  expect outline[0].all(
    spot => not (0.0 <= spot.x <= geometry.map_width and 0.0 <= spot.y <= geometry.map_height)
  )
}
