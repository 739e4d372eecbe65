import ./testing/fixtures { span }

fn places(squares: [Square]) -> List<(Int, Int)> { squares.map(it => (column_of(it), row_of(it))) }

test "a square's neighbors don't wrap round the map's edges" {
  expect places(neighbors(0)) == [(1, 0), (0, 1), (1, 1)]
  expect places(neighbors(columns - 1)) == [(70, 0), (71, 1), (70, 1)]
  expect neighbors(Point { x: 5, y: 5 }.square()).size == 8
}

test "a slanted span climbs in steps" {
  expect places(span(1, 1, 4, 2).squares()) == [(1, 1), (2, 1), (2, 2), (3, 2), (4, 2)]
  expect places(span(3, 3, 3, 3).squares()) == [(3, 3)]
}

test "a span that goes through the corners of squares takes those to the west" {
  expect places(span(1, 1, 3, 3).squares()) == [(1, 1), (1, 2), (2, 2), (2, 3), (3, 3)]
  expect places(span(3, 1, 1, 3).squares()) == [(3, 1), (2, 1), (2, 2), (1, 2), (1, 3)]
}

test "a span is turned round, and has the same middle either way" {
  expect span(1, 2, 4, 7).reversed() == span(4, 7, 1, 2)
  expect each(span(1, 2, 4, 7), span(4, 7, 1, 2)).middle() == Point { x: 2, y: 4 }
}

test "a span joins its ends with no gap at a corner" (drawn: Span) {
  covered = places(drawn.squares())
  expect covered.first() == (drawn.from.x, drawn.from.y)
  expect covered.last() == (drawn.to.x, drawn.to.y)
  for i in 1..covered.size {
    expect (covered[i].0 - covered[i - 1].0).abs() + (covered[i].1 - covered[i - 1].1).abs() == 1
  }
}

test "a span only covers squares that its line passes through" (drawn: Span) {
  (across, down) = (drawn.to.x - drawn.from.x, drawn.to.y - drawn.from.y)
  for place in places(drawn.squares()) {
    offset = (place.0 - drawn.from.x) * down - (place.1 - drawn.from.y) * across
    expect 2 * offset.abs() <= across.abs() + down.abs()
  }
}

test "a span covers the same squares whichever way it's drawn" (drawn: Span) {
  expect Span { from: drawn.to, to: drawn.from }.squares() == drawn.squares().reversed()
}
