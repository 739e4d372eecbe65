import ./grid { square_count }
import ./testing/fixtures { point, span }

test "a stack is rounded up to whole courses, and high ground needs none" {
  expect courses(100, 130) == 3 and courses(100, 131) == 4
  expect courses(130, 130) == 0 and courses(500, 130) == 0
}

// The US Army Corps of Engineers gives 600, 2,100, 4,500 and 7,800 bags for 100 feet of barrier.
test "30 m of level barrier matches the usual table" {
  flat: Heights = List<Height>.filled(square_count, 0)
  cut = pieces(span(1, 1, 15, 1), 200, flat)
  expect [30, 60, 90, 120].map(crest => bags(cut, flat, crest)) == [600, 2100, 4500, 7800]
}

test "a stretch follows the ground, and is rounded up once" {
  var ground: Heights = List<Height>.filled(square_count, 100)
  (ground[point(1, 1).square()], ground[point(2, 1).square()]) = (80, 200)

  // The three squares take 4, 0 and 2 courses, which are 13 bags across in all, each for 2 m.
  expect bags(pieces(span(1, 1, 3, 1), 200, ground), ground, 120) == 87
}

test "a slanted stretch is cut at each column, or at each row if it's steep" {
  var ground: Heights = List<Height>.filled(square_count, 100)
  ground[point(3, 3).square()] = 50
  for drawn in [span(1, 1, 5, 4), span(1, 1, 4, 5)] {
    cut = pieces(drawn, 200, ground)

    // The line is 10 m long, so it has 2.5 m in each slice, and half of that at each end.
    expect cut.map(piece => piece.length) == [225, 250, 250, 250, 225]
    expect cut.map(piece => ground[piece.square]) == [100, 100, 50, 100, 100]
  }
}

test "every span has a piece for each slice" (drawn: Span, square_width: SquareWidth) {
  flat: Heights = List<Height>.filled(square_count, 0)
  expect pieces(drawn, square_width, flat).size == drawn.slice_count()
}

test "a stretch is a square longer than the distance between its ends" {
  expect length(span(1, 1, 4, 5), 200) == 1200
  expect length(span(9, 9, 9, 9), 200) == 200
  expect length(span(70, 46, 1, 1), 2000) == 166_754  // The ends are 1,647.544 m apart.
}

test "a stack is trusted to its crest, up to 1.5 m" {
  expect trusted_top(100, 215) == 215
    and trusted_top(100, 300) == 250
    and trusted_top(300, 215) == 300
}
