import ./grid { span, square_count }

test "a stack is rounded up to whole courses, and high ground needs none" {
  expect courses(100, 130) == 3 and courses(100, 131) == 4
  expect courses(130, 130) == 0 and courses(500, 130) == 0
}

// The US Army Corps of Engineers gives 600, 2,100, 4,500 and 7,800 bags for 100 feet of barrier.
test "30 m of level barrier matches the usual table" {
  flat: Heights = List<Height>.filled(square_count, 0)
  squares = span(1, 1, 15, 1).squares()
  expect [30, 60, 90, 120].map(crest => bags(squares, 3000, flat, crest)) == [600, 2100, 4500, 7800]
}

test "a stretch follows the ground, and is rounded up once" {
  var ground: Heights = List<Height>.filled(square_count, 100)
  (ground[0], ground[1]) = (80, 200)

  // The three squares take 4, 0 and 2 courses, which are 13 bags across in all, each for 2 m.
  expect bags([0, 1, 2], 600, ground, 120) == 87
}

test "a stretch is a square longer than the distance between its ends" {
  expect length(span(1, 1, 4, 5), 200) == 1200
  expect length(span(9, 9, 9, 9), 200) == 200
  expect length(span(70, 46, 1, 1), 2000) == 166_754  // The ends are 1,647.544 m apart.
}

test "a stack is trusted to its crest, up to 1.5 m" {
  expect trusted_top(100, 215) == 215
    and trusted_top(100, 300) == 250
    and trusted_top(300, 215) == 300
}
