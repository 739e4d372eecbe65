import ./testing/fixtures { point, span }

fn level(height: Height) -> Heights { List<Height>.filled(square_count, height) }

test "a stroke sets every square on its way, and no others" {
  var ground: Heights = level(100)
  Brush { radius: 0, height: 175 }.stroke(edit ground, span(5, 5, 9, 5))
  expect ground[point(4, 5).square()..point(11, 5).square()] == [100, 100, 175, 175, 175, 175, 100]
  expect ground.count(height => height != 100) == 4
}

test "raising and lowering are strongest in the middle" {
  var ground: Heights = level(100)
  Brush { effect: :raise }.touch(edit ground, point(5, 5))
  expect ground[point(2, 5).square()..point(9, 5).square()] == [100, 103, 106, 106, 106, 103, 100]
  Brush { effect: :lower }.touch(edit ground, point(5, 5))
  expect ground == level(100)
}

test "smoothing wears down a spike, and leaves level ground alone" {
  var ground: Heights = level(-100)
  ground[point(5, 5).square()] = 80
  Brush { effect: :smooth }.touch(edit ground, point(5, 5))
  expect ground[point(3, 5).square()..point(8, 5).square()] == [-100, -80, -80, -80, -100]
}

test "the brush reaches the map's corners, and stops at the highest height" {
  var ground: Heights = level(99_997)
  Brush { effect: :raise, radius: 1 }.touch(edit ground, point(1, 1))
  expect ground[0] == 99_999 and ground[point(1, 1).square()] == 99_997
}
