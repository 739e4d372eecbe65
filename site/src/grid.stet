// The map is a grid of squares, numbered row by row from its north-west corner.
import json { Json }

part proofs/grid

pub const columns = 72
pub const rows = 48
pub const square_count = columns * rows

pub type Square = Int where 0 <= it < square_count

// Heights are in centimeters above normal sea level.
pub const lowest = -10_000
pub const highest = 100_000
pub type Height = Int where lowest <= it <= highest
pub type Heights = List<Height> where it.size == square_count

// Nothing can be built on the outermost squares. The land goes on beyond the map, so a line that's
// drawn to a low edge mustn't count as closed.
pub type Column = Int where 1 <= it <= columns - 2
pub type Row = Int where 1 <= it <= rows - 2

pub data Point { x: Column, y: Row }
pub Point is Json

pub fn Point.square(self) -> Square {
  claim result % columns == @x and result / columns == @y

  @y * columns + @x
}

// The point that's nearest to a column and a row, which may be off the map.
pub fn nearest_point(x: Int, y: Int) -> Point {
  Point { x: x.clamp(1, columns - 2), y: y.clamp(1, rows - 2) }
}

pub fn column_of(square: Square) -> Int { square % columns }
pub fn row_of(square: Square) -> Int { square / columns }

pub fn point_of(square: Square) -> Point { nearest_point(column_of(square), row_of(square)) }

pub fn is_on_edge(square: Square) -> Bool {
  column_of(square) == 0
    or column_of(square) == columns - 1
    or row_of(square) == 0
    or row_of(square) == rows - 1
}

// Squares touch even if they only share a corner, since water will find such a gap.
pub spec fn touches(a: Square, b: Square) -> Bool {
  a != b and (a % columns - b % columns).abs() <= 1 and (a / columns - b / columns).abs() <= 1
}

pub spec fn share_a_side(a: Square, b: Square) -> Bool {
  (a % columns - b % columns).abs() + (a / columns - b / columns).abs() == 1
}

// Squares in order. Unlike a list in code it has no longest size, so any two can be put end to end.
pub spec data Chain { squares: List<Square> }

pub spec fn Chain.leads(self, from: Square, to: Square) -> Bool {
  @squares.size > 0 and @squares[0] == from and @squares[@squares.size - 1] == to
}

pub fn are_neighbors(a: Square, b: Square) -> Bool { 0 < squared_distance(a, b) <= 2 }

pub fn squared_distance(a: Square, b: Square) -> Int {
  (column_of(a) - column_of(b)).pow(2) + (row_of(a) - row_of(b)).pow(2)
}

// Those that share a side come first, which keeps the water's routes straight.
pub fn neighbors(square: Square) -> List<Square> {
  claim every other in 0..square_count { result.has(other) == touches(square, other) }

  (has_west, has_east) = (column_of(square) > 0, column_of(square) < columns - 1)
  (has_north, has_south) = (row_of(square) > 0, row_of(square) < rows - 1)
  var found = List<Square>()
  if has_north { found.push(square - columns) }
  if has_west { found.push(square - 1) }
  if has_east { found.push(square + 1) }
  if has_south { found.push(square + columns) }
  if has_north and has_west { found.push(square - columns - 1) }
  if has_north and has_east { found.push(square - columns + 1) }
  if has_south and has_west { found.push(square + columns - 1) }
  if has_south and has_east { found.push(square + columns + 1) }
  found
}

// The square is in the rectangle that has these two points at opposite corners.
spec fn is_between(a: Point, b: Point, square: Square) -> Bool {
  min(a.x, b.x) <= square % columns <= max(a.x, b.x)
    and min(a.y, b.y) <= square / columns <= max(a.y, b.y)
}

// A straight run from one point to another.
pub data Span { from: Point, to: Point }
pub Span is Json

pub fn Span.reversed(self) -> Span { Span { from: @to, to: @from } }

// A middle that falls between two squares goes to the west, or to the north.
pub fn Span.middle(self) -> Point { nearest_point((@from.x + @to.x) / 2, (@from.y + @to.y) / 2) }

pub fn Span.square_count(self) -> Int { (@to.x - @from.x).abs() + (@to.y - @from.y).abs() + 1 }

// The squares that a span covers, in order. Each shares a side with the next, so that water can't
// slip between two of them.
pub fn Span.squares(self) -> List<Square> {
  claim result.size == @square_count()
  claim every square in 0..square_count { result.has(square) == @covers(square) }
  claim result[0] == @from.square() and result[result.size - 1] == @to.square()
  claim every i in 1..result.size { share_a_side(result[i - 1], result[i]) }

  proof steps_join_the_ends(self)
  List.filled_by(@square_count(), step => @point_at(step).square())
}

pub spec fn Span.covers(self, square: Square) -> Bool {
  any step in 0..@square_count() { @point_at(step).square() == square }
}

// A span is sliced into the columns that it runs along, or into the rows if there are more of them.
pub fn Span.slice_count(self) -> Int { max((@to.x - @from.x).abs(), (@to.y - @from.y).abs()) + 1 }

pub fn Span.slice_of(self, square: Square) -> Int {
  if (@to.x - @from.x).abs() >= (@to.y - @from.y).abs() {
    (column_of(square) - @from.x).abs()
  } else {
    (row_of(square) - @from.y).abs()
  }
}

fn Span.point_at(self, step: Int) -> Point {
  steps = max(@square_count() - 1, 1)

  // A tie goes to the west whichever way the span was drawn, so both ways cover the same squares.
  x = (2 * (@from.x * (steps - step) + @to.x * step) + steps - 1) / (2 * steps)
  rest = step - (x - @from.x).abs()
  nearest_point(x, if @to.y < @from.y { @from.y - rest } else { @from.y + rest })
}

// How far a square's middle is to one side of the line through two others, times their distance.
spec fn offset_from(from: Square, to: Square, square: Square) -> Int {
  (square % columns - from % columns) * (to / columns - from / columns)
    - (square / columns - from / columns) * (to % columns - from % columns)
}

// A span's line is drawn from the middle of one end square to the middle of the other.
spec fn Span.offset(self, square: Square) -> Int {
  offset_from(@from.square(), @to.square(), square)
}

// The drawn line only grazes a square's corner when twice the square's offset is this much.
spec fn Span.grazing_offset(self) -> Int { (@to.x - @from.x).abs() + (@to.y - @from.y).abs() }

spec fn Span.is_between_ends(self, square: Square) -> Bool { is_between(@from, @to, square) }

// A span covers each square that its line passes through, and none that the line doesn't touch.
pub proof fn a_span_keeps_to_its_line(span: Span, square: Square) {
  spec offset = 2 * span.offset(square).abs()
  claim if span.is_between_ends(square) and offset < span.grazing_offset() { span.covers(square) }
  claim if span.covers(square) {
    span.is_between_ends(square) and offset <= span.grazing_offset()
  }

  covers_what_is_nearest(span, square)
}

// The straight way from one square's middle to another's cuts the drawn line, or touches it.
pub spec fn Span.is_crossed(self, a: Square, b: Square) -> Bool {
  @offset(a) != @offset(b)
    and straddle(@offset(a), @offset(b))
    and straddle(offset_from(a, b, @from.square()), offset_from(a, b, @to.square()))
}

spec fn straddle(a: Int, b: Int) -> Bool { min(a, b) <= 0 <= max(a, b) }

// Water can't get across the drawn line without standing on one of the span's squares.
pub proof fn nothing_slips_across(span: Span, a: Square, b: Square) {
  require touches(a, b) and span.is_crossed(a, b)
  claim span.covers(a) or span.covers(b)

  covers_what_is_nearest(span, a)
  covers_what_is_nearest(span, b)
  crossing_is_between_ends(span, a, b)
}

pub proof fn a_span_is_the_same_both_ways(span: Span, square: Square) {
  spec backward = Span { from: span.to, to: span.from }
  claim span.covers(square) == backward.covers(square)

  covers_what_is_nearest(span, square)
  covers_what_is_nearest(backward, square)
}

// A rectangle of squares, given by two opposite corners.
pub data Area { from: Point, to: Point }
pub Area is Json

pub fn Area.west(self) -> Column { min(@from.x, @to.x) }
pub fn Area.east(self) -> Column { max(@from.x, @to.x) }
pub fn Area.north(self) -> Row { min(@from.y, @to.y) }
pub fn Area.south(self) -> Row { max(@from.y, @to.y) }

pub fn Area.covers(self, square: Square) -> Bool {
  claim result == is_between(@from, @to, square)

  @west() <= column_of(square) <= @east() and @north() <= row_of(square) <= @south()
}

pub fn Area.squares(self) -> List<Square> {
  claim every square in 0..square_count { result.has(square) == @covers(square) }

  var found = List<Square>()
  for y in @north()..@south() + 1 {
    for x in @west()..@east() + 1 { found.push(y * columns + x) }
  }

  found
}
