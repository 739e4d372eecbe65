// How many bags a barrier takes. Bags are stacked in a pyramid that's three times as wide as it's
// high: one bag across at the top, two in the course below, and so on. Lengths are in centimeters.
import ./grid { Height, Heights, Span, Square }
import ./limits { Limits }

pub const course_height = 10
pub const bag_length = 30

// A taller stack may slide or burst, so the courses above these aren't trusted to hold water.
pub const trusted_courses = 15

pub const width_limits = Limits { low: 50, high: 2000 }

pub type Courses = Int where 0 <= it <= 11_000
pub type SquareWidth = Int where width_limits.low <= it <= width_limits.high
pub type Length = Int where 0 <= it <= 200_000

// These spec functions state the rules with numbers of their own, so a slip in a constant shows.
pub spec fn courses_needed(footing: Int, crest: Int) -> Int { max(crest - footing, 0).ceil_div(10) }

// The bags in a cut through a pyramid: one in the top course, and one more in each course below.
pub spec fn pyramid(course_count: Int) -> Int {
  claim result >= 0

  if course_count <= 0 { 0 } else { pyramid(course_count - 1) + course_count }
}

// The distance between the middles of a span's end squares, in whole centimeters, and half a square
// beyond each of them.
pub spec fn is_length_of(length: Int, span: Span, square_width: Int) -> Bool {
  (across, down) = (span.to.x - span.from.x, span.to.y - span.from.y)
  squared = (across * across + down * down) * square_width * square_width
  between = length - square_width
  between >= 0 and between * between <= squared < (between + 1) * (between + 1)
}

// The part of a stretch that's in one slice of its span, and the square that it's sized for.
pub data Piece { length: Length, square: Square }

// The fewest whole bags, at 30 cm each, that build every piece's pyramid along its length.
pub spec fn is_bag_count(count: Int, pieces: [Piece], footing: Heights, crest: Int) -> Bool {
  needed = pieces.sum(it => it.length * pyramid(courses_needed(footing[it.square], crest)))
  (count - 1) * 30 < needed <= count * 30
}

// The fewest courses that reach from the footing up to the crest.
pub fn courses(footing: Height, crest: Height) -> Courses {
  claim footing + result * course_height >= crest
  claim result == 0 or footing + (result - 1) * course_height < crest
  claim result == courses_needed(footing, crest)

  max(crest - footing, 0).ceil_div(course_height)
}

// The height up to which a stack that was built to this crest is trusted.
pub fn trusted_top(footing: Height, crest: Height) -> Height {
  claim footing <= result <= footing + 150
  claim result <= footing + courses(footing, crest) * course_height
  claim result >= min(crest, footing + 150)
  claim result <= max(crest, footing)

  min(footing + trusted_courses * course_height, max(footing, crest))
}

// How many bags a cut through the stack would show.
pub fn bags_across(footing: Height, crest: Height) -> Int {
  claim result == pyramid(courses_needed(footing, crest))
  claim 0 <= result <= 61_000_000

  count = courses(footing, crest)
  prove 2 * pyramid(count) == count * (count + 1)
  count * (count + 1) / 2
}

// A stretch runs right through the squares at both of its ends, so it laps whatever it joins.
pub fn length(span: Span, square_width: SquareWidth) -> Length {
  claim is_length_of(result, span, square_width)
  claim result >= span.slice_count() * square_width

  across = (span.to.x - span.from.x).abs() * square_width
  down = (span.to.y - span.from.y).abs() * square_width
  (across * across + down * down).isqrt() + square_width
}

// A slanted span may have two squares in a slice. The line may stand on either, so the lower
// counts.
pub fn pieces(span: Span, square_width: SquareWidth, footing: Heights) -> List<Piece> {
  claim result.size == span.slice_count()
  claim result.sum(piece => piece.length) == length(span, square_width)
  claim every i, piece in result {
    piece.length >= square_width
      and is_share(piece.length, i, result.size, length(span, square_width), square_width)
      and span.covers(piece.square)
      and span.slice_of(piece.square) == i
  }

  claim every square in span.squares() {
    0 <= span.slice_of(square) < result.size
      and footing[result[span.slice_of(square)].square] <= footing[square]
  }

  total = length(span, square_width)
  (count, squares) = (span.slice_count(), lowest_squares(span, footing))
  var found = List<Piece>()
  for at, square in squares {
    invariant found.size == at
    invariant found.sum(piece => piece.length) == length_before(at, count, total, square_width)
    invariant every i, piece in found {
      piece.square == squares[i] and piece.length == share(i, count, total, square_width)
    }

    found.push(Piece { length: share(at, count, total, square_width), square })
  }

  found
}

// To within a centimeter, a piece is as long as the drawn line is in its slice. The line only goes
// halfway across the two outer slices, where the stretch runs on for half a square.
spec fn is_share(part: Int, index: Int, count: Int, total: Int, square_width: Int) -> Bool {
  (steps, drawn) = (count - 1, total - square_width)
  if steps == 0 { return part == total }
  exact = if index == 0 or index == steps { drawn + steps * square_width } else { 2 * drawn }
  (2 * steps * part - exact).abs() < 2 * steps
}

fn share(index: Int, count: Int, total: Length, square_width: SquareWidth) -> Length {
  proved require 0 <= index < count <= 70 and total >= count * square_width
  claim result >= square_width and is_share(result, index, count, total, square_width)

  length_before(index + 1, count, total, square_width)
    - length_before(index, count, total, square_width)
}

// How far along a stretch one of its slices begins.
fn length_before(index: Int, count: Int, total: Length, square_width: SquareWidth) -> Int {
  if index <= 0 { return 0 }
  if index >= count { return total }
  steps = count - 1
  (steps * square_width + (2 * index - 1) * (total - square_width)) / (2 * steps)
}

fn lowest_squares(span: Span, footing: Heights) -> List<Square> {
  claim result.size == span.slice_count()
  claim every i, square in result { span.covers(square) and span.slice_of(square) == i }
  claim every square in span.squares() {
    0 <= span.slice_of(square) < result.size
      and footing[result[span.slice_of(square)]] <= footing[square]
  }

  var lowest = List<Square>()
  for square in span.squares() {
    invariant lowest.size <= span.slice_count()

    proof grid.a_span_keeps_to_its_line(span, square)

    // Each square shares a side with the one before it, so no slice is skipped.
    slice = span.slice_of(square)
    if slice == lowest.size {
      lowest.push(square)
    } else if footing[square] < footing[lowest[slice]] {
      lowest[slice] = square
    }
  }

  lowest
}

// The whole bags for a stretch. Each piece is built up from its own footing, so the stack is taller
// where the ground dips.
pub fn bags(pieces: [Piece], footing: Heights, crest: Height) -> Int {
  claim result >= 0 and is_bag_count(result, pieces, footing, crest)

  pieces.sum(piece => piece.length * bags_across(footing[piece.square], crest)).ceil_div(bag_length)
}

pub proof fn higher_crest_takes_no_fewer_bags(
  pieces: [Piece],
  footing: Heights,
  lower: Height,
  higher: Height,
) {
  require lower <= higher
  claim bags(pieces, footing, lower) <= bags(pieces, footing, higher)

  sum_le(
    pieces,
    piece => piece.length * bags_across(footing[piece.square], lower),
    piece => piece.length * bags_across(footing[piece.square], higher),
  )
}

// A piece has the bags for any square that's no lower and no wider than it is.
pub proof fn each_piece_has_its_bags(
  pieces: [Piece],
  piece: Piece,
  footing: Heights,
  crest: Height,
  square: Square,
  width: SquareWidth,
) {
  require pieces.has(piece) and footing[piece.square] <= footing[square] and width <= piece.length
  claim bags(pieces, footing, crest) * 30 >= bags_across(footing[square], crest) * width

  prove bags_across(footing[square], crest) <= bags_across(footing[piece.square], crest)
  prove bags(pieces, footing, crest) * 30
    >= piece.length * bags_across(footing[piece.square], crest)
}
