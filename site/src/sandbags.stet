// How many bags a barrier takes. Bags are stacked in a pyramid that's three times as wide as it's
// high: one bag across at the top, two in the course below, and so on. Lengths are in centimeters.
import ./grid { Height, Heights, Span, Square }

pub const course_height = 10
pub const bag_length = 30

// A taller stack may slide or burst, so the courses above these aren't trusted to hold water.
pub const trusted_courses = 15

pub type Courses = Int where 0 <= it <= 11_000
pub type SquareWidth = Int where 50 <= it <= 2000
pub type Length = Int where 0 <= it <= 200_000

// These spec functions state the rules with numbers of their own, so a slip in a constant shows.
pub spec fn courses_needed(footing: Int, crest: Int) -> Int { max(crest - footing, 0).ceil_div(10) }

// The bags in a cut through a pyramid: one in the top course, and one more in each course below.
pub spec fn pyramid(course_count: Int) -> Int {
  claim result >= 0

  if course_count <= 0 { 0 } else { pyramid(course_count - 1) + course_count }
}

// The distance between the middles of a span's end squares, in whole centimeters, and half a square
// beyond each of them.
pub spec fn is_length_of(length: Int, span: Span, square_width: Int) -> Bool {
  (across, down) = (span.to.x - span.from.x, span.to.y - span.from.y)
  squared = (across * across + down * down) * square_width * square_width
  between = length - square_width
  between >= 0 and between * between <= squared < (between + 1) * (between + 1)
}

// The fewest whole bags, at 30 cm each, that build every square's pyramid along its share of the
// length.
pub spec fn is_bag_count(
  count: Int,
  squares: [Square],
  length: Int,
  footing: Heights,
  crest: Int,
) -> Bool {
  needed = length * squares.sum(square => pyramid(courses_needed(footing[square], crest)))
  (count - 1) * 30 * squares.size < needed <= count * 30 * squares.size
}

// The fewest courses that reach from the footing up to the crest.
pub fn courses(footing: Height, crest: Height) -> Courses {
  claim footing + result * course_height >= crest
  claim result == 0 or footing + (result - 1) * course_height < crest
  claim result == courses_needed(footing, crest)

  max(crest - footing, 0).ceil_div(course_height)
}

// The height up to which a stack that was built to this crest is trusted.
pub fn trusted_top(footing: Height, crest: Height) -> Height {
  claim footing <= result <= footing + 150
  claim result <= footing + courses(footing, crest) * course_height
  claim result >= min(crest, footing + 150)
  claim result <= max(crest, footing)

  min(footing + trusted_courses * course_height, max(footing, crest))
}

// How many bags a cut through the stack would show.
pub fn bags_across(footing: Height, crest: Height) -> Int {
  claim result == pyramid(courses_needed(footing, crest))
  claim 0 <= result <= 61_000_000

  count = courses(footing, crest)
  prove 2 * pyramid(count) == count * (count + 1)
  count * (count + 1) / 2
}

// A stretch runs right through the squares at both of its ends, so it laps whatever it joins.
pub fn length(span: Span, square_width: SquareWidth) -> Length {
  claim is_length_of(result, span, square_width)
  claim result >= square_width

  across = (span.to.x - span.from.x).abs() * square_width
  down = (span.to.y - span.from.y).abs() * square_width
  (across * across + down * down).isqrt() + square_width
}

// The whole bags for a stretch. Each of its squares has an equal share of its length, and is built
// up from its own footing, so the stack is taller where the ground dips.
pub fn bags(squares: [Square], stretch_length: Length, footing: Heights, crest: Height) -> Int {
  require squares.size > 0
  spec needed = stretch_length * squares.sum(square => bags_across(footing[square], crest))
  claim (result - 1) * bag_length * squares.size < needed <= result * bag_length * squares.size
  claim is_bag_count(result, squares, stretch_length, footing, crest)

  // No stretch that has to hold back water comes free.
  claim every square in squares {
    if footing[square] < crest and stretch_length > 0 { result > 0 }
  }

  across = squares.sum(square => bags_across(footing[square], crest))
  (stretch_length * across).ceil_div(bag_length * squares.size)
}

pub proof fn higher_crest_takes_no_fewer_bags(
  squares: [Square],
  stretch_length: Length,
  footing: Heights,
  lower: Height,
  higher: Height,
) {
  require squares.size > 0 and lower <= higher
  claim bags(squares, stretch_length, footing, lower)
    <= bags(squares, stretch_length, footing, higher)

  sum_le(
    squares,
    square => bags_across(footing[square], lower),
    square => bags_across(footing[square], higher),
  )
}
