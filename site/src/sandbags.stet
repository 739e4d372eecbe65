// How many bags a barrier takes. Bags are stacked in a pyramid that's three times as wide as it's
// high: one bag across at the top, two in the course below, and so on. Lengths are in centimeters.
import ./grid { Height, Heights, Span, Square }

pub const course_height = 10
pub const bag_length = 30

// A taller stack may slide or burst, so the courses above these aren't trusted to hold water.
pub const trusted_courses = 15

pub type Courses = Int where 0 <= it <= 11_000
pub type SquareWidth = Int where 50 <= it <= 2000
pub type Length = Int where 0 <= it <= 200_000

// The fewest courses that reach from the footing up to the crest.
pub fn courses(footing: Height, crest: Height) -> Courses {
  claim footing + result * course_height >= crest
  claim result == 0 or footing + (result - 1) * course_height < crest

  max(crest - footing, 0).ceil_div(course_height)
}

// The height up to which a stack that was built to this crest is trusted.
pub fn trusted_top(footing: Height, crest: Height) -> Height {
  claim footing <= result <= footing + 150
  claim result <= footing + courses(footing, crest) * course_height
  claim result >= min(crest, footing + 150)

  min(footing + trusted_courses * course_height, max(footing, crest))
}

// How many bags a cut through the stack would show.
pub fn bags_across(footing: Height, crest: Height) -> Int {
  claim 0 <= result <= 61_000_000

  count = courses(footing, crest)
  count * (count + 1) / 2
}

// A stretch runs right through the squares at both of its ends, so it laps whatever it joins.
pub fn length(span: Span, square_width: SquareWidth) -> Length {
  claim result >= square_width

  across = (span.to.x - span.from.x).abs() * square_width
  down = (span.to.y - span.from.y).abs() * square_width
  (across * across + down * down).isqrt() + square_width
}

// The whole bags for a stretch. Each of its squares has an equal share of its length, and is built
// up from its own footing, so the stack is taller where the ground dips.
pub fn bags(squares: [Square], stretch_length: Length, footing: Heights, crest: Height) -> Int {
  require squares.size > 0
  spec needed = stretch_length * squares.sum(square => bags_across(footing[square], crest))
  claim (result - 1) * bag_length * squares.size < needed <= result * bag_length * squares.size

  // No stretch that has to hold back water comes free.
  claim every square in squares {
    if footing[square] < crest and stretch_length > 0 { result > 0 }
  }

  across = squares.sum(square => bags_across(footing[square], crest))
  (stretch_length * across).ceil_div(bag_length * squares.size)
}

pub proof fn higher_crest_takes_no_fewer_bags(
  squares: [Square],
  stretch_length: Length,
  footing: Heights,
  lower: Height,
  higher: Height,
) {
  require squares.size > 0 and lower <= higher
  claim bags(squares, stretch_length, footing, lower)
    <= bags(squares, stretch_length, footing, higher)

  sum_le(
    squares,
    square => bags_across(footing[square], lower),
    square => bags_across(footing[square], higher),
  )
}
