// Of the squares that are so many steps from its start, a span covers the one that's nearest to its
// line. All that's claimed of a span follows from that.
part of grid

// How many side-to-side steps it takes to get from the span's start to a square.
spec fn Span.steps_to(self, square: Square) -> Int {
  (square % columns - @from.x).abs() + (square / columns - @from.y).abs()
}

// The offset again, counted so that it grows to the east.
spec fn Span.east_offset(self, square: Square) -> Int {
  if @to.y < @from.y { -@offset(square) } else { @offset(square) }
}

spec fn Span.is_nearest(self, square: Square) -> Bool {
  @is_between_ends(square)
    and (@from == @to or -@grazing_offset() <= 2 * @east_offset(square) < @grazing_offset())
}

// Whether x is the nearest whole number to `step / steps` of `across`, with a tie going down.
spec fn is_share(x: Int, across: Int, step: Int, steps: Int) -> Bool {
  -steps <= 2 * (x * steps - across * step) < steps
}

proof fn share_is_in_range(x: Int, across: Int, step: Int, steps: Int) {
  require across.abs() <= steps and 0 <= step <= steps and is_share(x, across, step, steps)
  claim min(across, 0) <= x <= max(across, 0)
  claim 0 <= step - x.abs() <= steps - across.abs()
}

proof fn shares_are_close(x: Int, next: Int, across: Int, step: Int, steps: Int) {
  require across.abs() <= steps
  require is_share(x, across, step, steps) and is_share(next, across, step + 1, steps)
  claim if across < 0 { x - 1 <= next <= x } else { x <= next <= x + 1 }
}

proof fn share_is_unique(x: Int, other: Int, across: Int, step: Int, steps: Int) {
  require is_share(x, across, step, steps) and is_share(other, across, step, steps)
  claim x == other
}

proof fn point_is_its_share(span: Span, step: Int) {
  require span.from != span.to and 0 <= step <= span.grazing_offset()

  spec square = span.point_at(step).square()
  spec across = span.to.x - span.from.x
  spec steps = span.grazing_offset()
  claim span.is_between_ends(square) and span.steps_to(square) == step
  claim is_share(square % columns - span.from.x, across, step, steps)

  x = (2 * (span.from.x * (steps - step) + span.to.x * step) + steps - 1) / (2 * steps)
  share_is_in_range(x - span.from.x, across, step, steps)
}

proof fn nearest_is_its_share(span: Span, square: Square) {
  require span.from != span.to and span.is_between_ends(square)

  spec x = square % columns - span.from.x
  spec across = span.to.x - span.from.x
  claim span.is_nearest(square) == is_share(x, across, span.steps_to(square), span.grazing_offset())

  prove span.east_offset(square) == x * span.grazing_offset() - across * span.steps_to(square) by {
    cases span.to.y < span.from.y
  }
}

proof fn covers_what_is_nearest(span: Span, square: Square) {
  claim span.covers(square) == span.is_nearest(square)

  if span.from != span.to {
    prove every step in 0..span.square_count() {
      span.is_nearest(span.point_at(step).square())
    } by {
      point_is_its_share(span, step)
      nearest_is_its_share(span, span.point_at(step).square())
    }

    if span.is_nearest(square) {
      step = span.steps_to(square)
      point_is_its_share(span, step)
      share_is_unique(
        square % columns - span.from.x,
        span.point_at(step).square() % columns - span.from.x,
        span.to.x - span.from.x,
        step,
        span.grazing_offset(),
      )
      prove span.point_at(step).square() == square
    }
  }
}

proof fn steps_join_the_ends(span: Span) {
  claim span.point_at(0) == span.from and span.point_at(span.square_count() - 1) == span.to
  claim every step in 1..span.square_count() {
    share_a_side(span.point_at(step - 1).square(), span.point_at(step).square())
  } by {
    point_is_its_share(span, step - 1)
    point_is_its_share(span, step)
    shares_are_close(
      span.point_at(step - 1).square() % columns - span.from.x,
      span.point_at(step).square() % columns - span.from.x,
      span.to.x - span.from.x,
      step - 1,
      span.grazing_offset(),
    )
  }

  if span.from != span.to { point_is_its_share(span, span.square_count() - 1) }
}

// A step that crosses the line has both feet between its ends, unless the other foot is on it.
proof fn crossing_is_between_ends(span: Span, a: Square, b: Square) {
  require touches(a, b) and span.is_crossed(a, b)
  claim span.offset(b) == 0 or span.is_between_ends(a)
  claim span.offset(a) == 0 or span.is_between_ends(b)
  claim (span.offset(b) - span.offset(a)).abs() <= span.grazing_offset()

  (x, y) = (a % columns - span.from.x, a / columns - span.from.y)
  (east, south) = (b % columns - a % columns, b / columns - a / columns)
  (across, down) = (span.to.x - span.from.x, span.to.y - span.from.y)

  // They meet at `along_step / whole` of the step, and `along_span / whole` of the span.
  whole = east * down - south * across
  (along_step, along_span) = (y * across - x * down, y * east - x * south)
  prove span.offset(a) == -along_step and span.offset(b) == whole - along_step
  meeting_is_in_range(x, east, across, along_step, along_span, whole)
  meeting_is_in_range(y, south, down, along_step, along_span, whole)
}

proof fn meeting_is_in_range(
  x: Int,
  step: Int,
  across: Int,
  along_step: Int,
  along_span: Int,
  whole: Int,
) {
  require whole != 0 and -1 <= step <= 1
  require straddle(along_step, along_step - whole) and straddle(along_span, along_span - whole)
  require x * whole + along_step * step == along_span * across
  claim along_step == whole or straddle(x, x - across)
  claim along_step == 0 or straddle(x + step, x + step - across)
}
