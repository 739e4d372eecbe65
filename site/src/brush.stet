// Shapes the ground by hand.
import ./grid { Height, Heights, Point, Span, Square, column_of, neighbors, row_of, square_count }
import ./limits { Limits }

pub table Effect | label: Str {
  set            | "Set"
  raise          | "Raise"
  lower          | "Lower"
  smooth         | "Smooth"
}

pub const radius_limits = Limits { low: 0, high: 10 }
pub type Radius = Int where radius_limits.low <= it <= radius_limits.high

pub data Brush { effect: Effect = :set, radius: Radius = 2, height: Height = 250 }

// How far one touch raises or lowers the ground under the middle of the brush, in centimeters.
const lift = 6

pub fn Brush.touch(self, edit ground: Heights, center: Point) {
  before = copy ground
  reach = @radius * @radius + @radius + 1
  for square in 0..square_count {
    closeness = reach - (column_of(square) - center.x).pow(2) - (row_of(square) - center.y).pow(2)
    if closeness <= 0 { continue }
    change = (lift * closeness).ceil_div(reach)
    height = match @effect {
      :set => @height
      :raise => before[square] + change
      :lower => before[square] - change
      :smooth => average_round(before, square)
    }

    ground[square] = Height.of(height) else before[square]
  }
}

// Touches each square after the first, so that a fast stroke leaves no gaps.
pub fn Brush.stroke(self, edit ground: Heights, span: Span) {
  for square in span.squares()[1..] { @touch(edit ground, grid.point_of(square)) }
}

fn average_round(ground: Heights, square: Square) -> Int {
  patch = neighbors(square) + [square]
  (2 * patch.sum(other => ground[other]) + patch.size).floor_div(2 * patch.size)
}
