// Positions in the map's drawing, where each square is `unit` wide.
import ./grid { Point, Span, Square, column_of, columns, row_of, rows }

pub const unit = 20.0
pub const map_width = unit * F64(columns)
pub const map_height = unit * F64(rows)

pub data Spot { x: F64, y: F64 }

// A spot prints as it's written in an SVG path.
pub Spot is Shown {
  fn text(self) -> LogLine {
    "{@x.round().to_int_clamped()} {@y.round().to_int_clamped()}"
  }
}

pub fn center(x: Int, y: Int) -> Spot {
  Spot { x: (F64(x) + 0.5) * unit, y: (F64(y) + 0.5) * unit }
}

pub fn of_point(point: Point) -> Spot { center(point.x, point.y) }
pub fn of_square(square: Square) -> Spot { center(column_of(square), row_of(square)) }

pub fn middle_of(span: Span) -> Spot { of_point(span.from).toward(of_point(span.to), 0.5) }

// A spot that's `gap` from the middle of a span, on its northern side.
pub fn beside(span: Span, gap: F64) -> Spot {
  (from, to) = (of_point(span.from), of_point(span.to))
  angle = (to.y - from.y).atan2(to.x - from.x)
  away = if to.x < from.x { -gap } else { gap }
  middle = middle_of(span)
  Spot { x: middle.x + away * angle.sin(), y: middle.y - away * angle.cos() }
}

// A spot that's `gap` from another, on the way to the middle of the map.
pub fn inward_from(spot: Spot, gap: F64) -> Spot {
  angle = (map_height / 2.0 - spot.y).atan2(map_width / 2.0 - spot.x)
  Spot { x: spot.x + gap * angle.cos(), y: spot.y + gap * angle.sin() }
}

pub fn Spot.toward(self, other: Spot, share: F64) -> Spot {
  Spot { x: @x + (other.x - @x) * share, y: @y + (other.y - @y) * share }
}

pub fn path_through(spots: [Spot]) -> Text { "M" + spots.map(spot => "{spot}").join("L") }
pub fn path_along(span: Span) -> Text { path_through([of_point(span.from), of_point(span.to)]) }
