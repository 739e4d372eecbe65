// Everything that a planner enters. This is what's saved, and all else is worked out from it.
import json { Json }
import ./grid { Area, Height, Heights, Point, Span, Square, share_a_side, square_count }
import ./limits { Limits }
import ./sandbags { SquareWidth }

pub const forecast_limits = Limits { low: 10, high: 1000 }
pub const freeboard_limits = Limits { low: 0, high: 100 }
pub const pile_limits = Limits { low: 0, high: 10_000_000 }
pub const crew_limits = Limits { low: 1, high: 10_000 }
pub const rate_limits = Limits { low: 1, high: 200 }
pub const hours_limits = Limits { low: 1, high: 240 }
pub const spare_limits = Limits { low: 0, high: 50 }

pub type WaterLevel = Int where forecast_limits.low <= it <= forecast_limits.high
pub type Freeboard = Int where freeboard_limits.low <= it <= freeboard_limits.high
pub type BagCount = Int where pile_limits.low <= it <= pile_limits.high
pub type CrewSize = Int where crew_limits.low <= it <= crew_limits.high
pub type WorkRate = Int where rate_limits.low <= it <= rate_limits.high
pub type Hours = Int where hours_limits.low <= it <= hours_limits.high
pub type SparePercent = Int where spare_limits.low <= it <= spare_limits.high

pub const lowest_forecast: WaterLevel = forecast_limits.low

// A line of sandbags. The run from each corner to the next is a stretch.
pub data Line { corners: List<Point> } where corners.size >= 2

// A wall that's already there. Its top is a height above the sea, and not above the ground.
pub data Wall { span: Span, top: Height }

// Of the buildings that matter, those with a lower rank come first (see priority.stet).
pub data Building { name: Text, area: Area, matters: Bool = true, rank: Int = 0 }

pub data Drain { name: Text, grate: Point, outfall: Point, is_plugged: Bool = false }

pub data Supplies {
  bags: BagCount = 6000,
  crew: CrewSize = 24,
  bags_per_hour: WorkRate = 12,  // What one person fills, carries and lays.
  hours_left: Hours = 24,
  spare_percent: SparePercent = 0,  // The share on top, for bags that burst or go astray.
}

pub data Plan {
  name: Text,
  ground: Heights,
  square_width: SquareWidth = 200,
  forecast: WaterLevel = 190,
  freeboard: Freeboard = 20,  // How far above the forecast the bags are stacked.
  lines: List<Line> = [],
  walls: List<Wall> = [],
  buildings: List<Building> = [],
  drains: List<Drain> = [],
  supplies: Supplies = Supplies {},
}

pub Plan is Json { is_saved = true }

pub fn Plan.crest(self) -> Height { @forecast + @freeboard }
pub fn Plan.plug_count(self) -> Size { @drains.count(drain => drain.is_plugged) }

pub fn Drain.span(self) -> Span { Span { from: @grate, to: @outfall } }

pub fn Drain.is_open_at(self, square: Square) -> Bool {
  not @is_plugged and (@grate.square() == square or @outfall.square() == square)
}

pub fn Line.span(self, i: Int) -> Span { Span { from: @corners[i], to: @corners[i + 1] } }

pub fn Line.spans(self) -> List<Span> {
  claim result.size == @corners.size - 1
  claim every i, span in result { span == @span(i) }

  List.filled_by(@corners.size - 1, i => @span(i))
}

pub spec fn Line.covers(self, square: Square) -> Bool {
  any i in 0..@corners.size - 1 { @span(i).covers(square) }
}

spec fn is_unbroken(squares: [Square]) -> Bool {
  every i in 1..squares.size {
    squares[i - 1] == squares[i] or share_a_side(squares[i - 1], squares[i])
  }
}

// The squares under the whole line. A corner's square comes twice.
pub fn Line.squares(self) -> List<Square> {
  claim every square in 0..square_count { result.has(square) == @covers(square) }
  claim result.first() == @corners[0].square()
  claim result.last() == @corners[@corners.size - 1].square()
  claim is_unbroken(result) and every corner in @corners { result.has(corner.square()) }

  var found = List<Square>()
  for at, span in @spans() {
    invariant every square in 0..square_count {
      found.has(square) == any i in 0..at { @span(i).covers(square) }
    }

    invariant at == 0 or every i in 0..at + 1 { found.has(@corners[i].square()) }
    invariant is_unbroken(found) and found.is_empty() == (at == 0)
    invariant at == 0
      or (found.first() == @corners[0].square() and found.last() == @corners[at].square())

    found.append(span.squares())
  }

  found
}

// Lines are lettered like a spreadsheet's columns.
pub fn line_letter(index: Size) -> Text {
  last = "{Char(u8(65 + index % 26))}"
  if index < 26 { last } else { line_letter(index / 26 - 1) + last }
}
