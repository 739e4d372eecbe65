// Everything that a planner enters. This is what's saved, and all else is worked out from it.
import json { Json }
import ./grid { Area, Height, Heights, Point, Span, Square, share_a_side, square_count }
import ./sandbags { SquareWidth }

pub type WaterLevel = Int where 10 <= it <= 1000
pub type Freeboard = Int where 0 <= it <= 100

pub const lowest_forecast: WaterLevel = 10

pub type BagCount = Int where 0 <= it <= 10_000_000, "Enter from 0 to 10,000,000 bags."
pub type CrewSize = Int where 1 <= it <= 10_000, "Enter from 1 to 10,000 people."
pub type WorkRate = Int where 1 <= it <= 200, "Enter from 1 to 200 bags."
pub type Hours = Int where 1 <= it <= 240, "Enter from 1 to 240 hours."
pub type SparePercent = Int where 0 <= it <= 50, "Enter from 0 to 50 percent."

// A line of sandbags. The run from each corner to the next is a stretch.
pub data Line { corners: List<Point> } where corners.size >= 2

// A wall that's already there. Its top is a height above the sea, and not above the ground.
pub data Wall { span: Span, top: Height }

// Of the buildings that matter, those with a lower rank come first (see priority.stet).
pub data Building { name: Text, area: Area, matters: Bool = true, rank: Int = 0 }

pub data Drain { name: Text, grate: Point, outfall: Point, is_plugged: Bool = false }

pub data Supplies {
  bags: BagCount = 6000,
  crew: CrewSize = 24,
  bags_per_hour: WorkRate = 12,  // What one person fills, carries and lays.
  hours_left: Hours = 24,
  spare_percent: SparePercent = 0,  // The share on top, for bags that burst or go astray.
}

pub data Plan {
  name: Text,
  ground: Heights,
  square_width: SquareWidth = 200,
  forecast: WaterLevel = 190,
  freeboard: Freeboard = 20,  // How far above the forecast the bags are stacked.
  lines: List<Line> = [],
  walls: List<Wall> = [],
  buildings: List<Building> = [],
  drains: List<Drain> = [],
  supplies: Supplies = Supplies {},
}

pub Plan is Json { is_saved = true }

pub fn Plan.crest(self) -> Height { @forecast + @freeboard }
pub fn Plan.plug_count(self) -> Size { @drains.count(drain => drain.is_plugged) }

pub fn Drain.is_open_at(self, square: Square) -> Bool {
  not @is_plugged and (@grate.square() == square or @outfall.square() == square)
}

pub fn Line.span(self, i: Int) -> Span { Span { from: @corners[i], to: @corners[i + 1] } }

pub fn Line.spans(self) -> List<Span> {
  claim result.size == @corners.size - 1
  claim every i, span in result { span == @span(i) }

  List.filled_by(@corners.size - 1, i => @span(i))
}

pub spec fn Line.covers(self, square: Square) -> Bool {
  any i in 0..@corners.size - 1 { @span(i).covers(square) }
}

spec fn is_unbroken(squares: [Square]) -> Bool {
  every i in 1..squares.size {
    squares[i - 1] == squares[i] or share_a_side(squares[i - 1], squares[i])
  }
}

// The squares under the whole line. A corner's square comes twice.
pub fn Line.squares(self) -> List<Square> {
  claim every square in 0..square_count { result.has(square) == @covers(square) }
  claim result.first() == @corners[0].square()
  claim result.last() == @corners[@corners.size - 1].square()
  claim is_unbroken(result) and every corner in @corners { result.has(corner.square()) }

  var found = List<Square>()
  for at, span in @spans() {
    invariant every square in 0..square_count {
      found.has(square) == any i in 0..at { @span(i).covers(square) }
    }

    invariant at == 0 or every i in 0..at + 1 { found.has(@corners[i].square()) }
    invariant is_unbroken(found) and found.is_empty() == (at == 0)
    invariant at == 0
      or (found.first() == @corners[0].square() and found.last() == @corners[at].square())

    found.append(span.squares())
  }

  found
}

// Lines are lettered like a spreadsheet's columns.
pub fn line_letter(index: Size) -> Text {
  last = "{Char(u8(65 + index % 26))}"
  if index < 26 { last } else { line_letter(index / 26 - 1) + last }
}
