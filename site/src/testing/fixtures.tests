// Small towns whose answers can be worked out by hand, and the pieces to build others from.
import ../grid { Area, Column, Height, Point, Row, Span, column_of, row_of, square_count }
import ../plan { Building, Drain, Line, Plan, SparePercent, Supplies, Wall }

pub fn point(x: Column, y: Row) -> Point { Point { x, y } }

pub fn span(from_x: Column, from_y: Row, to_x: Column, to_y: Row) -> Span {
  Span { from: Point { x: from_x, y: from_y }, to: Point { x: to_x, y: to_y } }
}

pub fn key_building(name: Str, from: Point, to: Point) -> Building {
  Building { name, area: Area { from, to } }
}

// Open drains from each point to the next, called "Drain 1" and so on.
pub fn drains_through(points: [Point]) -> List<Drain> {
  List.filled_by(points.size - 1, i => Drain {
    name: "Drain {i + 1}",
    grate: points[i],
    outfall: points[i + 1],
  })
}

pub fn across(from_x: Column, to_x: Column, y: Row) -> Line {
  Line { corners: [point(from_x, y), point(to_x, y)] }
}

// A valley 1 m high between hills of 4 m, in columns 10 to 20, which opens on the sea at row 40.
// Its one building is the clinic, and the forecast is 1.5 m, with bags stacked to 1.6 m.
pub fn valley() -> Plan {
  ground = List<Height>.filled_by(square_count, square => {
    if row_of(square) >= 40 { return -100 }
    if 10 <= column_of(square) <= 20 and row_of(square) >= 5 { 100 } else { 400 }
  })

  clinic = Building { name: "Clinic", area: Area { from: point(14, 10), to: point(16, 12) } }
  Plan { name: "Valley", ground, forecast: 150, freeboard: 10, buildings: [clinic] }
}

// The valley, with a line across it that takes 11 squares of 140 bags.
pub fn closed_valley() -> Plan { Plan { ..valley(), lines: [across(9, 21, 30)] } }

// The closed valley, with a plugged drain under its line.
pub fn plugged_valley() -> Plan {
  drain = Drain { name: "Drain", grate: point(12, 20), outfall: point(12, 42), is_plugged: true }
  Plan { ..closed_valley(), drains: [drain] }
}

// A town 1 m high, with a quay in rows 36 to 39 and a rim round the rest, both of 3 m. The sea is
// beyond the quay. The forecast is 1.9 m, and the margin 0.2 m.
pub fn quay_town() -> Plan {
  ground = List<Height>.filled_by(square_count, square => {
    if row_of(square) >= 40 { return -100 }
    if row_of(square) >= 36 or grid.is_on_edge(square) { 300 } else { 100 }
  })

  clinic = Building { name: "Clinic", area: Area { from: point(30, 10), to: point(35, 13) } }
  Plan { name: "Quay town", ground, forecast: 190, freeboard: 20, buildings: [clinic] }
}

// The quay town, with an open drain from its streets to the top of the quay.
pub fn with_drain_to_the_quay() -> Plan {
  Plan { ..quay_town(), drains: drains_through([point(20, 20), point(20, 39)]) }
}

// The quay town, with a slipway through its quay in columns 30 to 33, and a wall across that.
pub fn slipway_town(top: Height) -> Plan {
  var plan = quay_town()
  for square in Area { from: point(30, 36), to: point(33, 39) }.squares() {
    plan.ground[square] = 100
  }

  plan.walls = [Wall { span: Span { from: point(29, 37), to: point(34, 37) }, top }]
  plan
}

// Three valleys at 1 m run from row 8 to the sea, which begins at row 40, and the rest is at 3 m.
// Closing them takes 2,640, 4,400 and 1,760 bags.
pub fn valley_town() -> Plan {
  ground = List<Height>.filled_by(square_count, square => {
    if row_of(square) >= 40 { return -100 }
    is_in_valley = column_of(square) is (10..=15 | 30..=39 | 50..=53) and row_of(square) >= 8
    if is_in_valley { 100 } else { 300 }
  })

  Plan {
    name: "Valley town",
    ground,
    buildings: [
      key_building("Clinic", point(11, 10), point(14, 12)),
      key_building("Depot", point(32, 10), point(37, 12)),
      key_building("Pumps", point(51, 10), point(52, 12)),
    ],
    supplies: Supplies { bags: 9000, crew: 100 },
  }
}

// The valley town, with a bank of 2 m along the east side of the clinic's valley.
pub fn banked_valley_town() -> Plan {
  var plan = valley_town()
  for square in Area { from: point(16, 8), to: point(17, 39) }.squares() {
    plan.ground[square] = 200
  }

  plan
}

// The valley town, with a line across the mouth of each of its first so many valleys.
pub fn valley_town_with_lines(count: Size) -> Plan {
  lines = [across(10, 15, 38), across(30, 39, 38), across(50, 53, 38)]
  Plan { ..valley_town(), lines: lines[..count] }
}

pub fn with_spare(plan: Plan, spare_percent: SparePercent) -> Plan {
  Plan { ..plan, supplies: Supplies { ..plan.supplies, spare_percent } }
}
