import ./grid { Column, Row, column_of, row_of }

pub fn point(x: Column, y: Row) -> Point { Point { x, y } }

// A valley 1 m high between hills of 4 m, in columns 10 to 20, which opens on the sea at row 40.
// Its one building is the clinic, and the forecast is 1.5 m, with bags stacked to 1.6 m.
pub fn valley() -> Plan {
  ground = List<Height>.filled_by(square_count, square => {
    if row_of(square) >= 40 { return -100 }
    if 10 <= column_of(square) <= 20 and row_of(square) >= 5 { 100 } else { 400 }
  })

  clinic = Building { name: "Clinic", area: Area { from: point(14, 10), to: point(16, 12) } }
  Plan { name: "Valley", ground, forecast: 150, freeboard: 10, buildings: [clinic] }
}

pub fn across(from_x: Column, to_x: Column, y: Row) -> Line {
  Line { corners: [point(from_x, y), point(to_x, y)] }
}

test "lines are lettered on past Z" {
  expect [0, 1, 25, 26, 27, 52].map(index => line_letter(index))
    == ["A", "B", "Z", "AA", "AB", "BA"]
}
