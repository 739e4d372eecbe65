// The plans that a planner can start from.
import ./grid { Area, Column, Height, Heights, Point, Row, Span, column_of, row_of, square_count }
import ./plan { Building, Drain, Line, Plan, Supplies, Wall }

// Its plan is half done. Line B stops short of the knoll, and the market drain is open. A higher
// forecast finds another way in, from the marsh behind the knoll.
pub fn saltby() -> Plan {
  Plan {
    name: "Saltby Harbor",
    ground: saltby_ground,
    supplies: Supplies { bags: 5000 },
    lines: [
      Line { corners: [point(21, 28), point(28, 28)] },
      Line { corners: [point(38, 28), point(42, 28), point(45, 27)] },
    ],
    walls: [
      wall(7, 26, 14, 28, 260), wall(14, 28, 21, 28, 260), wall(28, 28, 38, 28, 240),
      wall(46, 38, 44, 43, 230), wall(44, 43, 38, 44, 230),
    ],
    buildings: [
      building("Clinic", 31, 18, 37, 22),
      building("Care home", 14, 16, 20, 20),
      building("Substation", 41, 18, 46, 21),
      building("School", 25, 2, 33, 5),
      house("Fish market", 18, 32, 26, 35),
      house("Boatyard", 48, 33, 53, 36),
      house("Chapel", 2, 17, 6, 22),
      house("Net lofts", 9, 32, 14, 34),
      house("Inn", 16, 23, 20, 25),
      house("Bakery", 23, 13, 27, 15),
      house("Cottages", 36, 11, 44, 13),
      house("Mill", 53, 23, 56, 26),
    ],
    drains: [
      Drain { name: "Market drain", grate: point(26, 21), outfall: point(33, 36) },
      Drain {
        name: "Chapel drain",
        grate: point(13, 24),
        outfall: point(16, 42),
        is_plugged: true,
      },
    ],
  }
}

// A bare cove between two headlands, to shape into a town of one's own.
pub fn empty_shore() -> Plan {
  ground = heights((x, y) => {
    inland = 41.0 - 6.0 * mound(x - 36.0, 0.0, 18.0, 1.0) - y
    headlands = mound(x - 4.0, y - 24.0, 12.0, 12.0) + mound(x - 68.0, y - 22.0, 12.0, 12.0)
    (inland / 4.0).tanh() * (0.9 + inland.abs() * 0.06 + 1.6 * headlands)
  })

  Plan { name: "New plan", ground }
}

const saltby_ground: Heights = heights((x, y) => {
  land = saltby_land(x, y)
  seabed = -0.6 - max(y - 34.0, 0.0) * 0.12
  land + (seabed - land) * max(open_sea(x, y), harbor_basin(x, y))
})

fn saltby_land(x: F64, y: F64) -> F64 {
  plain = 1.42 + 0.05 * (x / 3.7 + y / 5.0).sin() + 0.04 * (y / 2.6 - x / 6.0).sin()
  inland = 2.9 * ramp((16.0 + 2.0 * (x / 8.0).sin() - y) / 20.0)
  chapel_hill = 2.4 * mound(x - 1.0, y - 21.0, 8.0, 10.0)
  knoll = 1.9 * mound(x - 55.0, y - 25.0, 4.8, 5.2)
  saddle = 0.72 * mound(x - 54.0, y - 15.0, 4.5, 8.0)
  market_dip = 0.4 * mound(x - 27.0, y - 20.0, 8.0, 4.0)
  marsh = 1.0 * mound(x - 67.0, y - 28.0, 6.0, 11.0)
  waterfront = 0.5 * ramp((y - 30.0) / 9.0)
  plain + inland + chapel_hill + knoll + saddle - market_dip - marsh - waterfront
}

// These two are 1 in the water and 0 on land.
fn open_sea(x: F64, y: F64) -> F64 {
  shore = 39.0 + 1.2 * (x / 6.5).sin() - 5.0 * mound(x - 66.0, 0.0, 7.0, 1.0)
  ramp((y - shore) / 5.0 + 0.5)
}

fn harbor_basin(x: F64, y: F64) -> F64 {
  ramp((8.0 - (x - 36.5).abs()) / 2.5) * ramp((y - 31.5) / 2.5)
}

// Rises smoothly from 0 to 1 as its argument does.
fn ramp(share: F64) -> F64 {
  bounded = share.clamp(0.0, 1.0)
  bounded * bounded * (3.0 - 2.0 * bounded)
}

fn mound(east: F64, south: F64, width: F64, depth: F64) -> F64 {
  (-(east * east) / (width * width) - (south * south) / (depth * depth)).exp()
}

fn heights(meters_at: fn(F64, F64) -> F64) -> Heights {
  List<Height>.filled_by(square_count, square => {
    (meters_at(F64(column_of(square)), F64(row_of(square))) * 100.0).round()
      .to_int_clamped(grid.lowest, grid.highest)
  })
}

fn point(x: Column, y: Row) -> Point { Point { x, y } }

fn wall(from_x: Column, from_y: Row, to_x: Column, to_y: Row, top: Height) -> Wall {
  Wall { span: Span { from: point(from_x, from_y), to: point(to_x, to_y) }, top }
}

fn building(name: Str, west: Column, north: Row, east: Column, south: Row) -> Building {
  Building { name, area: Area { from: point(west, north), to: point(east, south) } }
}

fn house(name: Str, west: Column, north: Row, east: Column, south: Row) -> Building {
  Building { ..building(name, west, north, east, south), matters: false }
}
