import ./grid { Height, Point, columns }

// High ground, with a picture of lower ground in its corner. A digit is a height, and ~ is the sea.
fn pictured(lines: [Str], joined: [Square] = []) -> Terrain {
  var heights = List<Height>.filled(square_count, 99)
  var sea = List<Square>()
  for y, line in lines {
    for x, mark in line.bytes {
      heights[y * columns + x] = mark.to_digit(10) else -1
      if mark == '~' { sea.push(y * columns + x) }
    }
  }

  Terrain { heights, sea, networks: Map.of(joined, end => (end, joined.list())) }
}

fn at(x: Int, y: Int) -> Square { y * columns + x }

test "a hollow behind higher ground stays dry until the water is above that ground" {
  terrain = pictured(["~1500"])
  expect Flood(terrain, 5).is_wet(at(1, 0)) and not Flood(terrain, 5).is_wet(at(3, 0))
  expect Flood(terrain, 6).route_to(at(4, 0)) == [0, 1, 2, 3, 4]
}

test "water slips between two corners" { expect Flood(pictured(["~9", "91"]), 5).is_wet(at(1, 1)) }

test "water runs through a pipe in either direction, but not up to a high end" {
  ends: List<Square> = each([1, 3], [3, 1])
  expect Flood(pictured(["~1921"], joined: ends), 5).route_to(4) == [0, 1, 3, 4]
  expect not Flood(pictured(["~1961"], joined: ends), 5).is_wet(4)
}

test "the route is the shortest one" {
  flood = Flood(pictured(["~111", "1991", "1991", "1111"]), 5)
  expect flood.route_to(at(3, 2)) == [0, 1, 2, at(3, 1), at(3, 2)]
  expect flood.distance_to(at(3, 2)) == 5 + 5 + 7 + 5 and flood.distance_to(at(1, 1)) is none
}
