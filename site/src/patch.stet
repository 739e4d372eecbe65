// The ground between four entries of a table of heights, which are at its corners.
import ./flood { Flood }
import ./grid { Height, Heights, Square, column_of, columns, row_of, rows, square_count }

part proofs/patch

// The width and depth are the steps from one corner to the next, so a patch shares each side with
// the one beside it.
pub data Patch {
  west: Size,
  north: Size,
  width: Size,
  depth: Size,
  north_west: Height,
  north_east: Height,
  south_west: Height,
  south_east: Height,
} where west < west + width < columns and north < north + depth < rows

// In a narrow patch a creek's bed runs along a side, so a shared square takes the lower height.
pub fn Patch.lay(self, edit ground: Heights) {
  claim every square in 0..square_count {
    ground[square]
      == if @covers(square) {
        min((old ground)[square], @height_of(square))
      } else {
        (old ground)[square]
      }
  }

  for y in @north..@north + @depth + 1 {
    for x in @west..@west + @width + 1 {
      square = y * columns + x
      ground[square] = min(ground[square], @height_at(x - @west, y - @north))
    }
  }
}

// `east` and `south` are steps from the north-west corner.
fn Patch.height_at(self, east: Int, south: Int) -> Height {
  require 0 <= east <= @width and 0 <= south <= @depth
  claim @is_between_corners(east, south, result)
  claim if @has_creek() and @is_creek_bed(east, south) { result <= max(@north_west, @south_east) }
  claim if @mirrored().has_creek() and @is_creek_bed(@width - east, south) {
    result <= max(@north_east, @south_west)
  }

  (west, north) = (@width - east, @depth - south)
  if @has_creek() { return @creek_height(east, south) }
  if @mirrored().has_creek() { return @mirrored().creek_height(west, south) }
  @mix(west * north, east * north, west * south, east * south)
}

// The average of the corners' heights, with these shares for north-west, north-east and so on.
fn Patch.mix(self, nw: Size, ne: Size, sw: Size, se: Size) -> Height {
  require nw + ne + sw + se > 0
  claim @is_between(nw > 0, ne > 0, sw > 0, se > 0, result)

  total = @north_west * nw + @north_east * ne + @south_west * sw + @south_east * se
  total.floor_div(nw + ne + sw + se)
}

fn Patch.mirrored(self) -> Patch {
  Patch {
    ..self,
    north_west: @north_east,
    north_east: @north_west,
    south_west: @south_east,
    south_east: @south_west,
  }
}

// Water passes from the north-west corner to the south-east one before it can go round by either of
// the others. Mixing all four heights would dam it.
fn Patch.has_creek(self) -> Bool {
  max(@north_west, @south_east) < min(@north_east, @south_west)
}

// The patch is folded along the creek, and a bank rises evenly to each of the other corners. The
// bed is the squares nearest to the fold, where the bank's share goes to the creek's higher end.
fn Patch.creek_height(self, east: Int, south: Int) -> Height {
  require 0 <= east <= @width and 0 <= south <= @depth and @has_creek()
  claim @is_between_corners(east, south, result)
  claim if @is_creek_bed(east, south) { result <= max(@north_west, @south_east) }

  // The fold is where these two are equal.
  (across, down) = (east * @depth, south * @width)
  (start, end) = (@width * @depth - max(across, down), min(across, down))
  bank = (across - down).abs()
  if not @is_creek_bed(east, south) {
    if across > down { @mix(start, bank, 0, end) } else { @mix(start, 0, bank, end) }
  } else if @north_west > @south_east {
    @mix(start + bank, 0, 0, end)
  } else {
    @mix(start, 0, 0, end + bank)
  }
}

fn Patch.is_creek_bed(self, east: Int, south: Int) -> Bool {
  2 * (east * @depth - south * @width).abs() <= max(@width, @depth)
}

pub spec fn Patch.covers(self, square: Square) -> Bool {
  @west <= column_of(square) <= @west + @width and @north <= row_of(square) <= @north + @depth
}

pub spec fn Patch.height_of(self, square: Square) -> Int {
  require @covers(square)

  @height_at(column_of(square) - @west, row_of(square) - @north)
}

// The ground is nowhere higher than the patch.
pub spec fn Patch.is_laid(self, ground: Heights) -> Bool {
  every square in 0..square_count {
    if @covers(square) { ground[square] <= @height_of(square) }
  }
}

// A square on a side lies between just two of the corners, and one at a corner has only that one.
pub spec fn Patch.is_between_corners(self, east: Int, south: Int, height: Int) -> Bool {
  @is_between(
    east < @width and south < @depth,
    east > 0 and south < @depth,
    east < @width and south > 0,
    east > 0 and south > 0,
    height,
  )
}

// The height is neither below nor above all of the chosen corners.
spec fn Patch.is_between(self, nw: Bool, ne: Bool, sw: Bool, se: Bool, height: Int) -> Bool {
  ((nw and @north_west <= height)
      or (ne and @north_east <= height)
      or (sw and @south_west <= height)
      or (se and @south_east <= height))
    and ((nw and @north_west >= height)
      or (ne and @north_east >= height)
      or (sw and @south_west >= height)
      or (se and @south_east >= height))
}

pub spec fn Patch.is_corner(self, square: Square) -> Bool {
  (column_of(square) == @west or column_of(square) == @west + @width)
    and (row_of(square) == @north or row_of(square) == @north + @depth)
}

// Where the patch is below the water level, nothing stops the flood.
pub spec fn Patch.is_open_to(self, flood: Flood) -> Bool {
  every square in 0..square_count {
    if @covers(square) and @height_of(square) < flood.level {
      flood.terrain.heights[square] < flood.level
    }
  }
}

// Any two corners touch in the table, so the water has to get from one to the other on the map.
pub proof fn low_corners_flood_together(patch: Patch, flood: Flood, a: Square, b: Square) {
  require patch.is_open_to(flood) and patch.is_corner(a) and patch.is_corner(b)
  require max(patch.height_of(a), patch.height_of(b)) < flood.level
  claim flood.is_wet(a) == flood.is_wet(b)

  (level, east, south) = (flood.level, patch.width, patch.depth)
  if max(patch.north_west, patch.north_east) < level { along_a_row(patch, flood, east, 0) }
  if max(patch.south_west, patch.south_east) < level { along_a_row(patch, flood, east, south) }
  if max(patch.north_west, patch.south_west) < level { along_a_column(patch, flood, 0, south) }
  if max(patch.north_east, patch.south_east) < level { along_a_column(patch, flood, east, south) }
  if patch.has_creek() and max(patch.north_west, patch.south_east) < level {
    along_a_creek(patch, flood, false, east, south)
  }

  if patch.mirrored().has_creek() and max(patch.north_east, patch.south_west) < level {
    along_a_creek(patch, flood, true, east, south)
  }
}
