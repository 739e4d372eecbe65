// Low corners are joined along a side or a creek, one square at a time.
part of patch

spec fn Patch.square_at(self, east: Int, south: Int) -> Int {
  (@north + south) * columns + @west + east
}

proof fn along_a_row(patch: Patch, flood: Flood, east: Int, south: Int) {
  require patch.is_open_to(flood) and 0 <= east <= patch.width
  require (south == 0 and max(patch.north_west, patch.north_east) < flood.level)
    or (south == patch.depth and max(patch.south_west, patch.south_east) < flood.level)
  claim flood.is_wet(patch.square_at(east, south)) == flood.is_wet(patch.square_at(0, south))

  if east > 0 {
    along_a_row(patch, flood, east - 1, south)
    low_neighbors_flood_together(patch, flood, east - 1, south, east, south)
  }
}

proof fn along_a_column(patch: Patch, flood: Flood, east: Int, south: Int) {
  require patch.is_open_to(flood) and 0 <= south <= patch.depth
  require (east == 0 and max(patch.north_west, patch.south_west) < flood.level)
    or (east == patch.width and max(patch.north_east, patch.south_east) < flood.level)
  claim flood.is_wet(patch.square_at(east, south)) == flood.is_wet(patch.square_at(east, 0))

  if south > 0 {
    along_a_column(patch, flood, east, south - 1)

    // A side is nowhere higher than its higher end.
    low_neighbors_flood_together(patch, flood, east, south - 1, east, south)
  }
}

proof fn along_a_creek(patch: Patch, flood: Flood, is_mirrored: Bool, east: Int, south: Int) {
  spec creek = if is_mirrored { patch.mirrored() } else { patch }

  require patch.is_open_to(flood) and 0 <= east <= patch.width and 0 <= south <= patch.depth
  require creek.has_creek() and max(creek.north_west, creek.south_east) < flood.level
  require patch.is_creek_bed(east, south)

  claim flood.is_wet(patch.square_at(patch.flip(is_mirrored, east), south))
    == flood.is_wet(patch.square_at(patch.flip(is_mirrored, 0), 0))

  decreases east + south

  if east + south > 0 {
    (next_east, next_south) = patch.upstream(east, south)
    along_a_creek(patch, flood, is_mirrored, next_east, next_south)
    low_neighbors_flood_together(
      patch,
      flood,
      patch.flip(is_mirrored, next_east),
      next_south,
      patch.flip(is_mirrored, east),
      south,
    )
  }
}

spec fn Patch.flip(self, is_mirrored: Bool, east: Int) -> Int {
  if is_mirrored { @width - east } else { east }
}

// The bed has no breaks: this is a square of it that's a step nearer to the north-west corner.
spec fn Patch.upstream(self, east: Int, south: Int) -> (Int, Int) {
  require 0 <= east <= @width
    and 0 <= south <= @depth
    and east + south > 0
    and @is_creek_bed(east, south)
  claim result.0 >= 0 and result.1 >= 0 and @is_creek_bed(result.0, result.1)

  if east > 0 and @is_creek_bed(east - 1, south) { return (east - 1, south) }
  if south > 0 and @is_creek_bed(east, south - 1) { return (east, south - 1) }
  (east - 1, south - 1)
}

proof fn low_neighbors_flood_together(
  patch: Patch,
  flood: Flood,
  east: Int,
  south: Int,
  next_east: Int,
  next_south: Int,
) {
  require patch.is_open_to(flood)
  require 0 <= east <= patch.width and 0 <= south <= patch.depth
  require 0 <= next_east <= patch.width and 0 <= next_south <= patch.depth
  require (east - next_east).abs() <= 1 and (south - next_south).abs() <= 1
  require max(patch.height_at(east, south), patch.height_at(next_east, next_south)) < flood.level
  claim flood.is_wet(patch.square_at(east, south))
    == flood.is_wet(patch.square_at(next_east, next_south))
}
