// No square is above its patch, so a way through the table can be followed on the map. No square is
// below all the entries round it, so a route over the map can be followed in the table.
part of relief

// The entry is at this square, or is one of the two or four that the square lies between.
spec fn Table.is_around(self, entry: Entry, square: Square) -> Bool {
  @has(entry)
    and @x(entry.column - 1) < column_of(square) < @x(entry.column + 1)
    and @y(entry.row - 1) < row_of(square) < @y(entry.row + 1)
}

spec fn Table.supports(self, entry: Entry, square: Square, height: Int) -> Bool {
  @is_around(entry, square) and @height(entry) <= height
}

// A square that no patch has lowered yet is too high for any water.
spec fn Table.is_supported(self, square: Square, height: Int) -> Bool {
  height == grid.highest or any entry: Entry { @supports(entry, square, height) }
}

spec fn Table.is_stretched(self, ground: Heights) -> Bool {
  (every row in 0..@depth() - 1 {
    every column in 0..@width() - 1 { @patch(row, column).is_laid(ground) }
  }) and (every square in 0..square_count { @is_supported(square, ground[square]) })
}

proof fn places_are_in_order(table: Table) {
  claim every a in -1..table.width() + 1 {
    every b in a + 1..table.width() + 1 { table.x(a) < table.x(b) }
  }

  claim every a in -1..table.depth() + 1 {
    every b in a + 1..table.depth() + 1 { table.y(a) < table.y(b) }
  }

  claim table.x(0) == 0 and table.x(table.width() - 1) == columns - 1
  claim table.y(0) == 0 and table.y(table.depth() - 1) == rows - 1
}

proof fn patch_is_supported(table: Table, row: Int, column: Int) {
  require 0 <= row < table.depth() - 1 and 0 <= column < table.width() - 1

  spec patch = table.patch(row, column)
  claim every square in 0..square_count {
    if patch.covers(square) { table.is_supported(square, patch.height_of(square)) }
  } by {
    square_is_supported(table, row, column, square, patch.height_of(square))
  }
}

proof fn square_is_supported(table: Table, row: Int, column: Int, square: Square, height: Int) {
  require 0 <= row < table.depth() - 1 and 0 <= column < table.width() - 1

  spec patch = table.patch(row, column)

  require patch.covers(square)
  require patch.is_between_corners(
    column_of(square) - patch.west,
    row_of(square) - patch.north,
    height,
  )

  claim table.is_supported(square, height)

  prove table.supports(Entry { row, column }, square, height)
    or table.supports(Entry { row, column: column + 1 }, square, height)
    or table.supports(Entry { row: row + 1, column }, square, height)
    or table.supports(Entry { row: row + 1, column: column + 1 }, square, height)
}

proof fn alone_at_its_place(table: Table, entry: Entry) {
  require table.has(entry)
  claim every other: Entry {
    if table.is_around(other, table.place(entry)) { other == entry }
  }

  places_are_in_order(table)
}

proof fn place_has_height(table: Table, ground: Heights, entry: Entry) {
  require table.is_stretched(ground) and table.has(entry)
  claim ground[table.place(entry)] == table.height(entry)

  alone_at_its_place(table, entry)
  (row, column) = (min(entry.row, table.depth() - 2), min(entry.column, table.width() - 2))
  is_a_corner(table, row, column, entry)
  prove table.patch(row, column).is_laid(ground)
}

proof fn is_a_corner(table: Table, row: Int, column: Int, entry: Entry) {
  require 0 <= row < table.depth() - 1 and 0 <= column < table.width() - 1
  require row <= entry.row <= row + 1 and column <= entry.column <= column + 1

  spec patch = table.patch(row, column)
  claim patch.is_corner(table.place(entry))
    and patch.height_of(table.place(entry)) == table.height(entry)
}

proof fn terrain_is_bare(plan: Plan, flood: Flood) {
  require has_nothing_built(plan) and is_terrain_of(flood.terrain, plan)
  claim every square in 0..square_count {
    (flood.terrain.heights[square] < flood.level) == (plan.ground[square] < flood.level)
  } by {
    prove defenses.stops_water(plan, flood.level, square) == (plan.ground[square] >= flood.level)
  }
}

proof fn flood_follows_way(table: Table, plan: Plan, flood: Flood, way: [Entry]) {
  require table.is_stretched(plan.ground) and has_nothing_built(plan)
  require is_terrain_of(flood.terrain, plan) and flood.level == plan.forecast
  require table.is_way_in(flood.level, way)
  claim flood.is_wet(table.place(way[way.size - 1]))

  terrain_is_bare(plan, flood)
  to = way[way.size - 1]
  if way.size == 1 {
    place_has_height(table, plan.ground, to)
    places_are_in_order(table)
  } else {
    flood_follows_way(table, plan, flood, way[..way.size - 1])
    from = way[way.size - 2]
    row = min(min(from.row, to.row), table.depth() - 2)
    column = min(min(from.column, to.column), table.width() - 2)
    is_a_corner(table, row, column, from)
    is_a_corner(table, row, column, to)
    prove table.patch(row, column).is_laid(plan.ground)
    low_corners_flood_together(table.patch(row, column), flood, table.place(from), table.place(to))
  }
}

// The table has a way in of so many entries, which ends at one that's round the square.
spec fn Table.leads_to(self, level: Int, square: Square, size: Int) -> Bool {
  any way: List<Entry> {
    @is_way_in(level, way) and way.size == size and @is_around(way[size - 1], square)
  }
}

proof fn way_follows_route(table: Table, plan: Plan, route: [Square]) {
  require table.is_stretched(plan.ground) and has_nothing_built(plan)
  require protection.is_way_in(plan, plan.forecast, route) and route.size <= Size.max_items()

  spec last = route[route.size - 1]
  claim table.leads_to(plan.forecast, last, route.size)

  if route.size > 1 { way_follows_route(table, plan, route[..route.size - 1]) }

  prove every entry: Entry {
    if table.supports(entry, last, plan.ground[last]) {
      table.leads_to(plan.forecast, last, route.size)
    }
  } by {
    if route.size == 1 {
      way_starts(table, plan.forecast, last, entry)
    } else {
      way_goes_on(table, plan.forecast, route[route.size - 2], last, entry, route.size)
    }
  }
}

proof fn way_starts(table: Table, level: Int, square: Square, entry: Entry) {
  require level > 0 and grid.is_on_edge(square) and table.supports(entry, square, 0)
  claim table.leads_to(level, square, 1)

  places_are_in_order(table)
  way_leads_to(table, level, square, [entry])
}

proof fn way_goes_on(table: Table, level: Int, from: Square, to: Square, entry: Entry, size: Size) {
  require table.leads_to(level, from, size - 1)
    and grid.touches(from, to)
    and table.supports(entry, to, level - 1)
  require size <= Size.max_items()
  claim table.leads_to(level, to, size)

  prove every way: List<Entry> {
    if table.is_way_in(level, way)
        and way.size == size - 1
        and table.is_around(way[size - 2], from) {
      table.leads_to(level, to, size)
    }
  } by {
    entries_are_close(table, way[size - 2], from, entry, to)
    longer: List<Entry> = way + [entry]
    way_leads_to(table, level, to, longer)
  }
}

proof fn way_leads_to(table: Table, level: Int, square: Square, way: List<Entry>) {
  require table.is_way_in(level, way) and table.is_around(way[way.size - 1], square)
  require way.size <= Size.max_items()
  claim table.leads_to(level, square, way.size)
}

proof fn entries_are_close(table: Table, a: Entry, from: Square, b: Entry, to: Square) {
  require table.is_around(a, from) and table.is_around(b, to) and grid.touches(from, to)
  claim are_close(a, b)

  // An entry between the two would have its own squares, which would part `from` and `to`.
  prove if a.column + 1 < b.column { table.x(a.column + 1) <= table.x(b.column - 1) }
  prove if a.row + 1 < b.row { table.y(a.row + 1) <= table.y(b.row - 1) }
}
