// Compares the map that a table of heights becomes with the table itself. The model here follows
// README.md, and shares no code with what it checks.
import random

import ./defenses
import ./flood { Flood }
import ./grid { Area, Height, Heights, Square, columns, rows, square_count }
import ./margins { SafeLevels }
import ./plan { Plan }
import ./survey
import ./units { Meters }

// A table is drawn at random from a few heights, so that it's full of ties, gaps and thin banks.
data Draw { width: Width, depth: Depth, seed: u32, extra_heights: List<Height> }
type Width = Int where 2 <= it <= columns
type Depth = Int where 2 <= it <= rows
type FineMeters = Decimal(3)

// An entry's row and column.
type Entry = (Int, Int)
data Model { heights: List<List<Height>>, width: Int, depth: Int }

fn Model.new(draw: Draw) -> Model {
  var rng = random.new(draw.seed), choices: List<Height> = [-100, 0, 1, 100, 190, 400, 400, 400]
  choices.extend(draw.extra_heights)
  heights = List.filled_by(
    draw.depth,
    _ => List<Height>.filled_by(draw.width, _ => choices[rng.below(choices.size)]),
  )
  Model { heights, width: draw.width, depth: draw.depth }
}

fn Model.ground(self) -> Heights {
  lines = @heights.map(row => row.map(height => "{Meters.units(height)}").join(" "))
  survey.read(lines.join("\n")) catch problem { panic("the table was refused: {problem.advice()}") }
}

fn Model.entries(self) -> List<Entry> {
  List.filled_by(@width * @depth, index => (index / @width, index % @width))
}

fn Model.height(self, entry: Entry) -> Height { @heights[entry.0][entry.1] }

// The nearest square, when `count` entries are spaced evenly from the first square to the last.
fn nearest(index: Int, count: Int, squares: Int) -> Int {
  (F64(index * (squares - 1)) / F64(count - 1)).round().to_int() else panic("it's finite")
}

fn Model.x(self, column: Int) -> Int { nearest(column, @width, columns) }
fn Model.y(self, row: Int) -> Int { nearest(row, @depth, rows) }
fn Model.place(self, entry: Entry) -> Square { @y(entry.0) * columns + @x(entry.1) }

// The entry that's at a square, or else the two or four that the square lies between.
fn Model.around(self, square: Square) -> List<Entry> {
  (x, y) = (square % columns, square / columns)
  var found = List<Entry>()
  for row in 0..@depth {
    if not (@y(row - 1) < y < @y(row + 1)) { continue }
    for column in 0..@width {
      if @x(column - 1) < x < @x(column + 1) { found.push((row, column)) }
    }
  }

  found
}

// The entries that the sea reaches, read in the table itself.
fn Model.reached(self, level: Int) -> Set<Entry> {
  var found = Set<Entry>()
  var waiting = @entries().filter(((row, column)) => {
    is_outermost = row == 0 or row == @depth - 1 or column == 0 or column == @width - 1
    is_outermost and @height((row, column)) <= 0
  })

  while waiting.pop() is some((row, column)) {
    if found.has((row, column)) or @height((row, column)) >= level { continue }
    found.add((row, column))
    for next_row in max(row - 1, 0)..min(row + 2, @depth) {
      for next_column in max(column - 1, 0)..min(column + 2, @width) {
        waiting.push((next_row, next_column))
      }
    }
  }

  found
}

fn Model.floods(self, ground: Heights, area: Area, level: Int) -> Bool {
  reached = @reached(level)
  area.squares()
    .any(square => ground[square] < level and @around(square).any(entry => reached.has(entry)))
}

// The only levels at which the answer can change: at each height, and a centimeter above it.
fn Model.telling_levels(self) -> Set<Int> {
  Set.of(@heights.flat_map(row => row.flat_map(height => [Int(height), height + 1])))
}

test "each entry is the height at its place on the map" (draw: Draw) {
  model = Model(draw)
  ground = model.ground()
  for entry in model.entries() { expect ground[model.place(entry)] == model.height(entry) }
}

test "the places are evenly spaced, at every width and every depth" {
  for width in 2..=columns {
    model = Model(Draw { width, depth: min(width, rows), seed: 1, extra_heights: [] })
    ground = model.ground()
    for entry in model.entries() { expect ground[model.place(entry)] == model.height(entry) }
  }
}

test "the sea reaches an entry's place exactly when it reaches the entry" (draw: Draw) {
  model = Model(draw)
  terrain = defenses.terrain(Plan { name: "Survey", ground: model.ground() })
  for level in model.telling_levels() {
    (flood, reached) = (Flood(terrain, level), model.reached(level))
    for entry in model.entries() {
      expect flood.is_wet(model.place(entry)) == reached.has(entry)
    }
  }
}

// This model's heights are in millimeters, and many lie close to 0 m or to a water level.
test "a table that's finer than the map floods just as its own heights say" (draw: Draw) {
  var rng = random.new(draw.seed), model = Model(draw)
  for edit row in model.heights {
    for edit height in row { height = height.clamp(-100, 400) * 10 + rng.below(19) - 9 }
  }

  lines = model.heights.map(row => row.map(height => "{FineMeters.units(height)}").join(" "))
  terrain = defenses.terrain(Plan { name: "Survey", ground: survey.read(lines.join("\n")) })
  for level in [99, 100, 101, 189, 190, 191, 399, 400, 401] {
    (flood, reached) = (Flood(terrain, level), model.reached(level * 10))
    for entry in model.entries() {
      expect flood.is_wet(model.place(entry)) == reached.has(entry)
    }
  }
}

test "a square is no lower or higher than the entries round it" (draw: Draw) {
  model = Model(draw)
  for square, height in model.ground() {
    heights = model.around(square).map(entry => model.height(entry))
    expect heights.any(other => other <= height) and heights.any(other => other >= height)
  }
}

// A building can stand anywhere, so stretching mustn't leave a dry hollow or a stray pool for it.
test "low ground between entries floods just when one of those entries does" (draw: Draw) {
  model = Model(draw)
  ground = model.ground()
  terrain = defenses.terrain(Plan { name: "Survey", ground })
  around = List.filled_by(square_count, square => model.around(square))
  for level in model.telling_levels() {
    (flood, reached) = (Flood(terrain, level), model.reached(level))
    for square, entries in around {
      expect flood.is_wet(square)
        == (ground[square] < level and entries.any(entry => reached.has(entry)))
    }
  }
}

test "the sea that a building would stand is the one that the table gives" (
  draw: Draw,
  area: Area,
) {
  model = Model(draw)
  ground = model.ground()
  safe_level = SafeLevels(defenses.terrain(Plan { name: "Survey", ground })).of_area(area)
  if safe_level is some(level) {
    expect not model.floods(ground, area, level) and model.floods(ground, area, level + 1)
  } else {
    expect model.reached(grid.highest + 1).is_empty()
  }
}

test "the ground only rises or only falls from one entry to the next" (draw: Draw) {
  model = Model(draw)
  ground = model.ground()
  for (row, column) in model.entries() {
    here = model.place((row, column))
    if column > 0 {
      expect is_slope(ground, model.place((row, column - 1)), here, 1)
    }

    if row > 0 {
      expect is_slope(ground, model.place((row - 1, column)), here, columns)
    }
  }
}

fn is_slope(ground: Heights, from: Square, to: Square, step: Int) -> Bool {
  heights = List.filled_by((to - from) / step + 1, index => ground[from + index * step])
  heights == heights.sorted() or heights == heights.sorted().reversed()
}
