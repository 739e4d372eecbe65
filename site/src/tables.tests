// Compares the map that a table of heights becomes with the table itself. The model here follows
// README.md, and shares no code with what it checks.
import random

import ./defenses
import ./flood { Flood }
import ./grid { Height, Heights, Square, columns, rows }
import ./plan { Plan }
import ./survey
import ./units { Meters }

// A table is drawn at random from a few heights, so that it's full of ties, gaps and thin banks.
data Draw { width: Width, depth: Depth, seed: u32, extra_heights: List<Height> }
type Width = Int where 2 <= it <= columns
type Depth = Int where 2 <= it <= rows

// An entry's row and column.
type Entry = (Int, Int)
data Model { heights: List<List<Height>>, width: Int, depth: Int }

fn Model.new(draw: Draw) -> Model {
  var rng = random.new(draw.seed), choices: List<Height> = [-100, 0, 1, 100, 190, 400, 400, 400]
  choices.extend(draw.extra_heights)
  heights = List.filled_by(
    draw.depth,
    _ => List<Height>.filled_by(draw.width, _ => choices[rng.below(choices.size)]),
  )
  Model { heights, width: draw.width, depth: draw.depth }
}

fn Model.ground(self) -> Heights {
  lines = @heights.map(row => row.map(height => "{Meters.units(height)}").join(" "))
  survey.read(lines.join("\n")) catch problem { panic("the table was refused: {problem.advice()}") }
}

fn Model.entries(self) -> List<Entry> {
  List.filled_by(@width * @depth, index => (index / @width, index % @width))
}

fn Model.height(self, entry: Entry) -> Height { @heights[entry.0][entry.1] }

// The nearest square, when `count` entries are spaced evenly from the first square to the last.
fn nearest(index: Int, count: Int, squares: Int) -> Int {
  (F64(index * (squares - 1)) / F64(count - 1)).round().to_int() else panic("it's on the map")
}

fn Model.x(self, column: Int) -> Int { nearest(column, @width, columns) }
fn Model.y(self, row: Int) -> Int { nearest(row, @depth, rows) }
fn Model.place(self, entry: Entry) -> Square { @y(entry.0) * columns + @x(entry.1) }

// The entries that the sea reaches, read in the table itself.
fn Model.reached(self, level: Int) -> Set<Entry> {
  var found = Set<Entry>()
  var waiting = @entries().filter(((row, column)) => {
    is_outermost = row == 0 or row == @depth - 1 or column == 0 or column == @width - 1
    is_outermost and @height((row, column)) <= 0
  })

  while waiting.pop() is some((row, column)) {
    if found.has((row, column)) or @height((row, column)) >= level { continue }
    found.add((row, column))
    for next_row in max(row - 1, 0)..min(row + 2, @depth) {
      for next_column in max(column - 1, 0)..min(column + 2, @width) {
        waiting.push((next_row, next_column))
      }
    }
  }

  found
}

// The only levels at which the answer can change: at each height, and a centimeter above it.
fn Model.telling_levels(self) -> Set<Int> {
  Set.of(@heights.flat_map(row => row.flat_map(height => [Int(height), height + 1])))
}

test "each entry is the height at its place on the map" (draw: Draw) {
  model = Model(draw)
  ground = model.ground()
  for entry in model.entries() { expect ground[model.place(entry)] == model.height(entry) }
}

test "the sea reaches an entry's place exactly when it reaches the entry" (draw: Draw) {
  model = Model(draw)
  terrain = defenses.terrain(Plan { name: "Survey", ground: model.ground() })
  for level in model.telling_levels() {
    (flood, reached) = (Flood(terrain, level), model.reached(level))
    for entry in model.entries() {
      expect flood.is_wet(model.place(entry)) == reached.has(entry)
    }
  }
}
