// What the two charts share. These are the edges of the plot, inside its labels.
pub const left = 54
pub const right = 464
pub const top = 10
pub const bottom = 190
pub const view_box = "0 0 488 218"

// Maps the values from `low` to `high` onto the positions from `start` to `end`.
pub data Scale { low: Int, high: Int, start: Int, end: Int } where low < high

// A value that's off the scale is drawn at its edge.
pub fn Scale.at(self, value: Int) -> Int {
  share = F64(value.clamp(@low, @high) - @low) / F64(@high - @low)
  @start + (F64(@end - @start) * share).round().to_int_clamped()
}

pub fn Scale.ticks(self, step: Int) -> List<Int> {
  first = @low.round_up(step)
  List.filled_by((@high - first) / step + 1, i => first + i * step)
}

// A round number that cuts the range into five parts at most.
pub fn tick_step(range: Int) -> Int {
  var power = 1
  while power * 25 < range { power *= 10 }
  [power, 2 * power].first_where(step => step * 5 >= range) else (5 * power)
}

pub view Gridline(y: Int, label: Str) {
  <path d="M{left} {y}H{right}"/>
  <text x={left - 6} y={y}>{label}</text>
}

expect [3, 25, 26, 120, 9000].map(range => tick_step(range)) == [1, 5, 10, 50, 2000]
expect Scale { low: 10, high: 350, start: 0, end: 1 }.ticks(100) == [100, 200, 300]
