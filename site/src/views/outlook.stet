// How the bags for the same lines grow with the forecast.
import ../editor
import ../estimate { bags_at }
import ../plan { Plan, lowest_forecast }
import ../results
import ../units
import ./axes { Gridline, Scale, bottom, left, right, top, view_box }

// The curve doesn't depend on the forecast, so it isn't worked out again as the slider moves.
live lines_only = Plan { ..editor.plan, forecast: lowest_forecast }
live along = Scale { low: lowest_forecast, high: editor.highest_forecast, start: left, end: right }

live samples = @along.ticks(if @along.high > 500 { 25 } else { 10 })
  .map(level => (level, bags_at(@lines_only, level)))

live reach = estimate.reach_of_pile(@lines_only, @along.high)

fn reach_of_pile() -> Text {
  level = @reach else return "The pile is too small for these lines at any forecast."
  limit = if level == @along.high {
    "{units.meters(level)} and perhaps more"
  } else {
    units.meters(level)
  }

  "The pile builds these lines for a forecast of up to {limit}. The sea may find a way round sooner."
}

pub view Outlook() {
  if editor.plan.lines.is_empty() { return }

  <section class="card stack" aria-labelledby="outlook-title">
    <h2 id="outlook-title">"If the forecast changes"</h2>
    <Curve now={(editor.plan.forecast, results.estimate.bags)} pile={editor.plan.supplies.bags}/>
    <small class="muted reach">{reach_of_pile()}</small>
  </section>
}

view Curve(now: (Int, Int), pile: Int) {
  most = max(max(pile, now.1) * 3 / 2, 100)
  step = axes.tick_step(most)
  up = Scale { low: 0, high: most.round_up(step), start: bottom, end: top }
  curve = "M"
    + visible_part(@samples + [now], up.high)
      .map(((level, bags)) => "{@along.at(level)} {up.at(bags)}")
      .join("L")

  <svg
    viewBox={view_box}
    role="img"
    aria-label="The bags that these lines take at each water level"
  >
    for bags in up.ticks(step) { <Gridline y={up.at(bags)} label={bags.with_commas()}/> }
    for level in @along.ticks(if @along.high > 500 { 200 } else { 50 }) {
      <text class="tick" x={@along.at(level)} y={bottom + 20}>{units.meters(level)}</text>
    }
    <path class="under" d="{curve}H{right}V{bottom}H{left}Z"/>
    <path class="curve" d={curve}/>
    <path class="pile" d="M{left} {up.at(pile)}H{right}"/>
    <text class="pile-label" x={left + 6} y={up.at(pile) - 6}>"The pile: {units.bags(pile)}"</text>
    <circle class="now" cx={@along.at(now.0)} cy={up.at(now.1)} r="5.5"/>
  </svg>
}

// The points in order, cut off where the curve leaves the top of the chart.
fn visible_part(points: [(Int, Int)], most: Int) -> List<(Int, Int)> {
  ordered = points.sorted()
  inside = ordered.filter(((_, bags)) => bags <= most)
  (next_level, next_bags) = ordered.get(inside.size) else return inside
  (level, bags) = inside.last() else return inside
  inside + [(level + (next_level - level) * (most - bags) / (next_bags - bags), most)]
}

expect visible_part([(20, 300), (10, 100), (30, 900)], 200) == [(10, 100), (15, 200)]
