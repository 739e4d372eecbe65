// The ways in, both as trails on the map and as a list with the same numbers.
import ../editor
import ../geometry
import ../results
import ../trails
import ../ways { Way }
import ./findings { Finding, Findings }

pub view Leaks() {
  <defs>
    <marker
      id="arrow"
      viewBox="0 0 10 10"
      refX="6"
      refY="5"
      markerWidth="4"
      markerHeight="4"
      orient="auto"
    >
      <path class="arrow" d="M1 1L9 5L1 9Z"/>
    </marker>
  </defs>
  for i, end in results.loose_ends key i {
    spot = geometry.of_square(end.at)
    <circle class="loose-end" cx={spot.x} cy={spot.y} r="23"/>
  }
  for i, way in results.ways_in key i { <Trail way={way}/> }
  for i, way in results.ways_in key i {
    <g class="pin" transform="translate({geometry.of_square(way.leak.at)})">
      <path d="M0 12L-10 27A15 15 0 1 0 10 27Z"/>
      <text y="39">"{i + 1}"</text>
    </g>
  }
}

view Trail(way: Way) {
  live path = geometry.path_through(
    trails.trail(way.route, way.leak.at, results.outcome.flood, results.ground)
  )

  <path class="casing" d={@path}/>
  <path class="trail" d={@path} marker-end="url(#arrow)"/>
}

pub view WaysIn() {
  if results.ways_in.is_empty() { return }

  <Findings class="ways" title="How the water gets in" title_id="ways-title">
    for i, way in results.ways_in key i {
      drain: Size? = if way.leak.cause is :drain(index) { index } else { none }
      <Finding
        heading={way.leak.cause.describe(editor.plan)}
        detail="Reaches {editor.plan.buildings[way.building].name} first"
        drain={drain}
      >
        <span class="numeral" aria-hidden="true">"{i + 1}"</span>
      </Finding>
    }
  </Findings>
}
