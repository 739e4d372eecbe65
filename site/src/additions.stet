// What can be added to a plan: stretches of bags, and plugs.
import ./defenses { is_bagged }
import ./grid { Area, Point, Row, Span, Square, columns, is_on_edge, row_of, rows, square_count }
import ./plan { Drain, Line, Plan }
import ./protection { is_reachable }

// A plug is given by its drain's position in the plan's list.
pub data Additions { spans: List<Span> = [], plugs: List<Size> = [] }

// A sea at this level is to be kept from all of these squares.
pub data Need { level: Int, squares: List<Square> }

// The plan is the same as the base, but for lines after the base's own, and more plugs.
pub spec fn only_adds_to(plan: Plan, base: Plan) -> Bool {
  plan == Plan { ..base, lines: plan.lines, drains: plan.drains }
    and plan.lines.size >= base.lines.size
    and (every i, line in base.lines { plan.lines[i] == line })
    and plan.drains.size == base.drains.size
    and every i, drain in base.drains {
      plan.drains[i] == drain or plan.drains[i] == Drain { ..drain, is_plugged: true }
    }
}

pub fn Additions.added_to(self, plan: Plan) -> Plan {
  claim only_adds_to(result, plan)

  var drains = plan.drains
  for index in @plugs { drains[index].is_plugged = true }
  Plan { ..plan, lines: plan.lines + joined(@spans), drains }
}

// A stretch that starts where another ends carries on that one's line.
fn joined(spans: [Span]) -> List<Line> {
  var lines = List<Line>()
  for span in spans.sorted_by(it => (it.from.x, it.from.y)) {
    if lines.find_where(line => line.corners.last() == span.from) is some(index) {
      lines[index].corners.push(span.to)
    } else {
      lines.push(Line { corners: [span.from, span.to] })
    }
  }

  lines
}

pub fn with_every_plug(plan: Plan) -> Plan {
  Plan { ..plan, drains: plan.drains.map(drain => Drain { ..drain, is_plugged: true }) }
}

// The plan with a line along each row, which puts bags on every square that can take them.
pub fn with_bags_everywhere(plan: Plan) -> Plan {
  claim result == Plan { ..plan, lines: result.lines }
  claim every square in 0..square_count {
    is_bagged(result.lines, square) == not is_on_edge(square)
  }

  lines = List.filled_by(rows - 2, i => along_row(i + 1))
  prove every square in 0..square_count {
    is_on_edge(square) or lines[row_of(square) - 1].covers(square)
  }

  Plan { ..plan, lines }
}

fn along_row(y: Row) -> Line {
  claim every square in 0..square_count {
    result.covers(square) == (row_of(square) == y and not is_on_edge(square))
  }

  Line { corners: [Point { x: 1, y }, Point { x: columns - 2, y }] }
}

// The most that any lines and plugs could do.
pub fn fortified(plan: Plan) -> Plan {
  claim result == Plan { ..plan, lines: result.lines, drains: result.drains }
  claim every drain in result.drains { drain.is_plugged }
  claim every square in 0..square_count {
    is_bagged(result.lines, square) == not is_on_edge(square)
  }

  with_bags_everywhere(with_every_plug(plan))
}

// No lines and plugs at all would keep the forecast from this area.
pub spec fn is_beyond_saving(plan: Plan, area: Area) -> Bool {
  every lines: List<Line> {
    every drains: List<Drain> {
      is_reachable(Plan { ..plan, lines, drains }, plan.forecast, area)
    }
  }
}

pub proof fn nothing_does_more_than_fortifying(plan: Plan, area: Area) {
  claim is_beyond_saving(plan, area) == is_reachable(fortified(plan), plan.forecast, area)
}
