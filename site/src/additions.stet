// What can be added to a plan: stretches of bags, and plugs.
import ./grid { Span, Square, columns, nearest_point, rows }
import ./plan { Drain, Line, Plan }

// A plug is given by its drain's position in the plan's list.
pub data Additions { spans: List<Span> = [], plugs: List<Size> = [] }

// A sea at this level is to be kept from all of these squares.
pub data Need { level: Int, squares: List<Square> }

pub fn Additions.added_to(self, plan: Plan) -> Plan {
  var drains = plan.drains
  for index in @plugs { drains[index].is_plugged = true }
  Plan { ..plan, lines: plan.lines + joined(@spans), drains }
}

// A stretch that starts where another ends carries on that one's line.
fn joined(spans: [Span]) -> List<Line> {
  var lines = List<Line>()
  for span in spans.sorted_by(it => (it.from.x, it.from.y)) {
    if lines.find_where(line => line.corners.last() == span.from) is some(index) {
      lines[index].corners.push(span.to)
    } else {
      lines.push(Line { corners: [span.from, span.to] })
    }
  }

  lines
}

pub fn with_every_plug(plan: Plan) -> Plan {
  Plan { ..plan, drains: plan.drains.map(drain => Drain { ..drain, is_plugged: true }) }
}

// The plan with a line along each row, which puts bags on every square that can take them.
pub fn with_bags_everywhere(plan: Plan) -> Plan {
  lines = List.filled_by(rows - 2, i => Line {
    corners: [nearest_point(1, i + 1), nearest_point(columns - 2, i + 1)],
  })

  Plan { ..plan, lines }
}

// The most that any lines and plugs could do.
pub fn fortified(plan: Plan) -> Plan { with_bags_everywhere(with_every_plug(plan)) }
