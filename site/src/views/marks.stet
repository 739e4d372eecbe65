// What the map shows of the editing itself.
import ../geometry { unit }
import ../gesture { Toolbox }
import ../grid { Area, Point }
import ../plan { Plan }
import ../things { Grip, Thing }

pub view Selection(plan: Plan, thing: Thing) { <path class="selection" d={outline(plan, thing)}/> }

fn outline(plan: Plan, thing: Thing) -> Text {
  match thing {
    :stretch(line, position) => geometry.path_along(plan.lines[line].span(position))
    :wall(index) => geometry.path_along(plan.walls[index].span)
    :building(index) => path_round(plan.buildings[index].area)
    :drain(index) => {
      drain = plan.drains[index]
      "M{geometry.of_point(drain.grate)}h0M{geometry.of_point(drain.outfall)}h0"
    }
  }
}

fn path_round(area: Area) -> Text {
  corners = [
    (area.west(), area.north()), (area.east(), area.north()), (area.east(), area.south()),
    (area.west(), area.south()),
  ]
  geometry.path_through(corners.map(((x, y)) => geometry.center(x, y))) + "Z"
}

pub view Grips(grips: [Grip]) {
  for i, grip in grips key i {
    if grip.handle is :grate(_) { continue }
    spot = geometry.of_point(grip.point)
    is_bend = grip.handle is :bend(_, _)
    <circle
      class="grip"
      class.bend={is_bend}
      cx={spot.x}
      cy={spot.y}
      r={if is_bend { 6 } else { 9 }}
    />
  }
}

pub view Cursor(point: Point, toolbox: Toolbox) {
  spot = geometry.of_point(point)
  radius = if toolbox.tool == :ground { toolbox.brush.radius } else { 0 }

  <circle class="cursor" cx={spot.x} cy={spot.y} r={(F64(radius) + 0.5) * unit}/>
}
