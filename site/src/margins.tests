import ./defenses
import ./flood { Flood }
import ./grid { Span }
import ./plan { Line }
import ./protection { first_wet_square }
import ./towns

test "an area is dry at its safe level, and wet a centimeter above it" (
  area: Area,
  span: Span,
  is_plugged: Bool,
) {
  var plan = towns.saltby()
  plan.lines.push(Line { corners: [plan.lines[1].corners[2], span.from, span.to] })
  plan.drains[0].is_plugged = is_plugged
  terrain = defenses.terrain(plan)
  level = SafeLevels(terrain).of_area(area) else panic("Saltby has a sea")
  expect first_wet_square(Flood(terrain, level), area) is none
  expect first_wet_square(Flood(terrain, level + 1), area) is not none
}
