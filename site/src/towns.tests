import ./estimate { Estimate }
import ./protection

fn flooded(plan: Plan) -> List<Text> {
  statuses = protection.assess(plan).statuses
  var names = List<Text>()
  for i, it in plan.buildings {
    if it.matters and statuses[i] != :protected { names.push(it.name) }
  }

  names
}

test "Saltby can be saved with its own pile, but only by mending both leaks" {
  var plan = saltby()
  low_buildings: List<Text> = ["Clinic", "Care home", "Substation"]
  expect flooded(plan) == low_buildings
  plan.lines[1].corners.push(point(51, 26))
  expect flooded(plan) == low_buildings
  plan.drains[0].is_plugged = true
  expect flooded(plan).is_empty() and Estimate(plan).bags <= plan.supplies.bags
  expect flooded(Plan { ..plan, forecast: 230 }) == low_buildings
}

test "the empty shore has a sea" {
  expect not protection.assess(empty_shore()).flood.terrain.sea.is_empty()
}
