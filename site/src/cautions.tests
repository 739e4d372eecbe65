import ./grid { Point }
import ./model { Model, Place, drawn_town }
import ./plan { drains_through, point, quay_town }
import ./review

fn listed(plan: Plan) -> List<(Doubt, List<Size>)> {
  review.review(plan).cautions.map((doubt, buildings) => (doubt, buildings))
}

fn drained(points: [Point]) -> Plan { Plan { ..quay_town(), drains: drains_through(points) } }

test "of a run of drains that's plugged, only those on the town's side of the plug are in doubt" {
  var plan = drained([point(20, 20), point(20, 37), point(25, 38), point(25, 43)])
  expect listed(plan).is_empty()
  plan.drains[2].is_plugged = true
  expect listed(plan) == [(:open_drain(0), [0]), (:open_drain(1), [0])]
  (plan.drains[1].is_plugged, plan.drains[2].is_plugged) = (true, false)
  expect listed(plan) == [(:open_drain(0), [0])]
  (plan.drains[0].is_plugged, plan.drains[1].is_plugged) = (true, false)
  expect listed(plan).is_empty()
}

// The key buildings that the sea doesn't reach, by their positions.
fn relied_on(plan: Plan, town: Model) -> List<Size> {
  wet = town.reached(plan.forecast, town.sea)
  List<Size>
    .filled_by(plan.buildings.size, i => i)
    .filter(i => plan.buildings[i].matters and not model.is_wet(plan.buildings[i].area, wet))
}

test "a drain's caution names just the key buildings that the sea would flood from inside it" (
  seed: u32,
) {
  plan = drawn_town(seed)
  (town, given) = (Model(plan), review.review(plan).cautions)
  buildings = relied_on(plan, town)
  for index in 0..plan.drains.size {
    wet = town.reached(plan.forecast, town.sea + [Place.inside(index)])
    expect (given.get(:open_drain(index)) else [])
      == buildings.filter(i => model.is_wet(plan.buildings[i].area, wet))
  }
}
