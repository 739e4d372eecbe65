import ./grid { Height, Point, columns }
import ./model { Model, Place, drawn_town }
import ./plan { Building, drains_through, point, quay_town }
import ./review

fn listed(plan: Plan) -> List<(Doubt, List<Size>)> {
  review.review(plan).cautions.map((doubt, buildings) => (doubt, buildings))
}

fn drained(points: [Point]) -> Plan { Plan { ..quay_town(), drains: drains_through(points) } }

test "of a run of drains that's plugged, only those on the town's side of the plug are in doubt" {
  var plan = drained([point(20, 20), point(20, 37), point(25, 38), point(25, 43)])
  expect listed(plan).is_empty()
  plan.drains[2].is_plugged = true
  expect listed(plan) == [(:open_drain(0), [0]), (:open_drain(1), [0])]
  (plan.drains[1].is_plugged, plan.drains[2].is_plugged) = (true, false)
  expect listed(plan) == [(:open_drain(0), [0])]
  (plan.drains[0].is_plugged, plan.drains[1].is_plugged) = (true, false)
  expect listed(plan).is_empty()
}

test "an edge is in doubt if it's above 0 m and below the water level" {
  var plan = quay_town()
  expect listed(plan).is_empty()
  plan.ground[33] = each<Height>(1, 20, 189)
  expect listed(plan) == [(:low_edge(33), [0])]
  for height in [190, 0] {
    plan.ground[33] = height
    expect listed(plan).is_empty()
  }
}

fn school() -> Building {
  Building { name: "School", area: Area { from: point(60, 3), to: point(65, 6) } }
}

test "buildings in one hollow share its lowest edge, though each is nearer to another" {
  var plan = quay_town()
  plan.buildings.push(school())
  (plan.ground[33], plan.ground[62], plan.ground[30 * columns]) = (50, 50, 40)
  expect listed(plan) == [(:low_edge(30 * columns), [0, 1])]
}

// The key buildings that the sea doesn't reach, by their positions.
fn relied_on(plan: Plan, town: Model) -> List<Size> {
  wet = town.reached(plan.forecast, town.sea)
  List<Size>
    .filled_by(plan.buildings.size, i => i)
    .filter(i => plan.buildings[i].matters and not model.is_wet(plan.buildings[i].area, wet))
}

test "a drain's caution names just the key buildings that the sea would flood from inside it" (
  seed: u32,
) {
  plan = drawn_town(seed)
  (town, given) = (Model(plan), review.review(plan).cautions)
  buildings = relied_on(plan, town)
  for index in 0..plan.drains.size {
    wet = town.reached(plan.forecast, town.sea + [Place.inside(index)])
    expect (given.get(:open_drain(index)) else [])
      == buildings.filter(i => model.is_wet(plan.buildings[i].area, wet))
  }
}

fn doubts_about(given: Cautions, building: Size) -> List<Doubt> {
  given.keys().filter(doubt => (given.get(doubt) else []).has(building))
}

test "a protected key building that's joined to an edge has one such square marked" (seed: u32) {
  plan = drawn_town(seed)
  (town, given) = (Model(plan), review.review(plan).cautions)
  buildings = relied_on(plan, town)
  for i, building in plan.buildings {
    joined = town.reached(plan.forecast, building.area.squares().map(square => Place.on(square)))
    edges = model.outermost().filter(square => joined.has(:on(square)))
    marks = doubts_about(given, i).filter(doubt => doubt is :low_edge(_))
    if buildings.has(i) and not edges.is_empty() {
      expect marks is [:low_edge(mark)]
        and edges.has(mark)
        and edges.all(edge => plan.ground[edge] >= plan.ground[mark])
    } else {
      expect marks.is_empty()
    }
  }
}
