import ./grid { Height, Point, column_of, columns, row_of }
import ./plan { Building, Wall }
import ./review
import ./testing/drawn_towns { drawn_town }
import ./testing/fixtures { drains_through, point, quay_town, slipway_town, span }
import ./testing/model { Model, Place }

fn listed(plan: Plan) -> List<(Doubt, List<Size>)> {
  review.review(plan).cautions.map((doubt, buildings) => (doubt, buildings))
}

fn drained(points: [Point]) -> Plan { Plan { ..quay_town(), drains: drains_through(points) } }

test "of a run of drains that's plugged, only those on the town's side of the plug are in doubt" {
  var plan = drained([point(20, 20), point(20, 37), point(25, 38), point(25, 43)])
  expect listed(plan).is_empty()
  plan.drains[2].is_plugged = true
  expect listed(plan) == [(:open_drain(0), [0]), (:open_drain(1), [0])]
  (plan.drains[1].is_plugged, plan.drains[2].is_plugged) = (true, false)
  expect listed(plan) == [(:open_drain(0), [0])]
  (plan.drains[0].is_plugged, plan.drains[1].is_plugged) = (true, false)
  expect listed(plan).is_empty()
}

test "an edge is in doubt if it's above 0 m and below the water level" {
  var plan = quay_town()
  expect listed(plan).is_empty()
  plan.ground[33] = each<Height>(1, 20, 189)
  expect listed(plan) == [(:low_edge(33), [0])]
  plan.ground[33] = 190
  expect listed(plan).is_empty() and review.review(plan).verdict == :holds
  plan.ground[33] = 0
  expect listed(plan).is_empty() and review.review(plan).verdict == :floods
}

fn school() -> Building {
  Building { name: "School", area: Area { from: point(60, 3), to: point(65, 6) } }
}

test "buildings in one hollow share its lowest edge, though each is nearer to another" {
  var plan = quay_town()
  plan.buildings.push(school())
  (plan.ground[33], plan.ground[62], plan.ground[30 * columns]) = (50, 50, 40)
  expect listed(plan) == [(:low_edge(30 * columns), [0, 1])]
}

fn is_on_slipway_wall(square: Square) -> Bool {
  row_of(square) == 37 and 30 <= column_of(square) <= 33
}

test "a wall is in doubt if it holds the water level, but not its margin" {
  top = each<Height>(190, 209)
  expect listed(slipway_town(top)) is [(:thin_margin(safe, at), [0])]
    and safe == top
    and is_on_slipway_wall(at)
  expect listed(slipway_town(210)).is_empty() and listed(slipway_town(189)).is_empty()
  expect listed(Plan { ..slipway_town(190), freeboard: 0 }).is_empty()
}

test "a pier or a breakwater that's just as high as the wall isn't marked" {
  var plan = slipway_town(200)
  plan.walls.push(Wall { span: each(span(31, 37, 31, 45), span(20, 42, 45, 42)), top: 200 })
  expect listed(plan) is [(:thin_margin(200, at), [0])] and is_on_slipway_wall(at)
}

test "buildings share a thin margin if it's the same place that would let the sea in" {
  var plan = slipway_town(200)
  plan.buildings.push(school())
  expect listed(plan) is [(:thin_margin(200, _), [0, 1])]

  // The school is parted from the clinic, and has a low place of its own in the quay.
  for row in 1..36 { plan.ground[row * columns + 50] = 300 }
  for row in 36..40 { plan.ground[row * columns + 60] = 200 }
  expect listed(plan) is [(:thin_margin(200, at), [0]), (:thin_margin(200, other), [1])]
    and is_on_slipway_wall(at)
    and other == point(60, 39).square()
}

// The key buildings that the sea doesn't reach, by their positions.
fn relied_on(plan: Plan, town: Model) -> List<Size> {
  wet = town.reached(plan.forecast, town.sea)
  List<Size>
    .filled_by(plan.buildings.size, i => i)
    .filter(i => plan.buildings[i].matters and not model.is_wet(plan.buildings[i].area, wet))
}

test "a drain's caution names just the key buildings that the sea would flood from inside it" (
  seed: u32,
) {
  plan = drawn_town(seed)
  (town, given) = (Model(plan), review.review(plan).cautions)
  buildings = relied_on(plan, town)
  for index in 0..plan.drains.size {
    wet = town.reached(plan.forecast, town.sea + [Place.inside(index)])
    expect (given.get(:open_drain(index)) else [])
      == buildings.filter(i => model.is_wet(plan.buildings[i].area, wet))
  }
}

fn given_to(given: Cautions, building: Size) -> List<Doubt> {
  given.keys().filter(doubt => (given.get(doubt) else []).has(building))
}

test "a protected key building that's joined to an edge has one such square marked" (seed: u32) {
  plan = drawn_town(seed)
  (town, given) = (Model(plan), review.review(plan).cautions)
  buildings = relied_on(plan, town)
  for i, building in plan.buildings {
    joined = town.reached(plan.forecast, building.area.squares().map(square => Place.on(square)))
    edges = model.outermost().filter(square => joined.has(:on(square)))
    marks = given_to(given, i).filter(doubt => doubt is :low_edge(_))
    if buildings.has(i) and not edges.is_empty() {
      expect marks is [:low_edge(mark)]
        and edges.has(mark)
        and edges.all(edge => plan.ground[edge] >= plan.ground[mark])
    } else {
      expect marks.is_empty()
    }
  }
}

test "a thin margin is marked where the lowest sea that floods the building gets over" (seed: u32) {
  plan = drawn_town(seed)
  (town, given) = (Model(plan), review.review(plan).cautions)
  buildings = relied_on(plan, town)
  at_margin = town.reached(plan.forecast + plan.freeboard, town.sea)
  for i, building in plan.buildings {
    marks = given_to(given, i).filter(doubt => doubt is :thin_margin(_, _))
    expect marks.size
      == if buildings.has(i) and model.is_wet(building.area, at_margin) { 1 } else { 0 }
    [:thin_margin(safe, at)] = marks else continue
    held = town.reached(safe, town.sea)
    expect not model.is_wet(building.area, held) and town.heights[at] == safe
    expect town.next_to(:on(at)).any(place => held.has(place))

    // The water goes on from there to the building, and not by going back to the sea.
    var mended = copy town
    for place in held {
      if place is :on(square) { mended.heights[square] = grid.highest }
    }

    expect model.is_wet(building.area, mended.reached(safe + 1, [:on(at)]))
  }
}
