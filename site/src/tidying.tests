import ./cuts
import ./estimate { Estimate }
import ./grid { Height, column_of, row_of }
import ./testing/fixtures { drains_through, key_building, point, span, valley_town }

fn need_of(plan: Plan) -> Need {
  Need { level: plan.forecast, squares: plan.buildings[0].area.squares() }
}

fn tidied_cut(plan: Plan) -> Additions {
  tidied(plan, cuts.cheapest(plan, need_of(plan), cuts.least_plug_price), [need_of(plan)])
}

fn town(height_at: fn(Int, Int) -> Height) -> Plan {
  ground = List<Height>.filled_by(square_count, square => {
    if row_of(square) >= 40 { -100 } else { height_at(column_of(square), row_of(square)) }
  })

  Plan { name: "Town", ground, buildings: [key_building("Hut", point(12, 10), point(13, 11))] }
}

test "stretches are straightened and cut back, and what isn't needed is dropped" {
  plan = Plan { ..valley_town(), drains: drains_through([point(25, 20), point(25, 43)]) }
  spans = [span(5, 20, 12, 22), span(12, 22, 19, 20), span(30, 20, 39, 20)]
  found = tidied(plan, Additions { spans, plugs: [0] }, [need_of(plan)])
  expect found.spans.map(it => (it.from.x, it.to.x, it.square_count())) == [(10, 15, 6)]
  expect found.plugs.is_empty()
}

test "a slanted valley is closed by one slanted stretch, and not by a staircase" {
  plan = town((x, y) => if (x - y).abs() <= 6 and y >= 6 { 100 } else { 300 })
  [only] = tidied_cut(plan).spans else panic("there should be one stretch")
  expect only.from.x != only.to.x and only.from.y != only.to.y
}

test "a ring takes no more bags than the twelve squares round a hut" {
  plan = town((_, _) => 100)
  found = tidied_cut(plan)
  expect found.spans.size == 4 and Estimate(found.added_to(plan)).bags == 12 * 440
}

test "a gap of one square gets a stretch with two ends, and the other end is free" {
  plan = town((x, y) => if y == 20 and x != 12 { 300 } else { 100 })
  found = tidied_cut(plan)
  expect found.spans.map(it => it.square_count()) == [2]
  expect Estimate(found.added_to(plan)).bags == 440
}
