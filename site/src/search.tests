import ./grid { Height, column_of, row_of, square_count }
import ./plan { BagCount, Supplies }
import ./priority
import ./testing/drawn_towns { threatened_town }
import ./testing/fixtures { drains_through, key_building, point, valley_town }

fn best_merit(plan: Plan) -> Merit { Merit(best_for(plan, []).added.added_to(plan)) }

test "a valley is closed for each building that the pile still covers, in any order" {
  var plan = valley_town()
  plan.supplies.bags = each(1759, 1760, 4399, 4400, 6160, 7039, 7040, 8800)
  for index, rank in each([0, 1, 2], [1, 0, 2], [2, 1, 0]) { plan.buildings[index].rank = rank }

  var left: Int = plan.supplies.bags, expected = List<Bool>()
  for index in priority.order(plan.buildings) {
    bags = [2640, 4400, 1760][index]
    expected.push(bags <= left)
    if bags <= left { left -= bags }
  }

  found = best_merit(plan)
  expect found.is_protected == expected and found.bags == plan.supplies.bags - left
}

// A plain at 1 m, with a rim of 3 m and the sea to the south. A square of it takes 440 bags.
fn bay(width: Int, bags: BagCount) -> Plan {
  ground = List<Height>.filled_by(square_count, square => {
    if row_of(square) >= 40 { return -100 }
    if 1 <= column_of(square) <= width and row_of(square) >= 1 { 100 } else { 300 }
  })

  Plan { name: "Bay", ground, supplies: Supplies { bags, crew: 1000 } }
}

test "one line takes the place of two rings that the pile wouldn't cover" {
  huts = [
    key_building("West", point(6, 10), point(7, 11)),
    key_building("East", point(14, 24), point(15, 25)),
  ]
  both = best_merit(Plan { ..bay(20, 8800), buildings: huts })
  expect both.is_protected == [true, true] and both.bags == 8800
  one = best_merit(Plan { ..bay(20, 8799), buildings: huts })
  expect one.is_protected == [true, false] and one.bags == 5280
}

test "a plug gives way to bags only when the crew has no time for it" {
  var plan = Plan { ..valley_town(), drains: drains_through([point(12, 5), point(12, 43)]) }
  plan.buildings.truncate(1)
  for y in 5..8 { plan.ground[point(12, y).square()] = 185 }
  plan.supplies = Supplies { crew: 1, bags_per_hour: 100, hours_left: each(27, 29) }
  found = best_merit(plan)
  expect found.is_protected == [true]
  expect (found.bags, found.plugs)
    == if plan.supplies.hours_left == 29 { (2640, 1) } else { (2680, 0) }
}

fn standing(plan: Plan) -> (List<Bool>, List<Bool>) {
  found = Merit(plan)
  (found.is_protected, found.has_full_margin)
}

test "what's found fits, has nothing to spare, and prices each building that it could add" (
  seed: u32,
) {
  set_time_limit(2m)

  plan = Plan { ..threatened_town(seed), lines: [] }

  Found { added, prices } = best_for(plan, [])
  (best, whole) = (Merit(added.added_to(plan)), standing(added.added_to(plan)))
  expect best.fits
  for span in added.spans {
    spans = added.spans.filter(other => other != span)
    expect span.from != span.to and standing(Additions { ..added, spans }.added_to(plan)) != whole
  }

  for plug in added.plugs {
    plugs = added.plugs.filter(other => other != plug)
    expect standing(Additions { ..added, plugs }.added_to(plan)) != whole
  }

  for place, is_possible in Merit(additions.fortified(plan)).is_protected {
    expect prices.quotes.has(place) == (is_possible and not best.is_protected[place])
    quote = prices.quotes.get(place) else continue
    expect quote.merit.is_protected[place]
      and not quote.merit.fits
      and quote.pile >= quote.merit.bags
    for other, is_protected in best.is_protected {
      expect quote.merit.is_protected[other] >= is_protected
    }
  }
}
