// What's suggested, what becomes of each key building, and the promise that comes with its price.
// page_tests/suggesting.tests reads the same figures back from the page.
import ./grid { Height, Point, square_count }
import ./plan { Line, Supplies }
import ./priority
import ./testing/drawn_towns { drawn_saltby, threatened_town }
import ./testing/fixtures {
  across, banked_valley_town, drains_through, key_building, point, valley_town, with_spare,
}
import ./testing/model { Model }
import ./things
import ./towns

fn suggested(plan: Plan, mode: Mode) -> (Suggestion, List<Fate>) {
  :suggested(suggestion, fates) = advise(plan, mode).answer else panic("nothing was suggested")
  (suggestion, fates)
}

// The bags, and the tenths of a crew hour.
fn Suggestion.figures(self) -> (Int, Int) { (@review.estimate.bags, @review.effort.crew_tenths) }

fn with_pile(plan: Plan, bags: plan.BagCount) -> Plan {
  Plan { ..plan, supplies: Supplies { ..plan.supplies, bags } }
}

const all_three: List<Fate> = [:protected, :protected, :protected]

test "the three valleys are closed, and then nothing is better" {
  (suggestion, fates) = suggested(valley_town(), each(Mode.keep, Mode.afresh))
  expect suggestion.added.spans.size == 3 and suggestion.figures() == (8800, 7334)
  expect fates == all_three and suggestion.review.verdict == :holds
  for mode in Mode.all {
    expect advise(suggestion.plan, mode)
      == Advice { mode, answer: :nothing_better(all_three), would_afresh_help: false }
  }
}

test "a building that's too costly is skipped, and those below it are still tried" {
  var plan = with_pile(valley_town(), 5000)
  (two, fates) = suggested(plan, :keep)
  expect two.figures().0 == 4400 and fates == [:protected, :priced(4400, 3667, 3800), :protected]
  expect advise(two.plan, each(Mode.keep, Mode.afresh)).answer == :nothing_better(fates)

  (pumps, least) = suggested(with_pile(plan, 2639), :keep)
  expect pumps.figures().0 == 1760
  expect least == [:priced(2640, 2200, 1761), :priced(4400, 3667, 3521), :protected]

  priority.move(edit plan.buildings, 1, 0)
  (depot, reordered) = suggested(plan, :keep)
  expect depot.figures().0 == 4400
  expect reordered == [:protected, :priced(2640, 2200, 2040), :priced(1760, 1467, 1160)]
}

test "only a drain that matters is plugged, and its two hours count" {
  drains =
    drains_through([point(12, 9), point(12, 43)]) + drains_through([point(25, 20), point(25, 43)])
  (all, _) = suggested(Plan { ..valley_town(), drains }, :keep)
  expect all.added.plugs == [0] and all.figures() == (8800, 7354)

  hurried = Plan { ..valley_town(), supplies: Supplies { bags: 9000, crew: 11, hours_left: 20 } }
  (pumps, fates) = suggested(Plan { ..hurried, drains }, :keep)
  expect pumps.added.plugs.is_empty()
  expect fates == [:priced(2640, 2220, 0), :priced(4400, 3667, 0), :protected]
  (clinic, without_drains) = suggested(hurried, :keep)
  expect clinic.figures() == (2640, 2200)
  expect without_drains == [:protected, :priced(4400, 3667, 0), :priced(1760, 1467, 0)]
}

test "a suggestion leaves room for the spares, both in the pile and in the time" {
  (plan, mode) = (with_spare(valley_town(), 10), each(Mode.keep, Mode.afresh))
  (two, fates) = suggested(plan, mode)
  expect two.figures() == (7744, 6454)
    and fates == [:protected, :protected, :priced(1936, 1613, 680)]

  hurried = Plan { ..plan, supplies: Supplies { ..plan.supplies, crew: 11, hours_left: 20 } }
  (pumps, late) = suggested(hurried, mode)
  expect pumps.figures() == (1936, 1614)
  expect late == [:priced(2904, 2420, 0), :priced(4840, 4033, 0), :protected]
}

test "where the time runs out, the pile is only short as well from its first missing bag" {
  (bags, shortfall) = each((4400, 0), (4399, 1))
  plan = Plan { ..valley_town(), supplies: Supplies { bags, crew: 11, hours_left: 20 } }
  expect suggested(plan, :keep).1[2] == :priced(1760, 1467, shortfall)
}

test "my own lines don't fit if only their spares don't" {
  plan = with_pile(Plan { ..valley_town(), lines: [across(10, 15, 38)] }, 2824)
  expect advise(plan, :keep).answer is :nothing_better(_)
  expect advise(with_spare(plan, 7), :keep).answer is :kept_too_much(2825, _)
}

test "a full margin is had only with bags that no building needs" {
  (thin, fates) = suggested(with_pile(banked_valley_town(), 8800), :keep)
  expect fates == all_three and thin.review.verdict == :holds_with_cautions
  expect thin.review.cautions.keys() is [:thin_margin(200, _)]
  (full, _) = suggested(with_pile(banked_valley_town(), 8900), :keep)
  expect full.figures().0 == 8814 and full.review.verdict == :holds and full.added.spans.size == 3

  // The depot could have the 14 bags that go to the clinic's margin.
  (short, priced) = suggested(with_pile(banked_valley_town(), 5000), :keep)
  expect short.figures().0 == 4414 and priced[1] == :priced(4386, 3655, 3800)
}

test "no line can protect a pier in deep water, and the rest are still protected" {
  var plan = valley_town()
  plan.buildings.insert(0, key_building("Pier", point(60, 41), point(62, 43)))
  (suggestion, fates) = suggested(plan, :keep)
  expect fates == [Fate.hopeless] + all_three and suggestion.figures().0 == 8800
}

test "my own line is kept as it is, unless it doesn't fit" {
  plan = Plan { ..valley_town(), lines: [across(10, 13, 25)] }
  (suggestion, _) = suggested(plan, :keep)
  expect suggestion.plan.lines[0] == plan.lines[0] and suggestion.figures().0 == 8800
  expect not advise(plan, :keep).would_afresh_help

  short = advise(with_pile(plan, 1000), :keep)
  expect short.answer is :kept_too_much(1760, _) and short.would_afresh_help
  expect suggested(with_pile(plan, 1000), :afresh).0.plan.lines.is_empty()
}

test "starting afresh is offered if it frees bags, but not if the plugs alone take too long" {
  wasteful = with_pile(Plan { ..valley_town(), lines: [across(30, 35, 25)] }, 2700)
  stuck = advise(wasteful, :keep)
  expect stuck.answer is :nothing_better(_) and stuck.would_afresh_help

  drains = drains_through([point(12, 9), point(12, 43)])
  late = additions.with_every_plug(Plan {
    ..wasteful,
    drains,
    supplies: Supplies { crew: 1, hours_left: 1 },
  })

  advice = advise(late, each(Mode.keep, Mode.afresh))
  expect advice.answer is :kept_too_much(_, _) and not advice.would_afresh_help
}

test "a plan with no sea or no key building gets no suggestion" {
  mode = each(Mode.keep, Mode.afresh)
  dry = Plan { ..valley_town(), ground: List<Height>.filled(square_count, 100) }
  expect advise(dry, mode).answer == :no_sea
  expect advise(Plan { ..valley_town(), buildings: [] }, mode).answer == :nothing_marked
}

test "Saltby's plan is finished, or is bettered from nothing" {
  (finished, _) = suggested(towns.saltby(), :keep)
  expect finished.added.plugs == [0] and finished.plan.lines[..2] == towns.saltby().lines
  expect finished.added.spans.size <= 3 and finished.figures().0 <= 3498
  mill = towns.saltby().buildings[11].area
  expect not finished.added.spans.any(span => span.squares().any(square => mill.covers(square)))
  (fresh, _) = suggested(towns.saltby(), :afresh)
  expect fresh.added.spans.size <= 6 and fresh.figures().0 <= 3226
  expect finished.review.verdict == :holds and fresh.review.verdict == :holds
}

test "at 2.15 m, the low ground north of Saltby's knoll is closed too" {
  (fresh, _) = suggested(with_pile(Plan { ..towns.saltby(), forecast: 215 }, 6000), :afresh)
  expect fresh.review.verdict == :holds and fresh.added.spans.size <= 8
  expect fresh.figures().0 <= 5793
}

// For each key building in order, whether the model's sea at this level stays out.
fn dry_in_model(plan: Plan, level: Int) -> List<Bool> {
  town = Model(plan)
  reached = town.reached(level, town.sea)
  plan.buildings
    .filter(building => building.matters)
    .sorted_by(building => building.rank)
    .map(building => not model.is_wet(building.area, reached))
}

fn standing_in_model(plan: Plan) -> (List<Bool>, List<Bool>) {
  (dry_in_model(plan, plan.forecast), dry_in_model(plan, plan.crest()))
}

test "in a drawn town, each stretch and plug is needed, and the model agrees with each fate" (
  seed: u32,
  mode: Mode,
) {
  set_time_limit(3m)

  plan = threatened_town(seed)
  :suggested(suggestion, fates) = answer_for(plan, mode) else return
  whole = standing_in_model(suggestion.plan)
  expect fates.map(fate => fate == :protected) == whole.0
  expect fates.map(fate => fate != :hopeless) == dry_in_model(fortified(plan), plan.forecast)
  expect fates.all(fate => fate is not :priced(..=0, ..=0, _))

  base = kept(plan, mode)
  for i in base.lines.size..suggestion.plan.lines.size {
    for position in 0..suggestion.plan.lines[i].corners.size - 1 {
      var less = copy suggestion.plan
      things.remove(edit less, :stretch(i, position))
      expect standing_in_model(less) != whole
    }
  }

  for index in suggestion.added.plugs {
    var less = copy suggestion.plan
    less.drains[index].is_plugged = false
    expect standing_in_model(less) != whole
  }
}

type Corners = List<Point> where 2 <= it.size <= 6

// Drawn corners repeat, double back and lie along the map's rim.
test "any lines of my own get an answer, and a building that can be saved always has its price" (
  corners: Corners,
  mode: Mode,
  is_rich: Bool,
) {
  set_time_limit(3m)

  plan = Plan {
    ..valley_town(),
    lines: [Line { corners }, Line { corners: corners.reversed() }, across(10, 15, 20)],
    supplies: Supplies {
      bags: if is_rich { 10_000_000 } else { 5000 },
      crew: 10_000,
      hours_left: 240,
    },
  }

  match answer_for(plan, mode) {
    :suggested(_, fates) | :nothing_better(fates) => {
      expect fates[0] == :protected and not fates.has(:hopeless)
      expect not is_rich or fates == all_three
    }
    :kept_too_much(bags, _) => expect mode == :keep and bags > plan.supplies.bags
    else => panic("there's a sea, and there are key buildings")
  }
}

test "the extremes of water, margin and square width are planned for" {
  var plan = valley_town()
  (plan.forecast, plan.freeboard) = each((10, 0), (250, 100), (450, 0), (1000, 100))
  plan.square_width = each(50, 2000)
  plan.supplies = Supplies { bags: 10_000_000, crew: 10_000, bags_per_hour: 200, hours_left: 240 }
  match (plan.forecast, answer_for(plan, :keep)) {
    (10, answer) => expect answer == :nothing_better(all_three)
    (250, answer) => expect answer is :suggested(_, fates) and fates == all_three
    (_, answer) => expect answer == :nothing_better([:hopeless, :hopeless, :hopeless])
  }
}

fn fates_for(plan: Plan, mode: Mode) -> List<Fate> {
  match answer_for(plan, mode) {
    :suggested(_, fates) | :nothing_better(fates) => fates
    else => []
  }
}

fn expect_fetching_helps(plan: Plan, mode: Mode, surplus: Int) {
  before = fates_for(plan, mode)
  for place, fate in before {
    :priced(_, _, shortfall) = fate else continue
    bags = plan.supplies.bags + shortfall + surplus
    supplies = Supplies { ..plan.supplies, bags, crew: 10_000, hours_left: 240 }
    after = fates_for(Plan { ..plan, supplies }, mode)

    // The first building whose lot has changed is this one or a higher one, and it has gained.
    first = List
      .filled_by(place + 1, it => it)
      .first_where(it => (before[it] == :protected) != (after[it] == :protected))
    expect first is some(gained) and after[gained] == :protected
  }
}

test "given the time, fetching what's short protects that building or a higher one" (
  seed: u32,
  mode: Mode,
  is_saltby: Bool,
  surplus: u8,
) {
  set_time_limit(3m)

  plan = if is_saltby { drawn_saltby(seed) } else { threatened_town(seed) }
  for more in [0, surplus] { expect_fetching_helps(plan, mode, more) }
}

test "fetching helps in the drawn towns where a price is a close thing" {
  expect_fetching_helps(each(drawn_saltby(356), threatened_town(68), drawn_saltby(301)), :afresh, 0)
}
