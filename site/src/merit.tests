import ./plan { Drain, Line, Supplies }
import ./testing/fixtures { across, banked_valley_town, point, valley_town }

fn merit(lines: [Line]) -> Merit { Merit(Plan { ..banked_valley_town(), lines }) }

test "a building outweighs all below it, then a full margin does, and then the bags count" {
  (thin, full) = (across(10, 15, 20), across(10, 17, 20))
  (depot, pumps) = (across(30, 39, 20), across(50, 53, 20))
  worst_first = [
    merit([pumps]),
    merit([depot, pumps]),
    merit([thin, across(10, 15, 30)]),
    merit([thin]),
    merit([full]),
    merit([thin, pumps]),
  ]
  for i, one in worst_first {
    for j, other in worst_first { expect one.beats(other) == (i > j) }
  }
}

test "the lists are in the order of priority" {
  var plan = Plan { ..banked_valley_town(), lines: [across(10, 15, 20), across(50, 53, 20)] }
  priority.move(edit plan.buildings, 1, 0)
  expect Merit(plan).is_protected == [false, true, true]
  expect Merit(plan).has_full_margin == [false, false, true]
}

test "a plug only breaks a tie, but its two hours can stop a plan from fitting" {
  supplies = Supplies { bags: 2640, crew: 11, hours_left: 20 }
  closed = Plan { ..valley_town(), lines: [across(10, 15, 20)], supplies }
  drain = Drain { name: "Idle", grate: point(25, 20), outfall: point(25, 43), is_plugged: true }
  plugged = Merit(Plan { ..closed, drains: [drain] })
  expect Merit(closed).beats(plugged)
    and plugged.beats(merit([across(9, 17, 20), across(10, 11, 30)]))
  expect Merit(closed).fits and not plugged.fits
  expect not Merit(Plan { ..closed, supplies: Supplies { bags: 2639 } }).fits
}
