// Page tests of drains that join underground.
import test_tabs { css }

import ./helpers { open_plan, point_at }
import ./plan { Plan, drains_through, point, quay_town }

with test_tabs

test "the sea comes through two drains that meet under the quay, whichever way each is drawn" {
  var drains = drains_through([point(20, 20), point(20, 37), point(25, 43)])
  for edit drain in drains {
    if each(false, true) { (drain.grate, drain.outfall) = (drain.outfall, drain.grate) }
  }

  tab = open_plan(Plan { ..quay_town(), drains })
  expect tab.texts(css(".buildings .badge")) == ["Flooded"]
  expect tab.texts(css(".buildings small")) == ["Water up to 0.90 m deep"]
  expect tab.texts(css(".ways strong")) == ["Up through Drain 1"]
  point_at(tab, 20, 37)
  expect tab.texts(css("output")) == ["Ground 3.00 m, dry"]
}
