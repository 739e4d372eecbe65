// Drains that join underground, and what's said of the water in each.
import test_tabs { BrowserTab, css }

import ../plan { Drain, Plan }
import ../testing/fixtures { across, drains_through, point, quay_town, valley }
import ../testing/steps { open_plan, point_at }

with test_tabs

test "the sea comes through two drains that meet under the quay, whichever way each is drawn" {
  var drains = drains_through([point(20, 20), point(20, 37), point(25, 43)])
  for edit drain in drains {
    if each(false, true) { (drain.grate, drain.outfall) = (drain.outfall, drain.grate) }
  }

  tab = open_plan(Plan { ..quay_town(), drains })
  expect tab.texts(css(".buildings .badge")) == ["Flooded"]
  expect tab.texts(css(".buildings small"))
    == ["Water up to 0.90 m deep", "Floods above a sea of 1.00 m"]
  expect tab.texts(css(".ways strong")) == ["Up through Drain 1"]
  point_at(tab, 20, 37)
  expect tab.texts(css("output")) == ["Ground 3.00 m, dry"]
}

fn flows(tab: BrowserTab) -> List<Text> { tab.texts(css(".drains small")) }

test "a run of three drains is traced through its bends, and a plug in any of them stops it" {
  drains = drains_through([point(20, 20), point(20, 37), point(25, 38), point(25, 43)])
  tab = open_plan(Plan { ..quay_town(), drains })
  expect tab.texts(css(".buildings .badge")) == ["Flooded"]
  expect (tab.attribute(css(".trail"), "d") else "").contains("L510 870L510 770L410 750L410 410L")
  expect flows(tab) == List.filled(3, "The sea runs through it")
  tab.click("Drain {each(1, 2, 3)} is plugged")
  expect tab.texts(css(".buildings .badge")) == ["Protected"]
}

test "a drain that's dry at both ends says so if the sea is in it" {
  drains = drains_through([point(20, 37), point(25, 38), point(25, 43)])
  tab = open_plan(Plan { ..quay_town(), drains })
  expect flows(tab)
    == ["The sea is in it, but both ends are above the water", "One end is above the water"]
  tab.click("Drain 2 is plugged")
  expect flows(tab) == ["The sea doesn't reach either end"]
}

test "each open drain says whether the sea is in it" {
  drains: List<Drain> = [
    Drain { name: "Under the line", grate: point(15, 30), outfall: point(15, 31) },
    Drain { name: "From the hill", grate: point(40, 20), outfall: point(40, 44) },
    Drain { name: "On the bank", grate: point(50, 20), outfall: point(50, 39) },
  ]
  tab = open_plan(Plan { ..valley(), lines: [across(9, 21, 30)], drains })
  expect tab.texts(css(".drains small"))
    == ["The sea runs through it", "One end is above the water", "The sea doesn't reach either end"]
  expect tab.texts(css(".ways strong")) == ["Up through Under the line"]
}
