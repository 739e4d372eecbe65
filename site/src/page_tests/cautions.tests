// The cautions, and the verdict that goes with them.
import test_tabs { BrowserTab, css, open_tab }

import ../plan { Plan }
import ../testing/fixtures { quay_town, slipway_town, with_drain_to_the_quay }
import ../testing/readings { gauges, headline }
import ../testing/steps { drag, enter, open_plan }

with test_tabs

fn cautions(tab: BrowserTab) -> List<Text> { tab.texts(css(".cautions strong, .cautions small")) }

// The square that the one caution is marked on.
fn marked(tab: BrowserTab) -> (Int, Int) {
  [x, y] = ["cx", "cy"].map(
    name => (tab.attribute(css(".caution circle"), name) else "").to_int() else -20
  ) else panic("there are two")
  (x / 20, y / 20)
}

test "the quay town holds, with no caution" {
  tab = open_plan(quay_town())
  expect headline(tab) == "The plan holds" and tab.count(css(".cautions")) == 0
  expect tab.texts(css(".buildings small")) == ["Dry up to a sea of 3.00 m"]
}

test "a drain that ends on the quay is a caution, until it's plugged from there" {
  tab = open_plan(with_drain_to_the_quay())
  expect headline(tab) == "The plan holds, with cautions"
  expect tab.attribute(css(".verdict"), "data-verdict") == "holds_with_cautions"
  expect tab.texts(css(".buildings .badge")) == ["Protected"]
  expect cautions(tab)
    == ["An open drain: Drain 1", "Clinic would flood if the sea were inside it."]
  expect tab.attribute(css(".doubted"), "d") == "M410 410L410 790" and marked(tab).0 == 20
  tab.click("Plug Drain 1")
  expect headline(tab) == "The plan holds" and cautions(tab).is_empty()
  expect gauges(tab) == ["0", "2.0"] and tab.count(css(".caution, .doubted")) == 0
}

test "a low edge is a caution" {
  var plan = quay_town()
  plan.ground[33] = 20
  tab = open_plan(plan)
  expect headline(tab) == "The plan holds, with cautions"
  expect cautions(tab)
    == ["A low edge, at 0.20 m", "Clinic would flood if the sea came from beyond the map."]
  expect marked(tab) == (33, 0) and tab.count(css(".pin, .trail")) == 0
}

test "a wall within the margin says how much it has to spare, and one that's too low floods" {
  tab = open_plan(slipway_town(190))
  expect cautions(tab)
    == ["A thin margin: 0.00 m to spare", "Clinic would flood above a sea of 1.90 m."]
  expect marked(tab) is (30..=33, 37)
  enter(tab, "Safety margin", "0")
  expect headline(tab) == "The plan holds" and cautions(tab).is_empty()
  expect cautions(open_plan(slipway_town(209)))[0] == "A thin margin: 0.19 m to spare"

  low = open_plan(slipway_town(189))
  expect low.is_visible("Floods above a sea of 1.89 m") and cautions(low).is_empty()
}

fn mended_saltby() -> BrowserTab {
  tab = open_tab("/")
  tab.click("Plug Market drain")
  drag(tab, (45, 27), (53, 28))
  tab
}

test "three of Saltby's buildings share a thin margin, which is listed whatever the verdict is" {
  tab = mended_saltby()
  expect headline(tab) == "The plan holds" and gauges(tab)[0] == "3,729"
  enter(tab, "Water level", "1.98")
  expect headline(tab) == "The plan holds" and cautions(tab).is_empty()

  meaning = "Clinic, Care home and Substation would flood above a sea of 2.18 m."
  enter(tab, "Water level", "1.99")
  expect headline(tab) == "The plan holds, with cautions"
  expect cautions(tab) == ["A thin margin: 0.19 m to spare", meaning]
  expect marked(tab) is (52..=57, 10..=19)  // The knoll is at (55, 25).
  enter(tab, "Water level", "2.15")
  expect headline(tab) == "1,716 bags short"
  expect cautions(tab) == ["A thin margin: 0.03 m to spare", meaning]
}

test "a building gets each kind of caution, and each has its number on the map" {
  var plan = Plan { ..slipway_town(200), drains: with_drain_to_the_quay().drains }
  plan.ground[33] = 20
  tab = open_plan(plan)
  expect tab.texts(css(".cautions strong"))
    == ["An open drain: Drain 1", "A low edge, at 0.20 m", "A thin margin: 0.10 m to spare"]
  expect tab.texts(css(".caution")) == ["1", "2", "3"]
  expect tab.texts(css(".diamond")) == ["1", "2", "3"]
}
