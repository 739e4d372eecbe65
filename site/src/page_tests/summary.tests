// The verdict and the totals.
import test_tabs { css }

import ../grid { Area, Height, square_count }
import ../plan { Building, Plan, Supplies }
import ../testing/fixtures { plugged_valley, point, valley }
import ../testing/readings { gauges, headline, protected_on_map, saved_plan }
import ../testing/steps { enter, open_plan }

with test_tabs

test "the totals are the bags, and the hours to lay them and plug the drain" {
  tab = open_plan(plugged_valley())
  expect headline(tab) == "The plan holds"
  expect tab.is_visible("Every key building is protected, with 4,460 bags left over.")
  expect gauges(tab) == ["1,540", "130.4"]
  expect tab.texts(css(".note")) == ["of 6,000 in the pile", "5.5 of 24 h, with 24 people"]
}

test "the plan stops holding at the first bag or hour that's missing" {
  tab = open_plan(plugged_valley())
  enter(tab, "Bags in the pile", "1540")
  expect headline(tab) == "The plan holds" and tab.count(css(".over")) == 0
  enter(tab, "Bags in the pile", "1539")
  expect headline(tab) == "1 bag short" and tab.texts(css(".over dt")) == ["Sandbags"]

  enter(tab, "Bags in the pile", "2000")
  enter(tab, "Bags an hour each", "10")
  enter(tab, "People in the crew", "13")
  enter(tab, "Hours until the surge", "12")
  expect headline(tab) == "The plan holds"
  enter(tab, "People in the crew", "12")
  expect headline(tab) == "1.0 hours too late" and tab.texts(css(".over dt")) == ["Crew hours"]
}

test "a plan that's short is only told that its lines would hold if they would" {
  tab = open_plan(Plan { ..plugged_valley(), supplies: Supplies { bags: 1000, crew: 1 } })
  tab.click("Drain is plugged")
  expect headline(tab) == "1 of 1 key building flooded"
  expect not tab.has_text(css(".verdict"), "would hold")

  tab.click("Drain is plugged")
  expect headline(tab) == "540 bags short" and tab.has_text(css(".verdict"), "the pile won't build")
  enter(tab, "Bags in the pile", "1540")
  expect headline(tab) == "106.4 hours too late"
  expect tab.has_text(css(".verdict"), "the crew can't finish")
}

test "the forecast and the margin both add courses" {
  tab = open_plan(plugged_valley())
  tab.type("Try a water level", "160")
  expect gauges(tab)[0] == "2,054"
  enter(tab, "Safety margin", "0.11")
  expect gauges(tab)[0] == "2,640"
  tab.click("Undo")
  tab.click("Undo")
  expect saved_plan(tab) == plugged_valley()
}

test "only the buildings that matter are counted" {
  expect headline(test_tabs.open_tab("/")) == "3 of 4 key buildings flooded"
}

test "a plan with no sea or no buildings isn't said to hold" {
  dry = open_plan(Plan { ..valley(), ground: List<Height>.filled(square_count, 100) })
  expect headline(dry) == "This map has no sea" and protected_on_map(dry).is_empty()
  expect dry.texts(css(".buildings small")) == ["There's no sea to check against"]
  expect headline(open_plan(Plan { ..valley(), buildings: [] })) == "No building is marked"

  var unmarked = plugged_valley()
  unmarked.buildings[0].matters = false
  expect headline(open_plan(unmarked)) == "No building is marked"
}

test "each key building says how deep it floods, or how high a sea it would stand" {
  var plan = plugged_valley()
  plan.ground[point(16, 12).square()] = 80
  plan.buildings.insert(0, Building {
    name: "Shed",
    area: Area { from: point(11, 35), to: point(12, 36) },
    matters: false,
  })

  plan.buildings.push(Building {
    name: "School",
    area: Area { from: point(30, 5), to: point(35, 8) },
  })

  tab = open_plan(plan)
  expect tab.texts(css(".buildings .name")) == ["Clinic", "School"]
  expect tab.texts(css(".buildings small"))
    == ["Dry up to a sea of 1.60 m", "Dry up to a sea of 4.00 m"]
  tab.click("Drain is plugged")
  expect tab.texts(css(".buildings .badge")) == ["Flooded", "Protected"]
  expect tab.texts(css(".buildings small"))
    == ["Water up to 0.70 m deep", "Floods above a sea of 1.00 m", "Dry up to a sea of 4.00 m"]
  expect tab.texts(css(".drains label")) == ["Open"] and gauges(tab)[1] == "128.4"
  tab.click("School")
  expect tab.value("Building's name") == "School"
}
