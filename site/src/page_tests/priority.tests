// The order of the key buildings.
import json
import test_tabs { BrowserTab, css }

import ../plan { Plan }
import ../testing/fixtures { across, valley_town }
import ../testing/readings { saved_plan }
import ../testing/steps { click_square, drag, move_up, open_plan }

with test_tabs

fn names(tab: BrowserTab) -> List<Text> { tab.texts(css(".buildings .name")) }

test "a building is moved by the keys, and the order is saved and undone" {
  tab = open_plan(Plan { ..valley_town(), lines: [across(30, 39, 20)] })
  figures = tab.texts(css(".summary"))
  tab.click("Clinic")
  move_up(tab, "Depot")
  expect names(tab) == ["Depot", "Clinic", "Pumps"] and tab.is_focused("Move Depot")
  expect tab.texts(css(".buildings .badge")) == ["Protected", "Flooded", "Flooded"]
  expect tab.texts(css(".summary")) == figures and tab.value("Building's name") == "Clinic"

  tab.click("Undo")
  expect names(tab) == ["Clinic", "Depot", "Pumps"]
  tab.click("Redo")
  tab.reload()
  expect names(tab) == ["Depot", "Clinic", "Pumps"]
  tab.click("Download")
  expect json.try_decode<Plan>(tab.downloads()[0].body.utf8() else "") == saved_plan(tab)
}

test "a building that's newly marked or drawn goes last" {
  tab = open_plan(valley_town())
  move_up(tab, "Pumps")
  click_square(tab, 12, 11)
  tab.click("Must stay dry")
  tab.click("Must stay dry")
  tab.click("Building")
  drag(tab, (20, 10), (24, 14))
  expect names(tab) == ["Pumps", "Depot", "Clinic", "Building 1"]
}

test "a plan from before there was an order opens as it's listed" {
  tab = open_plan(valley_town())
  earlier = json.encode(valley_town()).replace(`,"rank":0`, "")
  expect not earlier.contains("rank")
  tab.store(:local, "plan", earlier)
  tab.reload()
  expect names(tab) == ["Clinic", "Depot", "Pumps"]
}
