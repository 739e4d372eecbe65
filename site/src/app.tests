import json
import test_tabs { css, open_tab }

import ./testing/fixtures { valley }
import ./testing/readings { saved_plan }
import ./testing/steps { enter, open_file, open_plan, pick_from_new }

with test_tabs

test "the map shows which buildings the forecast floods" {
  tab = open_tab("/")
  expect tab.texts(css(".matters[data-status=flooded]")) == ["Clinic", "Care home", "Substation"]
  tab.type("Try a water level", "50")
  expect tab.count(css(".matters[data-status=protected]")) == 4
  expect tab.value("Water level") == "0.50"
}

test "a plan that's downloaded opens again as it was" {
  tab = open_tab("/")
  enter(tab, "Plan's name", "Friday")
  tab.click("Plug Market drain")
  friday = saved_plan(tab)
  tab.click("Download")
  file = tab.downloads()[0]
  expect file.name == "Friday.json"

  tab.click("Clinic")
  pick_from_new(tab, "An empty shore")
  expect tab.is_visible("No building is marked") and tab.value("Plan's name") == "New plan"
  open_file(tab, file.text())
  expect saved_plan(tab) == friday
  tab.click("Undo")
  expect tab.value("Plan's name") == "New plan"
}

test "a file that isn't a whole plan is refused" {
  tab = open_plan(valley())
  text = each(
    "",
    "[1, 2]",
    `{"name":"Short","ground":[1,2,3]}`,
    json.encode(valley()).replace(`"x":14`, `"x":99`),
  )
  open_file(tab, text)
  expect tab.is_visible("That file isn't a plan that was saved from this page.")
  expect saved_plan(tab) == valley()
}

test "a saved plan that's damaged is reported" {
  tab = open_tab("/")
  expect tab.count(css(".alert")) == 0
  tab.store(:local, "plan", "damaged")
  tab.reload()
  expect tab.has_text(css(".alert"), "couldn't be read")
    and tab.value("Plan's name") == "Saltby Harbor"
}

test "shortcuts pick tools, but not from behind the help" {
  tab = open_tab("/")
  tab.press("d")
  tab.click("Help")
  tab.press("w")
  tab.click("Close")
  expect tab.texts(css(".tools [aria-pressed=true]")) == ["Drain"]
}

test "random use never breaks the page" {
  set_time_limit(3m)
  open_tab("/").run_random_steps(80)
}

test "the page fits a phone, and the whole map and its strip fit a laptop" {
  tab = open_tab("/")
  tab.click("Ground")
  tab.resize(360, 740)
  expect not tab.overflows_horizontally(css("html"))
  tab.resize(1366, 720)
  tab.click("Sandbags")
  strip = tab.bounding_box(css(".inspector"))
  expect strip.y + strip.height <= 722.0
}
