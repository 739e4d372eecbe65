// Saving, downloading and opening a plan, and what becomes of one when another takes its place.
import json
import test_tabs { css, open_tab }

import ../plan { Plan }
import ../testing/fixtures { across, valley }
import ../testing/readings { saved_plan }
import ../testing/steps { drag, enter, open_file, open_plan, pick_from_new }
import ../towns

with test_tabs

test "a plan that's downloaded opens again as it was" {
  tab = open_tab("/")
  enter(tab, "Plan's name", "Friday")
  tab.click("Plug Market drain")
  friday = saved_plan(tab)
  tab.click("Download")
  file = tab.downloads()[0]
  expect file.name == "Friday.json"

  tab.click("Clinic")
  pick_from_new(tab, "An empty shore")
  expect tab.is_visible("No building is marked") and tab.value("Plan's name") == "New plan"
  open_file(tab, file.text())
  expect saved_plan(tab) == friday
  tab.click("Undo")
  expect tab.value("Plan's name") == "New plan"
}

test "a file that isn't a whole plan is refused" {
  tab = open_plan(valley())
  text = each(
    "",
    "[1, 2]",
    `{"name":"Short","ground":[1,2,3]}`,
    json.encode(valley()).replace(`"x":14`, `"x":99`),
  )
  open_file(tab, text)
  expect tab.is_visible("That file isn't a plan that was saved from this page.")
  expect saved_plan(tab) == valley()
}

test "a saved plan that's damaged is reported" {
  tab = open_tab("/")
  expect tab.count(css(".alert")) == 0
  tab.store(:local, "plan", "damaged")
  tab.reload()
  expect tab.has_text(css(".alert"), "couldn't be read")
    and tab.value("Plan's name") == "Saltby Harbor"
}

test "a plan that's replaced by the sample town can be had back after a reload" {
  tab = open_plan(valley())
  drag(tab, (9, 30), (21, 30))
  pick_from_new(tab, "The sample town")
  tab.reload()
  pick_from_new(tab, "Back to “Valley”")
  expect saved_plan(tab) == Plan { ..valley(), lines: [across(9, 21, 30)] }
}

test "however a plan is replaced, and however Undo is lost, the plan can be had back" {
  set_time_limit(3m)

  (replacement, mishap) = (each("shore", "sample", "file"), each("reload", "other tab", "more"))
  tab = open_plan(valley())
  match replacement {
    "shore" => pick_from_new(tab, "An empty shore")
    "sample" => pick_from_new(tab, "The sample town")
    else => open_file(tab, json.encode(Plan { ..valley(), name: "Friday" }))
  }

  match mishap {
    "reload" => tab.reload()
    "other tab" => tab.store(:local, "plan", json.encode(Plan { ..towns.saltby(), forecast: 120 }))
    else => {
      for name in ["Saturday", "Sunday"] { open_file(tab, json.encode(Plan { ..valley(), name })) }
      tab.reload()
    }
  }

  expect tab.is_disabled("Undo")
  pick_from_new(tab, "Back to “Valley”")
  expect saved_plan(tab) == valley()
}

test "going back to a plan keeps the one that it replaces, but not a town that nobody changed" {
  tab = open_plan(valley())
  pick_from_new(tab, "The sample town")
  pick_from_new(tab, "An empty shore")
  drag(tab, (9, 30), (21, 30))
  pick_from_new(tab, "Back to “Valley”")
  expect saved_plan(tab) == valley()
  tab.click("New")
  expect tab.texts(css("[role=menuitem]"))
    == ["An empty shore", "The sample town", "Back to “New plan”", "Back to “Valley”"]
}
