// What each field takes, and how it refuses the rest. settling.tests has when it does so.
import test_tabs { BrowserTab, css, open_tab }

import ../testing/fixtures { plugged_valley, valley_town_with_lines }
import ../testing/number_fields { Field, Mistake, expect_refused, expect_taken }
import ../testing/readings { answers, gauges, headline, refusals, saved_plan }
import ../testing/steps { enter, open_file, open_finished_saltby, open_plan, pick_from_new }
import ../towns

with test_tabs

test "each field refuses each mistake with its limits, and takes a number that fits" {
  set_time_limit(3m)

  field = Field.all[each(0..Field.all.size)]
  tab = open_plan(towns.saltby())
  for mistake in Mistake.all { expect_refused(tab, field, mistake, :tool) }
  expect_taken(tab, field, :tool)
}

test "the tests know of every field of a number" {
  tab = open_plan(towns.saltby())
  for field in [Field.wall, :new_walls, :brush] {
    field.bring_up(tab)
    expect tab.count(css("input[inputmode]")) == Field.all.size - 2
  }
}

test "a forecast is kept after a reload, and one that's out of range is turned down" {
  tab = open_tab("/")
  tab.type("Water level", "2.13")
  tab.press("enter")
  tab.type("Water level", "19")
  tab.press("enter")
  expect tab.is_visible("Water level must be from 0.10 m to 10.00 m.")
  expect tab.value("Water level") == "2.13"
  tab.reload()
  expect tab.is_visible("Above normal sea level. Bags are stacked to 2.33 m.")
}

fn expect_put_back(tab: BrowserTab, label: Str, texts: [Str], refusal: Str) {
  before = (tab.value(label), saved_plan(tab))
  for text in texts {
    enter(tab, label, text)
    expect refusals(tab) == [refusal] and (tab.value(label), saved_plan(tab)) == before
    tab.click("Dismiss")
  }
}

test "the water level is taken up to its limits, and refused a centimeter beyond them" {
  set_time_limit(2m)

  tab = open_finished_saltby()
  enter(tab, "Water level", "0.1")
  expect tab.value("Water level") == "0.10"
  expect headline(tab) == "The plan holds" and gauges(tab) == ["0", "4.0"]
  enter(tab, "Water level", "10")
  expect tab.value("Water level") == "10.00"
  expect answers(tab) == ["4 of 4 key buildings flooded", "Total: 597,877 bags"]
  refusal = "Water level must be from 0.10 m to 10.00 m."
  expect_put_back(tab, "Water level", ["0.09", "10.01"], refusal)
}

test "the safety margin is taken up to its limits, and refused a centimeter beyond them" {
  set_time_limit(2m)

  tab = open_finished_saltby()
  enter(tab, "Safety margin", "0")
  expect tab.value("Safety margin") == "0.00"
  expect answers(tab) == ["The plan holds", "Total: 1,918 bags"]
  enter(tab, "Safety margin", "1")
  expect tab.value("Safety margin") == "1.00"
  expect answers(tab) == ["10,255 bags short", "Total: 15,255 bags"]
  refusal = "Safety margin must be from 0.00 m to 1.00 m."
  expect_put_back(tab, "Safety margin", ["-0.01", "1.01"], refusal)
}

test "a crew of nobody, or a pile that isn't a number, is turned down" {
  tab = open_plan(plugged_valley())
  enter(tab, "People in the crew", "0")
  enter(tab, "Bags in the pile", "lots")
  expect saved_plan(tab) == plugged_valley() and headline(tab) == "The plan holds"
}

test "each supply is taken up to its limits, and a refusal gives them" {
  set_time_limit(2m)

  (field, low, high, limits) = each(
    ("Bags in the pile", 0, 10_000_000, "0 to 10,000,000"),
    ("Hours until the surge", 1, 240, "1 to 240"),
    ("People in the crew", 1, 10_000, "1 to 10,000"),
    ("Bags an hour each", 1, 200, "1 to 200"),
  )
  tab = open_plan(plugged_valley())
  for taken in [low, high] {
    before = saved_plan(tab)
    enter(tab, field, "{taken}")
    expect saved_plan(tab) != before and tab.value(field) == "{taken}"
  }

  (kept, refusal) = (saved_plan(tab), "{field} must be a whole number from {limits}.")
  for text in ["{low - 1}", "{high + 1}", "2.5", "ten", "ten", "", "99999999999999999999"] {
    expect not tab.is_visible(refusal)
    enter(tab, field, text)
    expect tab.is_visible(refusal) and tab.value(field) == "{high}" and saved_plan(tab) == kept
    expect not tab.has_text(css("body"), "valid")
    tab.click("Dismiss")
  }
}

test "a share is refused outside its limits, and is undone, saved and downloaded" {
  tab = open_plan(valley_town_with_lines(1))
  enter(tab, "Spare bags", "7")
  for text in ["51", "-1", "2.5", "ten"] {
    enter(tab, "Spare bags", text)
    expect tab.is_visible("Spare bags must be a whole number from 0 to 50.")
    expect gauges(tab)[0] == "2,825" and tab.value("Spare bags") == "7"
    tab.click("Dismiss")
  }

  tab.click("Undo")
  expect gauges(tab)[0] == "2,640" and tab.value("Spare bags") == "0" and tab.is_disabled("Undo")
  tab.click("Redo")
  expect gauges(tab)[0] == "2,825"
  tab.reload()
  expect gauges(tab)[0] == "2,825"

  tab.click("Download")
  file = tab.downloads()[0]
  pick_from_new(tab, "An empty shore")
  expect tab.value("Spare bags") == "0"
  open_file(tab, file.text())
  expect gauges(tab)[0] == "2,825" and tab.value("Spare bags") == "7"
  enter(tab, "Hours until the surge", "300")
  expect tab.is_visible("Hours until the surge must be a whole number from 1 to 240.")
}

test "a count may be typed with commas, and its field follows Undo" {
  tab = open_plan(plugged_valley())
  enter(tab, "Bags in the pile", " 5,500 ")
  expect saved_plan(tab).supplies.bags == 5500 and tab.is_focused("Bags in the pile")
  tab.click("Undo")
  expect tab.value("Bags in the pile") == "6000"
}

test "a decimal comma is taken in a language that has one" {
  tab = test_tabs.open_blank_tab()
  tab.set_language("de")
  tab.visit("/")
  enter(tab, "Water level", "2,40")
  expect saved_plan(tab).forecast == 240 and refusals(tab).is_empty()
}

test "the plan's name is trimmed, and a blank one leaves it as it was, with no notice" {
  tab = open_tab("/")
  for text in [" Friday ", "  "] {
    enter(tab, "Plan's name", text)
    expect tab.value("Plan's name") == "Friday" and saved_plan(tab).name == "Friday"
    expect refusals(tab).is_empty() and not tab.is_visible("Dismiss")
  }
}
