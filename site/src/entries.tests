// Page tests that a number that's typed is taken, or refused with its field's limits.
import test_tabs { css }

import ./testing/number_fields { Field, Mistake, WayOut, expect_refused, expect_taken }
import ./testing/readings { answers, refusals, saved_plan }
import ./testing/steps { click_square, enter, open_finished_saltby, open_plan }
import ./towns

with test_tabs

const holds: List<Text> = ["The plan holds", "Total: 3,496 bags"]

test "a water level that can't be read is refused before the plan is printed or downloaded" {
  set_time_limit(2m)

  way_out = each("Print", "Download", "enter")
  tab = open_finished_saltby()
  for text in ["2.40 m", "2,40", "2.405"] {
    tab.type("Water level", text)
    if way_out == "enter" { tab.press("enter") }
    tab.click(if way_out == "Download" { "Download" } else { "Print" })
    expect refusals(tab) == ["Water level must be from 0.10 m to 10.00 m."]
    tab.click("Dismiss")
    for is_printing in [true, false] {
      tab.set_printing(is_printing)
      expect tab.value("Water level") == "1.90" and answers(tab) == holds
      expect tab.is_visible("Every key building is protected, with 1,504 bags left over.")
    }
  }

  tab.type("Safety margin", "50 cm")
  tab.click("Print")
  expect refusals(tab) == ["Safety margin must be from 0.00 m to 1.00 m."]
}

test "a wall's top is refused or taken, though the next click takes its field away" {
  set_time_limit(2m)

  next = each("Sandbags", "Clinic")
  tab = open_finished_saltby()
  for text in ["1.50 m", "1,5"] {
    click_square(tab, 33, 28)
    tab.type("Top of this wall", text)
    tab.click(next)
    expect refusals(tab) == ["Top of this wall must be from -100.00 m to 1000.00 m."]
    expect saved_plan(tab).walls[2].top == 240 and answers(tab) == holds
    tab.click("Dismiss")
  }

  click_square(tab, 33, 28)
  tab.type("Top of this wall", "1.5")
  tab.click(next)
  expect refusals(tab).is_empty() and answers(tab)[0] == "3 of 4 key buildings flooded"
}

test "each field refuses each mistake with its limits, and takes a number that fits" {
  set_time_limit(3m)

  field = Field.all[each(0..Field.all.size)]
  tab = open_plan(towns.saltby())
  for mistake in Mistake.all { expect_refused(tab, field, mistake, :tool) }
  expect_taken(tab, field, :tool)
}

// These are a field of meters, a count, and a field that most clicks take away.
test "however a field is left, its entry is taken, or is refused with its limits and put back" {
  set_time_limit(3m)

  way_out = WayOut.all[each(0..WayOut.all.size)]
  tab = open_plan(towns.saltby())
  for field in [Field.level, :pile, :wall] {
    expect_refused(tab, field, :with_unit, way_out)
    expect_taken(tab, field, way_out)
  }
}

test "the tests above know of every field of a number" {
  tab = open_plan(towns.saltby())
  for field in [Field.wall, :new_walls, :brush] {
    field.bring_up(tab)
    expect tab.count(css("input[inputmode]")) == Field.all.size - 2
  }
}

test "a decimal comma is taken in a language that has one" {
  tab = test_tabs.open_blank_tab()
  tab.set_language("de")
  tab.visit("/")
  enter(tab, "Water level", "2,40")
  expect saved_plan(tab).forecast == 240 and refusals(tab).is_empty()
}
