// Page tests that a number that's typed is taken, or refused with its field's limits.
import test_tabs { css }

import ./testing/number_fields { Field, Mistake, WayOut, expect_refused, expect_taken }
import ./testing/readings { answers, finished_saltby_answers, refusals, saved_plan }
import ./testing/steps { click_square, enter, open_finished_saltby, open_plan }
import ./towns

with test_tabs

test "a wall's top is refused or taken, though the next click takes its field away" {
  set_time_limit(2m)

  next = each("Sandbags", "Clinic")
  tab = open_finished_saltby()
  for text in ["1.50 m", "1,5"] {
    click_square(tab, 33, 28)
    tab.type("Top of this wall", text)
    tab.click(next)
    expect refusals(tab) == ["Top of this wall must be from -100.00 m to 1000.00 m."]
    expect saved_plan(tab).walls[2].top == 240 and answers(tab) == finished_saltby_answers
    tab.click("Dismiss")
  }

  click_square(tab, 33, 28)
  tab.type("Top of this wall", "1.5")
  tab.click(next)
  expect refusals(tab).is_empty() and answers(tab)[0] == "3 of 4 key buildings flooded"
}

test "each field refuses each mistake with its limits, and takes a number that fits" {
  set_time_limit(3m)

  field = Field.all[each(0..Field.all.size)]
  tab = open_plan(towns.saltby())
  for mistake in Mistake.all { expect_refused(tab, field, mistake, :tool) }
  expect_taken(tab, field, :tool)
}

// These are a field of meters, a count, and a field that most clicks take away.
test "however a field is left, its entry is taken, or is refused with its limits and put back" {
  set_time_limit(3m)

  way_out = WayOut.all[each(0..WayOut.all.size)]
  tab = open_plan(towns.saltby())
  for field in [Field.level, :pile, :wall] {
    expect_refused(tab, field, :with_unit, way_out)
    expect_taken(tab, field, way_out)
  }
}

test "the tests above know of every field of a number" {
  tab = open_plan(towns.saltby())
  for field in [Field.wall, :new_walls, :brush] {
    field.bring_up(tab)
    expect tab.count(css("input[inputmode]")) == Field.all.size - 2
  }
}

test "a decimal comma is taken in a language that has one" {
  tab = test_tabs.open_blank_tab()
  tab.set_language("de")
  tab.visit("/")
  enter(tab, "Water level", "2,40")
  expect saved_plan(tab).forecast == 240 and refusals(tab).is_empty()
}
