// Page tests that a number that's typed is taken, or refused with its field's limits.
import test_tabs { BrowserTab, css }

import ./testing/steps {
  answers, click_square, enter, open_finished_saltby, open_plan, refusals, saved_plan,
}
import ./towns

with test_tabs

const holds: List<Text> = ["The plan holds", "Total: 3,496 bags"]

test "a water level that can't be read is refused before the plan is printed or downloaded" {
  set_time_limit(2m)

  way_out = each("Print", "Download", "enter")
  tab = open_finished_saltby()
  for text in ["2.40 m", "2,40", "2.405"] {
    tab.type("Water level", text)
    if way_out == "enter" { tab.press("enter") }
    tab.click(if way_out == "Download" { "Download" } else { "Print" })
    expect refusals(tab) == ["Water level must be from 0.10 m to 10.00 m."]
    tab.click("Dismiss")
    for is_printing in [true, false] {
      tab.set_printing(is_printing)
      expect tab.value("Water level") == "1.90" and answers(tab) == holds
      expect tab.is_visible("Every key building is protected, with 1,504 bags left over.")
    }
  }

  tab.type("Safety margin", "50 cm")
  tab.click("Print")
  expect refusals(tab) == ["Safety margin must be from 0.00 m to 1.00 m."]
}

test "a wall's top is refused or taken, though the next click takes its field away" {
  set_time_limit(2m)

  next = each("Sandbags", "Clinic")
  tab = open_finished_saltby()
  for text in ["1.50 m", "1,5"] {
    click_square(tab, 33, 28)
    tab.type("Top of this wall", text)
    tab.click(next)
    expect refusals(tab) == ["Top of this wall must be from -100.00 m to 1000.00 m."]
    expect saved_plan(tab).walls[2].top == 240 and answers(tab) == holds
    tab.click("Dismiss")
  }

  click_square(tab, 33, 28)
  tab.type("Top of this wall", "1.5")
  tab.click(next)
  expect refusals(tab).is_empty() and answers(tab)[0] == "3 of 4 key buildings flooded"
}

test "a square's width that can't be read is refused with its limits" {
  tab = test_tabs.open_tab("/")
  tab.click("Ground")
  tab.click("Enter heights…")
  tab.type("Width of a square, in meters", each("1.35 m", "1,35"))
  tab.click("Apply")
  expect tab.texts(css(".alert")) == ["A square must be from 0.50 m to 20.00 m wide."]
}

// Each field of a number, with one that it takes and the words that refuse the others.
pub table Field | label: Str              | taken: Str | limits: Str {
  level         | "Water level"           | "2.40"     | "from 0.10 m to 10.00 m"
  margin        | "Safety margin"         | "0.55"     | "from 0.00 m to 1.00 m"
  pile          | "Bags in the pile"      | "100"      | "a whole number from 0 to 10,000,000"
  hours         | "Hours until the surge" | "3"        | "a whole number from 1 to 240"
  crew          | "People in the crew"    | "7"        | "a whole number from 1 to 10,000"
  rate          | "Bags an hour each"     | "5"        | "a whole number from 1 to 200"
  spares        | "Spare bags"            | "15"       | "a whole number from 0 to 50"
  wall          | "Top of this wall"      | "1.50"     | "from -100.00 m to 1000.00 m"
  new_walls     | "Top of new walls"      | "1.25"     | "from -100.00 m to 1000.00 m"
  brush         | "Height"                | "-0.75"    | "from -100.00 m to 1000.00 m"
}

fn Field.bring_up(self, tab: BrowserTab) {
  tab.click(match self {
    :new_walls => "Wall"
    :brush => "Ground"
    else => "Sandbags"
  })

  if self == :wall { click_square(tab, 33, 28) }
}

// No field takes any of these.
pub table Mistake | text: Str {
  with_unit       | "1 m"
  with_comma      | "0,4"
  too_fine        | "0.505"
  too_large       | "20000000"
  blank           | ""
}

type WayOut =
  | enter
  | tab_key
  | tool
  | tap
  | building
  | stretch
  | map
  | finger
  | field
  | handle
  | print
  | download

fn WayOut.take(self, tab: BrowserTab) {
  match self {
    :enter => tab.press("enter")
    :tab_key => tab.press("tab")
    :tool => tab.click("Drain")
    :tap => tab.tap("Drain")
    :building => tab.click("Clinic")
    :stretch => tab.click(css("tbody button", text: "A1"))
    :map => click_square(tab, 34, 20)
    :finger => tab.tap(css("#map"))
    :field => tab.click("Plan's name")
    :handle => tab.click("Move School")
    :print => tab.click("Print")
    :download => tab.click("Download")
  }
}

fn expect_refused(tab: BrowserTab, field: Field, mistake: Mistake, way_out: WayOut) {
  field.bring_up(tab)
  before = (tab.value(field.label), saved_plan(tab))
  tab.type(field.label, mistake.text)
  way_out.take(tab)
  expect refusals(tab) == ["{field.label} must be {field.limits}."]
  tab.click("Dismiss")
  field.bring_up(tab)
  expect (tab.value(field.label), saved_plan(tab)) == before
}

fn expect_taken(tab: BrowserTab, field: Field, way_out: WayOut) {
  field.bring_up(tab)
  before = saved_plan(tab)
  tab.type(field.label, field.taken)
  way_out.take(tab)
  expect refusals(tab).is_empty()
  field.bring_up(tab)
  expect tab.value(field.label) == field.taken
  expect (saved_plan(tab) == before) == (field is (:new_walls | :brush))
}

test "each field refuses each mistake with its limits, and takes a number that fits" {
  set_time_limit(3m)

  field = Field.all[each(0..Field.all.size)]
  tab = open_plan(towns.saltby())
  for mistake in Mistake.all { expect_refused(tab, field, mistake, :tool) }
  expect_taken(tab, field, :tool)
}

// These are a field of meters, a count, and a field that most clicks take away.
test "however a field is left, its entry is taken, or is refused with its limits and put back" {
  set_time_limit(3m)

  way_out = WayOut.all[each(0..WayOut.all.size)]
  tab = open_plan(towns.saltby())
  for field in [Field.level, :pile, :wall] {
    expect_refused(tab, field, :with_unit, way_out)
    expect_taken(tab, field, way_out)
  }
}

test "the tests above know of every field of a number" {
  tab = open_plan(towns.saltby())
  for field in [Field.wall, :new_walls, :brush] {
    field.bring_up(tab)
    expect tab.count(css("input[inputmode]")) == Field.all.size - 2
  }
}

test "a decimal comma is taken in a language that has one" {
  tab = test_tabs.open_blank_tab()
  tab.set_language("de")
  tab.visit("/")
  enter(tab, "Water level", "2,40")
  expect saved_plan(tab).forecast == 240 and refusals(tab).is_empty()
}
