// Every field of a number, the mistakes that can be typed in one, and the ways to leave it. The
// limits are written out here, so that a slip in the page's own shows.
import test_tabs { BrowserTab, css }

import ./readings { refusals, saved_plan }
import ./steps { click_square }

// Each field of a number, with one that it takes and the words that refuse the others.
pub table Field | label: Str              | taken: Str | limits: Str {
  level         | "Water level"           | "2.40"     | "from 0.10 m to 10.00 m"
  margin        | "Safety margin"         | "0.55"     | "from 0.00 m to 1.00 m"
  pile          | "Bags in the pile"      | "100"      | "a whole number from 0 to 10,000,000"
  hours         | "Hours until the surge" | "3"        | "a whole number from 1 to 240"
  crew          | "People in the crew"    | "7"        | "a whole number from 1 to 10,000"
  rate          | "Bags an hour each"     | "5"        | "a whole number from 1 to 200"
  spares        | "Spare bags"            | "15"       | "a whole number from 0 to 50"
  wall          | "Top of this wall"      | "1.50"     | "from -100.00 m to 1000.00 m"
  new_walls     | "Top of new walls"      | "1.25"     | "from -100.00 m to 1000.00 m"
  brush         | "Height"                | "-0.75"    | "from -100.00 m to 1000.00 m"
}

pub fn Field.bring_up(self, tab: BrowserTab) {
  tab.click(match self {
    :new_walls => "Wall"
    :brush => "Ground"
    else => "Sandbags"
  })

  if self == :wall { click_square(tab, 33, 28) }
}

// No field takes any of these.
pub table Mistake | text: Str {
  with_unit       | "1 m"
  with_comma      | "0,4"
  too_fine        | "0.505"
  too_large       | "20000000"
  blank           | ""
}

pub type WayOut =
  | enter
  | tab_key
  | tool
  | tap
  | building
  | stretch
  | map
  | finger
  | field
  | handle
  | print
  | download

fn WayOut.take(self, tab: BrowserTab) {
  match self {
    :enter => tab.press("enter")
    :tab_key => tab.press("tab")
    :tool => tab.click("Drain")
    :tap => tab.tap("Drain")
    :building => tab.click("Clinic")
    :stretch => tab.click(css("tbody button", text: "A1"))
    :map => click_square(tab, 34, 20)
    :finger => tab.tap(css("#map"))
    :field => tab.click("Plan's name")
    :handle => tab.click("Move School")
    :print => tab.click("Print")
    :download => tab.click("Download")
  }
}

pub fn expect_refused(tab: BrowserTab, field: Field, mistake: Mistake, way_out: WayOut) {
  field.bring_up(tab)
  before = (tab.value(field.label), saved_plan(tab))
  tab.type(field.label, mistake.text)
  way_out.take(tab)
  expect refusals(tab) == ["{field.label} must be {field.limits}."]
  tab.click("Dismiss")
  field.bring_up(tab)
  expect (tab.value(field.label), saved_plan(tab)) == before
}

pub fn expect_taken(tab: BrowserTab, field: Field, way_out: WayOut) {
  field.bring_up(tab)
  before = saved_plan(tab)
  tab.type(field.label, field.taken)
  way_out.take(tab)
  expect refusals(tab).is_empty()
  field.bring_up(tab)
  expect tab.value(field.label) == field.taken
  expect (saved_plan(tab) == before) == (field is (:new_walls | :brush))
}
