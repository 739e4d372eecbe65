// Page tests of what becomes of a plan when another takes its place.
import test_tabs { BrowserTab }

import ./helpers { drag, open_plan, saved_plan }
import ./plan { across, valley }

with test_tabs

fn pick_from_new(tab: BrowserTab, item: Str) {
  tab.click("New")
  tab.click(item)
}

test "a plan that's replaced by the sample town can be had back after a reload" {
  tab = open_plan(valley())
  drag(tab, (9, 30), (21, 30))
  pick_from_new(tab, "The sample town")
  tab.reload()
  pick_from_new(tab, "Back to “Valley”")
  expect saved_plan(tab) == Plan { ..valley(), lines: [across(9, 21, 30)] }
}
