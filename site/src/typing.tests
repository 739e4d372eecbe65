// Page tests of what becomes of an entry that's been typed, when nobody presses Enter.
import test_tabs { BrowserTab, css }

import ./geometry
import ./grid { span }
import ./helpers { open_plan, protected_on_map, saved_plan }
import ./plan { Wall, valley }

with test_tabs

// A finger doesn't take the focus from a field as it lands, though a mouse does.
fn swipe(tab: BrowserTab, from: (Int, Int), to: (Int, Int)) {
  (start, end) = (geometry.center(from.0, from.1), geometry.center(to.0, to.1))
  tab.finger_down(css("#map"), start.x, start.y)
  if from != to { tab.finger_move(css("#map"), end.x, end.y) }
  tab.finger_up()
}

test "a wall that's drawn with a finger has the top that was just typed" {
  tab = open_plan(valley())
  tab.click("Wall")
  tab.type("Top of new walls", "1.2")
  swipe(tab, (9, 30), (21, 30))
  expect saved_plan(tab).walls == [Wall { span: span(9, 30, 21, 30), top: 120 }]
  expect protected_on_map(tab).is_empty()
}
