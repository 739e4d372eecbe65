// Page tests of what becomes of an entry that's been typed, when nobody presses Enter.
import json
import test_tabs { BrowserTab, css }

import ./geometry
import ./plan { Plan, Wall }
import ./testing/fixtures { span, valley }
import ./testing/readings { protected_on_map, saved_plan }
import ./testing/steps { click_square, open_plan }

with test_tabs

// A finger doesn't take the focus from a field as it lands, though a mouse does.
fn swipe(tab: BrowserTab, from: (Int, Int), to: (Int, Int)) {
  (start, end) = (geometry.center(from.0, from.1), geometry.center(to.0, to.1))
  tab.finger_down(css("#map"), start.x, start.y)
  if from != to { tab.finger_move(css("#map"), end.x, end.y) }
  tab.finger_up()
}

test "a wall that's drawn with a finger has the top that was just typed" {
  tab = open_plan(valley())
  tab.click("Wall")
  tab.type("Top of new walls", "1.2")
  swipe(tab, (9, 30), (21, 30))
  expect saved_plan(tab).walls == [Wall { span: span(9, 30, 21, 30), top: 120 }]
  expect protected_on_map(tab).is_empty()
}

test "an entry counts, whatever a finger does next" {
  set_time_limit(3m)

  // Each has a square to click first, and how the entry looks once it's saved.
  (square, field, text, saved) = each(
    ((40, 10), "Water level", "2.8", `"forecast":280`),
    ((40, 10), "Bags in the pile", "777", `"bags":777`),
    ((15, 30), "Top of this wall", "1.2", `"top":120`),
    ((15, 11), "Building's name", "Surgery", `"name":"Surgery"`),
  )
  next = each("draw", "select", "pan", "tool")

  tab = open_plan(Plan { ..valley(), walls: [Wall { span: span(9, 30, 21, 30), top: 250 }] })
  if next == "pan" { tab.click("Adjust") }
  click_square(tab, square.0, square.1)
  tab.type(field, text)
  match next {
    "draw" | "pan" => swipe(tab, (30, 20), (40, 20))
    "select" => swipe(tab, (50, 10), (50, 10))
    else => tab.tap("Drain")
  }

  expect json.encode(saved_plan(tab)).contains(saved)
  expect saved_plan(tab).lines.size == if next == "draw" { 1 } else { 0 }
}

test "a click lands, though the entry before it moves the cards" {
  tab = test_tabs.open_tab("/")
  tab.resize(1366, 1200)
  tab.type("Water level", "0.5")
  tab.click("Market drain")
  expect saved_plan(tab).forecast == 50 and tab.value("Drain's name") == "Market drain"
  expect tab.is_focused("Market drain")
}
