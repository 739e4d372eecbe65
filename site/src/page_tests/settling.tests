// An entry is taken or refused however its field is left. printing.tests covers printouts.
import json
import test_tabs { BrowserTab, css }

import ../geometry
import ../plan { Plan, Wall }
import ../testing/fixtures { span, valley }
import ../testing/number_fields { Field, WayOut, expect_refused, expect_taken }
import ../testing/readings {
  answers, finished_saltby_answers, protected_on_map, refusals, saved_plan,
}
import ../testing/steps { click_square, drag, open_finished_saltby, open_plan }
import ../towns

with test_tabs

// A finger doesn't take the focus from a field as it lands, though a mouse does.
fn swipe(tab: BrowserTab, from: (Int, Int), to: (Int, Int)) {
  (start, end) = (geometry.center(from.0, from.1), geometry.center(to.0, to.1))
  tab.finger_down(css("#map"), start.x, start.y)
  if from != to { tab.finger_move(css("#map"), end.x, end.y) }
  tab.finger_up()
}

// These are a field of meters, a count, and a field that most clicks take away.
test "however a field is left, its entry is taken, or is refused with its limits and put back" {
  set_time_limit(3m)

  way_out = WayOut.all[each(0..WayOut.all.size)]
  tab = open_plan(towns.saltby())
  for field in [Field.level, :pile, :wall] {
    expect_refused(tab, field, :with_unit, way_out)
    expect_taken(tab, field, way_out)
  }
}

test "a wall's top is refused or taken, though the next click takes its field away" {
  set_time_limit(2m)

  next = each("Sandbags", "Clinic")
  tab = open_finished_saltby()
  for text in ["1.50 m", "1,5"] {
    click_square(tab, 33, 28)
    tab.type("Top of this wall", text)
    tab.click(next)
    expect refusals(tab) == ["Top of this wall must be from -100.00 m to 1000.00 m."]
    expect saved_plan(tab).walls[2].top == 240 and answers(tab) == finished_saltby_answers
    tab.click("Dismiss")
  }

  click_square(tab, 33, 28)
  tab.type("Top of this wall", "1.5")
  tab.click(next)
  expect refusals(tab).is_empty() and answers(tab)[0] == "3 of 4 key buildings flooded"
}

test "a name that's half typed goes to its own building when another is clicked" {
  tab = open_plan(valley())
  tab.click("Building")
  drag(tab, (30, 10), (36, 14))
  tab.type("Building's name", "Swings and sandbags")
  click_square(tab, 15, 11)
  expect saved_plan(tab).buildings.map(it => it.name) == ["Clinic", "Swings and sandbags"]
  expect tab.value("Building's name") == "Clinic"
}

test "a wall that's drawn with a finger has the top that was just typed" {
  tab = open_plan(valley())
  tab.click("Wall")
  tab.type("Top of new walls", "1.2")
  swipe(tab, (9, 30), (21, 30))
  expect saved_plan(tab).walls == [Wall { span: span(9, 30, 21, 30), top: 120 }]
  expect protected_on_map(tab).is_empty()
}

test "an entry counts, whatever a finger does next" {
  set_time_limit(3m)

  // Each has a square to click first, and how the entry looks once it's saved.
  (square, field, text, saved) = each(
    ((40, 10), "Water level", "2.8", `"forecast":280`),
    ((40, 10), "Bags in the pile", "777", `"bags":777`),
    ((15, 30), "Top of this wall", "1.2", `"top":120`),
    ((15, 11), "Building's name", "Surgery", `"name":"Surgery"`),
  )
  next = each("draw", "select", "pan", "tool")

  tab = open_plan(Plan { ..valley(), walls: [Wall { span: span(9, 30, 21, 30), top: 250 }] })
  if next == "pan" { tab.click("Adjust") }
  click_square(tab, square.0, square.1)
  tab.type(field, text)
  match next {
    "draw" | "pan" => swipe(tab, (30, 20), (40, 20))
    "select" => swipe(tab, (50, 10), (50, 10))
    else => tab.tap("Drain")
  }

  expect json.encode(saved_plan(tab)).contains(saved)
  expect saved_plan(tab).lines.size == if next == "draw" { 1 } else { 0 }
}

test "a click lands, though the entry before it moves the cards" {
  tab = test_tabs.open_tab("/")
  tab.resize(1366, 1200)
  tab.type("Water level", "0.5")
  tab.click("Market drain")
  expect saved_plan(tab).forecast == 50 and tab.value("Drain's name") == "Market drain"
  expect tab.is_focused("Market drain")
}
