// Entering the town itself: its buildings, drains, walls and ground.
import test_tabs { css }

import ../grid { Area, Point }
import ../plan { Building, Line, Plan, Wall }
import ../testing/fixtures { across, point, span, valley }
import ../testing/readings { answers, finished_saltby_answers, protected_on_map, saved_plan }
import ../testing/steps { click_square, drag, enter, open_finished_saltby, open_plan, point_at }

with test_tabs

test "a building is added, named and unmarked" {
  tab = open_plan(valley())
  tab.click("Building")
  drag(tab, (30, 10), (36, 14))
  enter(tab, "Building's name", " Library ")
  enter(tab, "Building's name", "  ")
  expect protected_on_map(tab) == ["Library"] and tab.value("Building's name") == "Library"
  tab.click("Must stay dry")
  expect protected_on_map(tab).is_empty()
}

test "a new drain floods the clinic until it's plugged or removed" {
  tab = open_plan(Plan { ..valley(), lines: [across(9, 21, 30)] })
  tab.click("Drain")
  drag(tab, (12, 20), (12, 42))
  expect protected_on_map(tab).is_empty()
  tab.click(each("Plugged", "Remove"))
  expect protected_on_map(tab) == ["Clinic"]
}

test "a wall is built to the top that was set, and can be lowered" {
  tab = open_plan(valley())
  tab.click("Wall")
  enter(tab, "Top of new walls", "1.5")
  drag(tab, (9, 30), (21, 30))
  expect protected_on_map(tab) == ["Clinic"]
    and tab.is_visible("It's high enough for the forecast.")
  enter(tab, "Top of this wall", "1.49")
  expect protected_on_map(tab).is_empty() and tab.is_visible("It's below the water level.")
  expect tab.count(css("#map .drowned")) == 1
}

test "Backspace removes a wall, Ctrl+Z brings it back, and Ctrl+Y removes it again" {
  without_wall: List<Text> = ["3 of 4 key buildings flooded", "Total: 3,923 bags"]
  tab = open_finished_saltby()
  click_square(tab, 33, 28)
  tab.press("backspace")
  expect answers(tab) == without_wall and tab.count(css(".wall")) == 4
  expect tab.texts(css(".ways strong")) == ["Round the end of line A", "Round the end of line B"]
  tab.press("ctrl+z")
  expect answers(tab) == finished_saltby_answers and tab.count(css(".wall")) == 5
  tab.press("ctrl+y")
  expect answers(tab) == without_wall and tab.count(css(".wall")) == 4
}

test "a small building that's ringed with bags can be clicked and marked" {
  area = Area { from: point(12, 20), to: point(13, 21) }
  corners: List<Point> = [point(11, 19), point(14, 19), point(14, 22), point(11, 22), point(11, 19)]
  hut = Building { name: "Pump house", area, matters: false }
  tab = open_plan(Plan { ..valley(), buildings: [hut], lines: [Line { corners }] })
  tab.click("Building")
  click_square(tab, 12, 20)
  tab.click("Must stay dry")
  expect protected_on_map(tab) == ["Pump house"]
}

test "a wall that's been topped with bags can be clicked and corrected" {
  walls: List<Wall> = [Wall { span: span(9, 30, 21, 30), top: 140 }]
  tab = open_plan(Plan { ..valley(), walls, lines: [across(9, 21, 30)] })
  tab.click("Wall")
  click_square(tab, 15, 30)
  enter(tab, "Top of this wall", "1.2")
  expect saved_plan(tab).walls[0].top == 120
}

test "a bank of ground is painted in one stroke, and read back under the cursor" {
  tab = open_plan(valley())
  point_at(tab, 15, 30)
  expect tab.texts(css("output")) == ["Ground 1.00 m, under 0.50 m of water"]
  tab.click("Ground")
  enter(tab, "Height", "1.75")
  tab.type("Size", "0")
  drag(tab, (10, 30), (20, 30))
  expect tab.texts(css("output")) == ["Ground 1.75 m, dry"] and protected_on_map(tab) == ["Clinic"]
  expect saved_plan(tab).ground[point(15, 31).square()] == 100
  tab.click("Undo")
  expect saved_plan(tab) == valley()
}

test "a double click selects a stretch, and doesn't zoom" {
  tab = open_plan(Plan { ..valley(), lines: [across(9, 21, 30)] })
  point_at(tab, 15, 30)
  tab.double_click(css("#map"))
  expect tab.is_visible("Stretch A1 is 26.0 m long and up to 0.60 m high, and takes 1,540 bags.")
  expect tab.is_disabled("Zoom out")
}
