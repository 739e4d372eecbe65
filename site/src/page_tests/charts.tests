// The two charts. Their plots run from 54 to 464 across, and from 190 up to 10.
import test_tabs { css }

import ../plan { Plan, Wall }
import ../testing/fixtures { across, span, valley }
import ../testing/steps { enter, open_plan }

with test_tabs

test "the side view draws the selected line's ground, wall, bags and water" {
  walls: List<Wall> = [Wall { span: span(11, 30, 11, 28), top: 140 }]
  tab = open_plan(Plan { ..valley(), walls, lines: [across(10, 11, 30), across(10, 15, 20)] })
  expect tab.is_visible("Line B from the side")
  tab.click("A1")
  expect tab.is_visible("Line A from the side")

  // The heights run from 0.5 m to 2 m, so each course is 12 high.
  expect tab.attribute(css("path.ground"), "d") == "M54 190H259V130H54ZM259 190H464V130H259Z"
  expect tab.attribute(css(".masonry"), "d") == "M259 130H464V82H259Z"
  expect tab.attribute(css(".level"), "d") == "M54 70H464"
  courses = tab.attribute(css(".courses"), "d") else ""
  expect courses.bytes.count(byte => byte == 'M') == 6 + 2
  expect courses.starts_with("M54 130H259V118H54Z") and courses.ends_with("M259 70H464V58H259Z")
}

// The line takes 1,540 bags at 6 courses, 2,640 at 8 and 3,300 at 9.
test "the outlook marks the forecast, and says how far the pile goes" {
  tab = open_plan(Plan { ..valley(), lines: [across(9, 21, 30)] })
  enter(tab, "Bags in the pile", "2640")
  expect tab.has_text(css(".reach"), "for a forecast of up to 1.70 m.")

  // The bags run from 0 to 4,000, and the levels from 0.1 m to 3.5 m.
  expect tab.attribute(css(".now"), "cx") == "223" and tab.attribute(css(".now"), "cy") == "121"
  expect tab.attribute(css(".pile"), "d") == "M54 71H464"
  expect (tab.attribute(css(".curve"), "d") else "").contains("L247 71L259 41L")
  enter(tab, "Bags in the pile", "2639")
  expect tab.has_text(css(".reach"), "for a forecast of up to 1.60 m.")
  enter(tab, "Bags in the pile", "10000000")
  expect tab.has_text(css(".reach"), "for a forecast of up to 3.50 m and perhaps more.")
}

test "a line in the sea is beyond an empty pile at any forecast" {
  tab = open_plan(Plan { ..valley(), lines: [across(9, 21, 44)] })
  enter(tab, "Bags in the pile", "0")
  expect tab.is_visible("The pile is too small for these lines at any forecast.")
}
