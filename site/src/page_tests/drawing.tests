// Drawing on the map, and drags that are interrupted.
import json
import test_tabs { css }

import ../plan { Plan }
import ../testing/fixtures { across, valley }
import ../testing/readings { protected_on_map, saved_plan }
import ../testing/steps { click_square, drag, hold, open_plan, point_at }

with test_tabs

test "the flood follows a line as it's dragged, and the line is saved when it's let go" {
  tab = open_plan(valley())
  hold(tab, (9, 30), (19, 30))
  expect protected_on_map(tab).is_empty()
  point_at(tab, 21, 30)
  expect protected_on_map(tab) == ["Clinic"] and saved_plan(tab) == valley()
  tab.pointer_up()
  expect saved_plan(tab).lines == [across(9, 21, 30)]
  expect tab.attribute(css("#map .bags"), "d") == "M190 610L430 610"
}

test "Escape, Undo or another tool abandons a drag" {
  tab = open_plan(valley())
  drag(tab, (30, 20), (35, 20))
  for key in ["escape", "ctrl+z", "w"] {
    hold(tab, (9, 30), (21, 30))
    expect tab.count(css("#map .bags")) == 2
    tab.press(key)
    tab.pointer_up()
    expect tab.count(css("#map .bags")) == 1 and saved_plan(tab).lines == [across(30, 35, 20)]
  }
}

test "a finger draws, unless a second one lands" {
  tab = open_plan(valley())
  for fingers in [2, 1] {
    tab.finger_down(css("#map"), 190.0, 610.0)
    tab.finger_move(css("#map"), 430.0, 610.0)
    if fingers == 2 {
      tab.finger_down(css("#map"), 600.0, 100.0, finger: 2)
      tab.finger_up(finger: 2)
    }

    tab.finger_up()
    expect saved_plan(tab).lines.size == 2 - fingers
  }
}

test "the keys alone can draw a line" {
  tab = open_plan(valley())
  tab.focus("Map")
  for key in [
    "shift+left", "shift+left", "shift+left", "enter", "shift+left", "shift+left", "left", "left",
    "enter",
  ] {
    tab.press(key)
  }

  expect saved_plan(tab).lines == [across(21, 9, 24)] and protected_on_map(tab) == ["Clinic"]
}

test "a line can be adjusted and removed, and each step undone and redone" {
  tab = open_plan(Plan { ..valley(), lines: [across(9, 15, 30)] })
  tab.click("Adjust")
  drag(tab, (15, 30), (21, 30))
  click_square(tab, 12, 30)
  tab.press("delete")
  tab.press("delete")
  expect saved_plan(tab) == valley()
  tab.click("Undo")
  expect protected_on_map(tab) == ["Clinic"]
  tab.click("Undo")
  expect saved_plan(tab).lines == [across(9, 15, 30)] and tab.is_disabled("Undo")
  tab.click("Redo")
  expect saved_plan(tab).lines == [across(9, 21, 30)]
}

test "a drag lands on the right squares when the map is zoomed in" {
  tab = open_plan(valley())
  tab.click("Zoom in")
  test_tabs.wait(1s)
  expect tab.bounding_box(css("#map")).width > 1500.0
  drag(tab, (30, 20), (40, 20))
  click_square(tab, 35, 25)
  click_square(tab, 35, 25)
  expect saved_plan(tab).lines == [across(30, 40, 20)]
}

test "a change in another tab ends a drag here, and can't be undone from here" {
  tab = open_plan(valley())
  drag(tab, (30, 20), (35, 20))
  hold(tab, (9, 30), (21, 30))
  theirs = Plan { ..valley(), forecast: 120 }
  tab.store(:local, "plan", json.encode(theirs))
  tab.pointer_up()
  expect saved_plan(tab) == theirs
    and tab.is_disabled("Undo")
    and tab.value("Water level") == "1.20"
}

test "a click that slips into the next square lays nothing" {
  tab = open_plan(valley())
  tab.point_at(css("#map"), 298.0, 610.0)
  tab.pointer_down()
  tab.point_at(css("#map"), 302.0, 610.0)
  tab.pointer_up()
  expect saved_plan(tab) == valley()
}

test "with the Adjust tool, bare ground pans a map that's zoomed in" {
  tab = open_plan(valley())
  tab.click("Zoom in")
  test_tabs.wait(1s)
  tab.click("Adjust")
  before = tab.bounding_box(css("#map")).x
  drag(tab, (30, 20), (40, 20))
  expect tab.bounding_box(css("#map")).x > before + 100.0 and saved_plan(tab) == valley()
}

test "a drag of the slider is one step, and what it shows is saved even if it comes back" {
  tab = open_plan(Plan { ..valley(), forecast: 182 })
  slider = css("input[aria-label='Try a water level']")
  middle = tab.bounding_box(slider).width / 2.0
  tab.point_at(slider, middle, 8.0)
  tab.pointer_down()
  tab.point_at(slider, 2.0, 8.0)
  expect protected_on_map(tab) == ["Clinic"] and saved_plan(tab).forecast == 182
  tab.point_at(slider, middle, 8.0)
  tab.pointer_up()
  expect tab.value("Water level") == "1.80" and saved_plan(tab).forecast == 180
  tab.click("Undo")
  expect tab.value("Water level") == "1.82" and tab.is_disabled("Undo")
}
