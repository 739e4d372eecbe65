// The ways in, as they're listed and drawn.
import test_tabs { css, open_tab, wait }

import ../plan { Drain, Plan }
import ../testing/fixtures { across, point, valley }
import ../testing/readings { protected_on_map }
import ../testing/steps { drag, open_plan }

with test_tabs

test "Saltby's two leaks are listed, and go as they're mended" {
  tab = open_tab("/")
  expect tab.texts(css(".ways strong")) == ["Up through Market drain", "Round the end of line B"]
  expect tab.texts(css(".ways small")) == ["Reaches Clinic first", "Reaches Substation first"]
  tab.click("Plug Market drain")
  expect tab.texts(css(".ways strong")) == ["Round the end of line B"]
    and tab.count(css(".loose-end")) == 1
  drag(tab, (45, 27), (52, 26))
  expect tab.count(css(".ways")) == 0
    and tab.count(css(".loose-end")) == 0
    and tab.count(css(".trail")) == 0
  expect protected_on_map(tab) == ["Clinic", "Care home", "Substation", "School"]
}

test "a trail goes through the gap beside the line's loose end" {
  tab = open_plan(Plan { ..valley(), lines: [across(9, 19, 30)] })
  trail = tab.attribute(css(".trail"), "d") else ""
  expect trail.starts_with("M410 870L")
    and trail.contains("L410 610L")
    and trail.ends_with("L330 250")
  expect tab.attribute(css(".pin"), "transform") == "translate(390 610)"
  expect tab.attribute(css(".loose-end"), "cx") == "390"
}

test "a trail follows a drain from its outfall to its grate" {
  drain = Drain { name: "Drain", grate: point(15, 20), outfall: point(30, 46) }
  tab = open_plan(Plan { ..valley(), lines: [across(9, 21, 30)], drains: [drain] })
  expect tab.attribute(css(".trail"), "d") == "M610 950L610 930L310 410L310 250"
}

test "the surge is played from the sea inward, and ends on the whole flood" {
  tab = open_plan(valley())
  tab.set_frame_rate(4)
  whole = tab.attribute(css(".flood"), "d")
  tab.click("Play the surge")
  wait(1500ms)
  expect tab.attribute(css(".flood"), "d") != whole and tab.count(css(".trail")) == 0
  expect tab.attribute(css("#map .matters"), "data-status") == "unknown"
  wait(3s)
  expect tab.attribute(css(".flood"), "d") == whole and tab.count(css(".trail")) == 1
  expect tab.attribute(css("#map .matters"), "data-status") == "flooded"
}
