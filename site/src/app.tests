// Tests of the page as a whole. Those of each subject are in page_tests/.
import test_tabs { css, open_tab }

import ./testing/readings { gauges, headline }
import ./testing/steps { ask_for }

with test_tabs

test "the example in README.md runs as it's shown" {
  set_time_limit(2m)

  tab = open_tab("/")
  expect headline(tab) == "3 of 4 key buildings flooded" and gauges(tab) == ["3,024", "254.0"]
  expect tab.is_visible("of 5,000 in the pile")
  expect tab.texts(css(".ways strong")) == ["Up through Market drain", "Round the end of line B"]

  tab.click(css("button", text: "Plug it"))
  expect tab.texts(css(".ways strong")) == ["Round the end of line B"] and gauges(tab)[1] == "256.0"

  ask_for(tab, "Keep my lines")
  expect tab.texts(css(".changes li")) == ["Lay 1 stretch"]
  expect tab.texts(css(".would-be dd")) == ["The plan holds", "3,496", "295.4", "0"]
  tab.click("Accept")
  expect tab.is_visible("Every key building is protected, with 1,504 bags left over.")

  tab.click("Print")
  tab.set_printing(true)
  expect headline(tab) == "The plan holds" and tab.is_visible("Map")
  expect tab.texts(css("tbody button, tbody strong"))
    == ["A1", "1,120", "B1", "960", "B2", "944", "C1", "472"]
}

test "shortcuts pick tools, but not from behind the help" {
  tab = open_tab("/")
  tab.press("d")
  tab.click("Help")
  tab.press("w")
  tab.click("Close")
  expect tab.texts(css(".tools [aria-pressed=true]")) == ["Drain"]
}

test "random use never breaks the page" {
  set_time_limit(3m)
  open_tab("/").run_random_steps(80)
}

test "the page fits a phone, and the whole map and its strip fit a laptop" {
  tab = open_tab("/")
  tab.click("Ground")
  tab.resize(360, 740)
  expect not tab.overflows_horizontally(css("html"))
  tab.resize(1366, 720)
  tab.click("Sandbags")
  strip = tab.bounding_box(css(".inspector"))
  expect strip.y + strip.height <= 722.0
}
