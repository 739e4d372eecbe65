// Tests of the page as a whole. Those of each subject are in page_tests/.
import test_tabs { css, open_tab }

with test_tabs

test "shortcuts pick tools, but not from behind the help" {
  tab = open_tab("/")
  tab.press("d")
  tab.click("Help")
  tab.press("w")
  tab.click("Close")
  expect tab.texts(css(".tools [aria-pressed=true]")) == ["Drain"]
}

test "random use never breaks the page" {
  set_time_limit(3m)
  open_tab("/").run_random_steps(80)
}

test "the page fits a phone, and the whole map and its strip fit a laptop" {
  tab = open_tab("/")
  tab.click("Ground")
  tab.resize(360, 740)
  expect not tab.overflows_horizontally(css("html"))
  tab.resize(1366, 720)
  tab.click("Sandbags")
  strip = tab.bounding_box(css(".inspector"))
  expect strip.y + strip.height <= 722.0
}
