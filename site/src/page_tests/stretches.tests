// The table of stretches.
import test_tabs { BrowserTab, css }

import ../grid
import ../plan { Line, Plan }
import ../testing/fixtures { across, point, valley }
import ../testing/steps { enter, open_finished_saltby, open_plan }

with test_tabs

fn cells(tab: BrowserTab) -> List<Text> { tab.texts(css("tbody td, tbody th")) }

fn bent_valley() -> Plan {
  Plan { ..valley(), lines: [Line { corners: [point(9, 30), point(13, 30), point(16, 34)] }] }
}

test "each stretch is listed, and the total is their sum" {
  tab = open_plan(bent_valley())
  expect cells(tab) == [
    "A1", "10.0 m", "0.60 m", "6 bags", "560", "",
    "A2", "12.0 m", "0.60 m", "6 bags", "840", "Water gets round its end",
  ]
  expect tab.texts(css(".total")) == ["Total: 1,400 bags"]
    and tab.texts(css("#map .tag")) == ["A1", "A2"]
}

test "the stretches are sorted by their bags, either way, and the total stays the same" {
  rows: List<Text> = ["C1", "472", "B2", "944", "B1", "960", "A1", "1,120"]
  reversed: List<Text> = ["A1", "1,120", "B1", "960", "B2", "944", "C1", "472"]
  tab = open_finished_saltby()
  for expected in [rows, reversed] {
    tab.click("Bags")
    expect tab.texts(css("tbody button, tbody strong")) == expected
    expect tab.texts(css(".total")) == ["Total: 3,496 bags"]
  }
}

test "a stretch that can't be relied on says why" {
  tab = open_plan(Plan { ..valley(), forecast: 245, lines: [across(9, 21, 11)] })
  expect cells(tab).last() == "Not trusted above 1.50 m. Runs through Clinic"
  expect tab.count(css("#map .too-tall")) == 1
}

test "a stretch is picked from the table and removed, until there are none" {
  tab = open_plan(bent_valley())
  tab.click("A1")
  tab.click("Remove")
  expect tab.texts(css(".total")) == ["Total: 840 bags"]
  tab.click("A1")
  tab.press("delete")
  expect tab.is_visible("There are no sandbags yet. Drag across the map to lay some.")
  expect tab.texts(css(".total")) == ["Total: 0 bags"]
}

test "the largest stretch in the deepest water is still counted exactly" {
  ground = List<grid.Height>.filled(grid.square_count, grid.lowest)
  tab = open_plan(Plan {
    ..valley(),
    ground,
    square_width: 2000,
    forecast: 1000,
    freeboard: 100,
    lines: [across(1, 70, 30)],
  })

  // It has 1,110 courses, so it's 616,605 bags across, for 1,400 m.
  expect tab.texts(css(".total")) == ["Total: 2,877,490,000 bags"]
  expect tab.count(css(".charts svg")) == 2
  enter(tab, "Spare bags", "50")
  expect tab.texts(css(".total")) == ["Total: 4,316,235,000 bags"]
}
