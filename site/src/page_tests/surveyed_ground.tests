// What the sea does on ground that was entered as a table. The water level starts at 1.90 m.
import test_tabs { BrowserTab, css, open_tab }

import ../testing/steps { drag, enter, open_heights_dialog, pick_from_new }

with test_tabs

// An empty shore that's been given these heights, and a key building near the north edge.
fn surveyed(heights: Str, from: (Int, Int) = (33, 2), to: (Int, Int) = (38, 5)) -> BrowserTab {
  tab = open_tab("/")
  pick_from_new(tab, "An empty shore")
  open_heights_dialog(tab)
  tab.paste("Heights", heights)
  tab.click("Apply")
  tab.click("Building")
  drag(tab, from, to)
  tab
}

// Rows and columns count from 1.
fn written(width: Int, depth: Int, meters_at: fn(Int, Int) -> Int) -> Text {
  var text = ""
  for row in 1..=depth {
    for column in 1..=width { text.add("{meters_at(row, column)} ") }
    text.add("\n")
  }

  text
}

fn report(tab: BrowserTab) -> List<Text> {
  tab.texts(css(".buildings .badge")) + tab.texts(css(".buildings small"))
}

test "the sea runs up a slipway that's one entry wide" {
  tab = surveyed(written(60, 40, (row, column) => {
    if row >= 35 { -1 } else if 19 <= row <= 23 and column != 28 { 4 } else { 1 }
  }))

  expect report(tab) == ["Flooded", "Water up to 0.90 m deep", "Floods above a sea of 1.00 m"]
  expect not tab.is_visible("The plan holds")
}

test "the sea runs up a slipway in a table of the map's own size" {
  tab = surveyed(written(72, 48, (row, column) => {
    if row >= 41 { -1 } else if 23 <= row <= 27 and column != 31 { 4 } else { 1 }
  }))

  expect report(tab) == ["Flooded", "Water up to 0.90 m deep", "Floods above a sea of 1.00 m"]
}

test "the sea runs up a creek on a slant" {
  tab = surveyed("1 1 1 1 1\n1 1 1 1 1\n4 1 4 4 4\n4 4 1 4 4\n-1 -1 -1 -1 -1")
  expect report(tab) == ["Flooded", "Water up to 0.90 m deep", "Floods above a sea of 1.00 m"]
}

test "a leak is measured by the lowest way in, though the trail takes a higher one" {
  heights = "1 1 1 1 1\n1 1 1 1 1\n4 1 4 4 4\n4 4 1 4 4\n-1 -1 -1 -1 -1"
  tab = surveyed(heights, from: (30, 3), to: (35, 6))
  expect tab.texts(css(".ways strong")) == ["Over open ground"]
  expect report(tab) == ["Flooded", "Water up to 0.90 m deep", "Floods above a sea of 1.00 m"]
}

test "a low place in a bank lets the sea over, and holds one that's just as high" {
  tab = surveyed("1 1 1 1 1\n1 1 1 1 1\n4 4 1.85 4 4\n4 4 1.85 4 4\n-1 -1 -1 -1 -1")
  expect report(tab) == ["Flooded", "Water up to 0.90 m deep", "Floods above a sea of 1.85 m"]
  enter(tab, "Water level", "1.85")
  expect report(tab) == ["Protected", "Dry up to a sea of 1.85 m"]
}

test "a bank that's a few millimeters too low lets the sea over" {
  tab = surveyed("1 1 1 1 1\n1 1 1 1 1\n4 4 1.896 4 4\n4 4 1.896 4 4\n-1 -1 -1 -1 -1")
  expect report(tab) == ["Flooded", "Water up to 0.90 m deep", "Floods above a sea of 1.89 m"]
  enter(tab, "Water level", "1.89")
  expect report(tab) == ["Protected", "Dry up to a sea of 1.89 m"]
}

test "a harbor mouth at exactly 0 m is sea" {
  tab = surveyed("1 1 1 1 1\n1 1 1 1 1\n4 4 1 4 4\n4 4 1 4 4\n-1 4 0 4 4")
  expect report(tab) == ["Flooded", "Water up to 0.90 m deep", "Floods above a sea of 1.00 m"]
}

test "a bank that's one entry thick holds up to its own height" {
  tab = surveyed(written(60, 40, (row, _) => if row >= 35 {
    -1
  } else if row == 23 {
    2
  } else {
    1
  }))

  expect report(tab) == ["Protected", "Dry up to a sea of 2.00 m"]
  enter(tab, "Water level", "2.01")
  expect report(tab) == ["Flooded", "Water up to 1.01 m deep", "Floods above a sea of 2.00 m"]
}
