// The map's drawing, read back. A square is 20 wide, and its middle is 10 in.
import test_tabs { BrowserTab, css, open_tab }

import ../plan { Drain, Line, Plan, Wall }
import ../testing/fixtures { across, point, span, valley }
import ../testing/steps { open_plan }

with test_tabs

// The least and the greatest y in the outline that a selector finds.
fn reach(tab: BrowserTab, selector: Str) -> (Int?, Int?) {
  path = tab.attribute(css(selector), "d") else ""
  numbers = path.replace("M", " ").replace("Q", " ").replace("Z", " ").words().list()
  heights = numbers.chunks(2).filter_map(pair => pair[1].to_int())
  (heights.min(), heights.max())
}

test "the map shows which buildings the forecast floods" {
  tab = open_tab("/")
  expect tab.texts(css(".matters[data-status=flooded]")) == ["Clinic", "Care home", "Substation"]
  tab.type("Try a water level", "50")
  expect tab.count(css(".matters[data-status=protected]")) == 4
  expect tab.value("Water level") == "0.50"
}

test "buildings, walls and drains are drawn where they are, with a scale to match" {
  tab = open_plan(Plan {
    ..valley(),
    square_width: 350,
    walls: [Wall { span: span(9, 30, 14, 32), top: 200 }],
    drains: [Drain { name: "Drain", grate: point(12, 20), outfall: point(13, 42) }],
  })

  roof = ["x", "y", "width", "height"].map(name => tab.attribute(css(".roof"), name) else "")
  expect roof == ["280", "200", "60", "60"]
  expect tab.attribute(css(".wall"), "d") == "M190 610L290 650"
  expect tab.attribute(css(".pipe"), "d") == "M250 410L270 850"
  expect tab.attribute(css(".drain g"), "transform") == "translate(250 410)"
  expect tab.texts(css(".scale")) == ["35.0 m"]
}

// What's proved about a stretch's squares is about this line.
test "a slanted stretch is drawn from the middle of one end square to the middle of the other" {
  tab = open_plan(Plan { ..valley(), lines: [Line { corners: [point(21, 24), point(9, 31)] }] })
  for layer in [".stack", ".bags"] {
    expect tab.attribute(css("#map {layer}"), "d") == "M430 490L190 630"
  }
}

test "the flood is drawn up to the line, and the ground behind it as kept dry" {
  open = open_plan(valley())
  expect reach(open, ".flood").0 == 107 and reach(open, ".dry-ground") == (none, none)

  closed = open_plan(Plan { ..valley(), lines: [across(9, 21, 30)] })
  expect reach(closed, ".flood").0 == 610 and reach(closed, ".dry-ground") == (107, 610)
  expect reach(closed, ".sea").0 == 800
}

test "the gauges fill by their share of the pile and of the time" {
  tab = open_plan(Plan { ..valley(), lines: [across(9, 21, 30)] })
  widths =
    [1, 2].map(nth => tab.attribute(css(".gauges > :nth-child({nth}) span"), "style") else "")
  expect widths[0].contains("25%") and widths[1].contains("22%")
}
