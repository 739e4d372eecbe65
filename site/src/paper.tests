// Page tests that a printout shows just what its answers were worked out for.
import test_tabs { BoundingBox, BrowserTab, css, wait }

import ./testing/number_fields { Field }
import ./testing/readings { answers, refusals }
import ./testing/steps { open_finished_saltby, open_plan }
import ./towns

with test_tabs

const printed_fields = Field.all.filter(field => field is not (:wall | :new_walls | :brush))

fn field_values(tab: BrowserTab) -> List<Text> {
  printed_fields.map(field => tab.value(field.label))
}

test "an entry that's still in its field is taken before printing, by the page or the browser" {
  set_time_limit(2m)

  (field, text, verdict, bags) = each(
    ("Water level", "2.40", "3 of 4 key buildings flooded", "9,727"),
    ("Bags in the pile", "100", "3,396 bags short", "3,496"),
  )
  is_by_button = each(true, false)
  tab = open_finished_saltby()
  tab.type(field, text)
  if is_by_button { tab.click("Print") }
  tab.set_printing(true)
  expect tab.value(field) == text and answers(tab) == [verdict, "Total: {bags} bags"]
}

// A page that's loaded again has nothing half typed, so its answers are those of its fields.
test "whatever is half typed, the paper is the same as that of the plan that's saved" {
  set_time_limit(3m)

  field = printed_fields[each(0..printed_fields.size)]
  tab = open_plan(towns.saltby())
  for text in ["{field.taken} or so", field.taken] {
    tab.type(field.label, text)
    tab.set_printing(true)
    paper = (field_values(tab), tab.texts(css("main")))
    expect tab.count(css("input[inputmode]")) == printed_fields.size
    tab.set_printing(false)
    tab.reload()
    tab.set_printing(true)
    expect paper == (field_values(tab), tab.texts(css("main")))
    tab.set_printing(false)
  }
}

test "a refusal outlasts the print dialog, though any other goes by itself" {
  way_out = each("button", "browser", "enter")
  tab = open_plan(towns.saltby())
  tab.type("Water level", "2.40 m")
  match way_out {
    "button" => tab.click("Print")
    "browser" => for is_printing in [true, false] { tab.set_printing(is_printing) }
    else => tab.press("enter")
  }

  expect refusals(tab) == ["Water level must be from 0.10 m to 10.00 m."]
  wait(6s)
  expect refusals(tab).is_empty() == (way_out == "enter")
}

fn is_inside(part: BoundingBox, whole: BoundingBox) -> Bool {
  whole.x <= part.x
    and part.x + part.width <= whole.x + whole.width
    and whole.y <= part.y
    and part.y + part.height <= whole.y + whole.height
}

test "a zoomed map is printed with every stretch and its scale bar" {
  tab = open_finished_saltby()
  for _ in 0..2 { tab.click("Zoom in") }
  wait(1s)
  tab.set_printing(true)
  frame = tab.bounding_box(css(".frame"))
  for label in ["A1", "B1", "B2", "C1", "20.0 m"] {
    expect is_inside(tab.bounding_box(css("#map text", text: label)), frame)
  }
}

// Where the map is in its frame, and how large it is.
fn view_of_map(tab: BrowserTab) -> BoundingBox {
  (map, frame) = (tab.bounding_box(css("#map")), tab.bounding_box(css(".frame")))
  BoundingBox { ..map, x: map.x - frame.x, y: map.y - frame.y }
}

test "however the map is zoomed and panned, it's printed the same, and the screen keeps its view" {
  set_time_limit(2m)

  (width, height) = each((1280, 800), (390, 800))
  tab = open_plan(towns.saltby())
  tab.resize(width, height)
  tab.set_printing(true)
  whole = view_of_map(tab)
  tab.set_printing(false)
  for key in ["+", "left", "+", "down", "right", "-"] {
    tab.press_in("Zoom and pan the map", key)
    wait(1s)
    on_screen = view_of_map(tab)
    expect on_screen.width > tab.bounding_box(css(".frame")).width
    tab.set_printing(true)
    expect view_of_map(tab) == whole
    tab.set_printing(false)
    wait(1s)
    expect view_of_map(tab) == on_screen
  }
}
