// What a printout has and leaves off, and that it shows just what its answers were worked out for.
import test_tabs { BoundingBox, BrowserTab, css, open_tab, wait }

import ../plan { Line, Plan, Supplies }
import ../testing/fixtures {
  across, drains_through, point, valley, valley_town, valley_town_with_lines,
  with_drain_to_the_quay, with_spare,
}
import ../testing/number_fields { Field }
import ../testing/readings { answers, finished_saltby_answers, gauges, refusals }
import ../testing/steps { ask_for, open_finished_saltby, open_plan }
import ../towns

with test_tabs

test "a printout has the map and the work, and none of the tools" {
  tab = open_tab("/")
  expect tab.is_visible("Adjust") and tab.is_visible("Download")
  tab.set_printing(true)
  expect tab.is_visible("Map") and tab.is_visible("Stretches")
  expect not tab.is_visible("Adjust") and not tab.is_visible("Download")
}

test "a printout has the ways in and the key buildings, but no buttons or hints for the screen" {
  tab = open_tab("/")
  hints = ["Plug it", "handle", "click", "Select", "Drag"]
  expect hints.all(hint => tab.has_text(css("body"), hint))
  tab.set_printing(true)
  expect hints.filter(hint => tab.has_text(css("body"), hint)) == []
  expect tab.texts(css(".ways strong")) == ["Up through Market drain", "Round the end of line B"]
  expect tab.texts(css(".buildings .name")) == ["Clinic", "Care home", "Substation", "School"]
  expect tab.has_text(css("body"), "The most important come first.")
}

test "on a printout, the empty lists don't say how to fill them" {
  tab = open_plan(Plan { ..valley(), buildings: [] })
  hints = ["Drag across the map", "Draw one"]
  expect hints.all(hint => tab.has_text(css("body"), hint))
  tab.set_printing(true)
  expect hints.filter(hint => tab.has_text(css("body"), hint)) == []
  expect tab.has_text(css("body"), "There are none yet.") and tab.is_visible("Total: 0 bags")
}

test "a printout has the cautions, without their buttons" {
  tab = open_plan(with_drain_to_the_quay())
  expect tab.is_visible("Plug Drain 1")
  tab.set_printing(true)
  expect tab.is_visible("An open drain: Drain 1") and not tab.is_visible("Plug Drain 1")
  expect tab.is_visible(css(".caution"))
}

test "a printout has the share, and the bags with their spares" {
  tab = open_plan(with_spare(valley_town_with_lines(1), 7))
  tab.set_printing(true)
  expect tab.is_visible("Spare bags") and tab.value("Spare bags") == "7"
  expect tab.texts(css(".total, .total + small")) == ["Total: 2,825 bags", "Includes 7% spare"]
  expect tab.is_visible(css(".note", text: "Includes 7% spare")) and gauges(tab)[0] == "2,825"
}

test "a long line's stretches can all be reached, and add up to the total" {
  corners = List.filled_by(31, i => point(10 + i % 2 * 10, 8 + i))
  tab = open_plan(Plan { ..valley(), buildings: [], lines: [Line { corners }] })
  tab.set_printing(true)

  // Each is 22.09 m long at 70 bags a meter, which rounds up to 1,547.
  expect tab.texts(css("tbody strong")) == List<Text>.filled(30, "1,547")
  expect tab.texts(css(".total")) == ["Total: 46,410 bags"]
}

test "a printout has none of a suggestion, which can still be accepted afterward" {
  tab = open_plan(Plan {
    ..valley_town(),
    lines: [across(20, 24, 25)],
    drains: drains_through([point(12, 9), point(12, 43)]),
    supplies: Supplies { bags: 2640 },
  })

  ask_for(tab, "Start afresh")
  expect tab.is_visible(css(".to-plug")) and tab.is_visible("Move Clinic")

  tab.set_printing(true)
  for hidden in [".to-plug", ".suggest"] { expect not tab.is_visible(css(hidden)) }
  expect not tab.is_visible("Move Clinic") and tab.texts(css(".total")) == ["Total: 0 bags"]
  tab.set_printing(false)
  tab.click("Accept")
  expect tab.is_checked("Drain 1 is plugged")
}

test "a water level that can't be read is refused before the plan is printed or downloaded" {
  set_time_limit(2m)

  way_out = each("Print", "Download", "enter")
  tab = open_finished_saltby()
  for text in ["2.40 m", "2,40", "2.405"] {
    tab.type("Water level", text)
    if way_out == "enter" { tab.press("enter") }
    tab.click(if way_out == "Download" { "Download" } else { "Print" })
    expect refusals(tab) == ["Water level must be from 0.10 m to 10.00 m."]
    tab.click("Dismiss")
    for is_printing in [true, false] {
      tab.set_printing(is_printing)
      expect tab.value("Water level") == "1.90" and answers(tab) == finished_saltby_answers
      expect tab.is_visible("Every key building is protected, with 1,504 bags left over.")
    }
  }

  tab.type("Safety margin", "50 cm")
  tab.click("Print")
  expect refusals(tab) == ["Safety margin must be from 0.00 m to 1.00 m."]
}

const printed_fields = Field.all.filter(field => field is not (:wall | :new_walls | :brush))

fn field_values(tab: BrowserTab) -> List<Text> {
  printed_fields.map(field => tab.value(field.label))
}

test "an entry that's still in its field is taken before printing, by the page or the browser" {
  set_time_limit(2m)

  (field, text, verdict, bags) = each(
    ("Water level", "2.40", "3 of 4 key buildings flooded", "9,727"),
    ("Bags in the pile", "100", "3,396 bags short", "3,496"),
  )
  is_by_button = each(true, false)
  tab = open_finished_saltby()
  tab.type(field, text)
  if is_by_button { tab.click("Print") }
  tab.set_printing(true)
  expect tab.value(field) == text and answers(tab) == [verdict, "Total: {bags} bags"]
}

// A page that's loaded again has nothing half typed, so its answers are those of its fields.
test "whatever is half typed, the paper is the same as that of the plan that's saved" {
  set_time_limit(3m)

  field = printed_fields[each(0..printed_fields.size)]
  tab = open_plan(towns.saltby())
  for text in ["{field.taken} or so", field.taken] {
    tab.type(field.label, text)
    tab.set_printing(true)
    paper = (field_values(tab), tab.texts(css("main")))
    expect tab.count(css("input[inputmode]")) == printed_fields.size
    tab.set_printing(false)
    tab.reload()
    tab.set_printing(true)
    expect paper == (field_values(tab), tab.texts(css("main")))
    tab.set_printing(false)
  }
}

test "a refusal outlasts the print dialog, though any other goes by itself" {
  way_out = each("button", "browser", "enter")
  tab = open_plan(towns.saltby())
  tab.type("Water level", "2.40 m")
  match way_out {
    "button" => tab.click("Print")
    "browser" => for is_printing in [true, false] { tab.set_printing(is_printing) }
    else => tab.press("enter")
  }

  expect refusals(tab) == ["Water level must be from 0.10 m to 10.00 m."]
  wait(6s)
  expect refusals(tab).is_empty() == (way_out == "enter")
}

fn is_inside(part: BoundingBox, whole: BoundingBox) -> Bool {
  whole.x <= part.x
    and part.x + part.width <= whole.x + whole.width
    and whole.y <= part.y
    and part.y + part.height <= whole.y + whole.height
}

test "a zoomed map is printed with every stretch and its scale bar" {
  tab = open_finished_saltby()
  for _ in 0..2 { tab.click("Zoom in") }
  wait(1s)
  tab.set_printing(true)
  frame = tab.bounding_box(css(".frame"))
  for label in ["A1", "B1", "B2", "C1", "20.0 m"] {
    expect is_inside(tab.bounding_box(css("#map text", text: label)), frame)
  }
}

// Where the map is in its frame, and how large it is.
fn view_of_map(tab: BrowserTab) -> BoundingBox {
  (map, frame) = (tab.bounding_box(css("#map")), tab.bounding_box(css(".frame")))
  BoundingBox { ..map, x: map.x - frame.x, y: map.y - frame.y }
}

test "however the map is zoomed and panned, it's printed the same, and the screen keeps its view" {
  set_time_limit(2m)

  (width, height) = each((1280, 800), (390, 800))
  tab = open_plan(towns.saltby())
  tab.resize(width, height)
  tab.set_printing(true)
  whole = view_of_map(tab)
  tab.set_printing(false)
  for key in ["+", "left", "+", "down", "right", "-"] {
    tab.press_in("Zoom and pan the map", key)
    wait(1s)
    on_screen = view_of_map(tab)
    expect on_screen.width > tab.bounding_box(css(".frame")).width
    tab.set_printing(true)
    expect view_of_map(tab) == whole
    tab.set_printing(false)
    wait(1s)
    expect view_of_map(tab) == on_screen
  }
}
