// The dialog for a table of heights: what it applies, refuses and keeps, and the spacing that it
// gives.
import random
import test_tabs { BrowserTab, css }

import ../plan { Plan }
import ../survey
import ../testing/fixtures { across, valley }
import ../testing/readings { answers, protected_on_map, saved_plan }
import ../testing/steps { open_finished_saltby, open_heights_dialog, open_plan }
import ../units { Meters }

with test_tabs

const width_field = "Width of a square, in meters"
const warning = "The spacing differs by more than 5% between the two ways. If your survey is spaced equally both ways, lengths and bags will be wrong."
const width_refusal = "A square must be from 0.50 m to 20.00 m wide."

fn open_dialog() -> BrowserTab {
  tab = open_plan(valley())
  open_heights_dialog(tab)
  tab
}

fn load(tab: BrowserTab, name: Str, kind: Str, text: Str) {
  tab.add_file(name, kind, text.bytes)
  tab.type(css("dialog input[type=file]"), name)
}

fn errors(tab: BrowserTab) -> List<Text> { tab.texts(css(".alert")) }

test "a table of heights replaces the ground, once its mistakes are mended" {
  tab = open_dialog()
  tab.type("Heights", "4 4\n-1")
  tab.click("Apply")
  expect tab.is_visible("Row 2 has 1 height, but the first has 2.") and saved_plan(tab) == valley()
  load(tab, "survey.csv", "text/csv", "4,4\n-1,-1\n")
  tab.type(width_field, "")
  tab.click("Apply")
  expect tab.is_visible(width_refusal)
  tab.type(width_field, "5")
  tab.click("Apply")
  expect protected_on_map(tab) == ["Clinic"]
    and saved_plan(tab).ground[0] == 400
    and saved_plan(tab).square_width == 500
}

test "wider squares take more bags, and a dialog that's canceled changes nothing" {
  tab = open_plan(Plan { ..valley(), lines: [across(9, 21, 30)] })
  for button in ["Cancel", "Apply"] {
    expect tab.texts(css(".total")) == ["Total: 1,540 bags"]
    open_heights_dialog(tab)
    tab.type(width_field, "4")
    tab.click(button)
  }

  expect tab.texts(css(".total")) == ["Total: 3,080 bags"]
}

test "a square's width that can't be read is refused with its limits" {
  tab = test_tabs.open_tab("/")
  open_heights_dialog(tab)
  tab.type(width_field, each("1.35 m", "1,35"))
  tab.click("Apply")
  expect errors(tab) == [width_refusal]
}

test "a square's width is taken up to its limits, and refused a centimeter beyond them" {
  set_time_limit(2m)

  tab = open_finished_saltby()
  before = saved_plan(tab)
  open_heights_dialog(tab)
  for width in ["0.49", "20.01"] {
    tab.type(width_field, width)
    tab.click("Apply")
    expect errors(tab) == [width_refusal] and saved_plan(tab) == before
  }

  tab.type(width_field, "0.5")
  tab.click("Apply")
  expect answers(tab) == ["The plan holds", "Total: 874 bags"]
  expect tab.texts(css(".scale")) == ["5.0 m"]
  open_heights_dialog(tab)
  tab.type(width_field, "20")
  tab.click("Apply")
  expect answers(tab) == ["29,960 bags short", "Total: 34,960 bags"]
  expect tab.texts(css(".scale")) == ["200.0 m"]
}

fn errors_after_width(tab: BrowserTab, width: Str) -> List<Text> {
  tab.type(width_field, width)
  tab.press("tab")
  errors(tab)
}

test "one error shows at a time, and a good width only clears the width's own" {
  set_time_limit(2m)

  ragged = "Row 2 has 1 height, but the first has 2."
  tab = open_finished_saltby()
  open_heights_dialog(tab)
  tab.type("Heights", "4 4\n-1")
  tab.click("Apply")
  expect errors(tab) == [ragged]
  expect errors_after_width(tab, "3") == [ragged]
  expect errors_after_width(tab, "0.49") == [width_refusal]
  expect errors_after_width(tab, "3").is_empty()

  tab.type(width_field, "0.49")
  tab.click("Apply")
  expect errors(tab) == [width_refusal]
}

test "a row of nothing but tabs is refused between rows of heights, and skipped after them" {
  tab = open_dialog()
  tab.type("Heights", "1\t1\n\t\n-1\t-1")
  tab.click("Apply")
  expect saved_plan(tab) == valley()
  expect errors(tab) == ["Row 2 has “”, which isn't a height from -100 to 1000 m."]

  tab.type("Heights", "1\t1\n-1\t-1\n\t")
  tab.click("Apply")
  ground = saved_plan(tab).ground
  expect ground.first() == 100 and ground.last() == -100 and tab.count(css(".alert")) == 0
}

test "a table that's half typed is still there after Escape" {
  tab = open_dialog()
  tab.type("Heights", "4 4 4\n-1 -1")
  tab.press("escape")
  open_heights_dialog(tab)
  expect tab.value("Heights") == "4 4 4\n-1 -1"
}

test "only Apply or Cancel clears a table, whether it's typed or loaded" {
  set_time_limit(2m)

  (is_loaded, way_out) = (each(false, true), each("escape", "Cancel", "Apply"))
  heights = "4,4\n-1,-1"
  tab = open_dialog()
  if is_loaded {
    load(tab, "survey.csv", "text/csv", heights)
  } else {
    tab.type("Heights", heights)
  }

  if way_out == "escape" { tab.press(way_out) } else { tab.click(way_out) }
  expect (saved_plan(tab) == valley()) == (way_out != "Apply")

  tab.click("Wall")
  open_heights_dialog(tab)
  expect tab.value("Heights") == if way_out == "escape" { heights } else { "" }
}

fn heights(rows: Int, columns: Int) -> Text {
  ("3 ".repeat(columns) + "\n").repeat(rows - 1) + "-1 ".repeat(columns)
}

fn spacing_notes(tab: BrowserTab) -> List<Text> { tab.texts(css(".spacing p")) }

fn apart(west_to_east: Str, north_to_south: Str) -> Text {
  "The entries will be {west_to_east} m apart from west to east, and {north_to_south} m from north to south."
}

test "a square survey gets its spacing and a warning, typed or loaded, and can still be applied" {
  tab = open_dialog()
  if each(true, false) {
    tab.paste("Heights", heights(25, 25))
  } else {
    load(tab, "survey.txt", "text/plain", heights(25, 25))
  }

  tab.type(width_field, "1.35")
  expect spacing_notes(tab) == [apart("3.99", "2.64"), warning]
  tab.type(width_field, "2")
  expect spacing_notes(tab) == [apart("5.92", "3.92"), warning] and saved_plan(tab) == valley()
  tab.click("Apply")
  expect saved_plan(tab).ground == survey.read(heights(25, 25))
}

test "a table of the map's shape gets no warning, and one with a row fewer does" {
  tab = open_dialog()
  tab.click("Fill in the present heights")
  expect spacing_notes(tab) == [apart("2.00", "2.00")]
  tab.type(width_field, "1.35")
  tab.type("Heights", "")
  tab.paste("Heights", heights(17, 25))
  expect spacing_notes(tab) == [apart("3.99", "3.97")]
  tab.type("Heights", "")
  tab.paste("Heights", heights(16, 25))
  expect spacing_notes(tab) == [apart("3.99", "4.23"), warning]
}

// The first four shapes are the extremes, and the next four are just either side of 5%.
test "any table gets the spacing that its shape gives it, and a warning just if that's uneven" {
  set_time_limit(2m)

  var rng = random.new(1)
  shapes = [(2, 2), (2, 72), (48, 2), (48, 72), (42, 60), (33, 47), (30, 47), (42, 66)].list()
    + List.filled_by(12, _ => (2 + rng.below(47), 2 + rng.below(71)))
  tab = open_dialog()
  for (rows, columns) in shapes {
    tab.type("Heights", "")
    expect spacing_notes(tab).is_empty()
    tab.paste("Heights", heights(rows, columns))
    for width in [50, 2000, 50 + rng.below(1951)] {
      tab.type(width_field, "{Meters.units(width)}")
      (across, down) = (F64(71 * width) / F64(columns - 1), F64(47 * width) / F64(rows - 1))
      figures = apart((across.round() / 100.0).to_fixed(2), (down.round() / 100.0).to_fixed(2))
      is_uneven = across > down * 1.05 or down > across * 1.05
      expect spacing_notes(tab) == if is_uneven { [figures, warning].list() } else { [figures] }
    }
  }
}

test "a width that's refused gives no spacing, and nor does a table that can't be read" {
  tab = open_dialog()
  tab.paste("Heights", heights(25, 25))
  tab.type(width_field, "1,35")
  tab.press("tab")
  expect spacing_notes(tab) == [warning] and tab.is_visible(width_refusal)
  tab.type(width_field, "1.35")
  tab.type("Heights", "3 3\n-1")
  expect spacing_notes(tab).is_empty() and tab.count(css(".alert")) == 0
}
