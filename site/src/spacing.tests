// Page tests of what's said of a table's spacing before it's applied.
import random
import test_tabs { BrowserTab, css }

import ./survey
import ./testing/fixtures { valley }
import ./testing/readings { saved_plan }
import ./testing/steps { open_heights_dialog, open_plan }
import ./units { Meters }

with test_tabs

const width_field = "Width of a square, in meters"
const warning = "The spacing differs by more than 5% between the two ways. If your survey is spaced equally both ways, lengths and bags will be wrong."

fn open_dialog() -> BrowserTab {
  tab = open_plan(valley())
  open_heights_dialog(tab)
  tab
}

fn heights(rows: Int, columns: Int) -> Text {
  ("3 ".repeat(columns) + "\n").repeat(rows - 1) + "-1 ".repeat(columns)
}

fn spacing_notes(tab: BrowserTab) -> List<Text> { tab.texts(css(".spacing p")) }

fn apart(west_to_east: Str, north_to_south: Str) -> Text {
  "The entries will be {west_to_east} m apart from west to east, and {north_to_south} m from north to south."
}

test "a square survey gets its spacing and a warning, typed or loaded, and can still be applied" {
  tab = open_dialog()
  if each(true, false) {
    tab.paste("Heights", heights(25, 25))
  } else {
    tab.add_file("survey.txt", "text/plain", heights(25, 25).bytes)
    tab.type(css("dialog input[type=file]"), "survey.txt")
  }

  tab.type(width_field, "1.35")
  expect spacing_notes(tab) == [apart("3.99", "2.64"), warning]
  tab.type(width_field, "2")
  expect spacing_notes(tab) == [apart("5.92", "3.92"), warning] and saved_plan(tab) == valley()
  tab.click("Apply")
  expect saved_plan(tab).ground == survey.read(heights(25, 25))
}

test "a table of the map's shape gets no warning, and one with a row fewer does" {
  tab = open_dialog()
  tab.click("Fill in the present heights")
  expect spacing_notes(tab) == [apart("2.00", "2.00")]
  tab.type(width_field, "1.35")
  tab.type("Heights", "")
  tab.paste("Heights", heights(17, 25))
  expect spacing_notes(tab) == [apart("3.99", "3.97")]
  tab.type("Heights", "")
  tab.paste("Heights", heights(16, 25))
  expect spacing_notes(tab) == [apart("3.99", "4.23"), warning]
}

// The first four shapes are the extremes, and the next four are just either side of 5%.
test "any table gets the spacing that its shape gives it, and a warning just if that's uneven" {
  set_time_limit(2m)

  var rng = random.new(1)
  shapes = [(2, 2), (2, 72), (48, 2), (48, 72), (42, 60), (33, 47), (30, 47), (42, 66)].list()
    + List.filled_by(12, _ => (2 + rng.below(47), 2 + rng.below(71)))
  tab = open_dialog()
  for (rows, columns) in shapes {
    tab.type("Heights", "")
    expect spacing_notes(tab).is_empty()
    tab.paste("Heights", heights(rows, columns))
    for width in [50, 2000, 50 + rng.below(1951)] {
      tab.type(width_field, "{Meters.units(width)}")
      (across, down) = (F64(71 * width) / F64(columns - 1), F64(47 * width) / F64(rows - 1))
      figures = apart((across.round() / 100.0).to_fixed(2), (down.round() / 100.0).to_fixed(2))
      is_uneven = across > down * 1.05 or down > across * 1.05
      expect spacing_notes(tab) == if is_uneven { [figures, warning].list() } else { [figures] }
    }
  }
}

test "a width that's refused gives no spacing, and nor does a table that can't be read" {
  tab = open_dialog()
  tab.paste("Heights", heights(25, 25))
  tab.type(width_field, "1,35")
  tab.press("tab")
  expect spacing_notes(tab) == [warning]
    and tab.is_visible("A square must be from 0.50 m to 20.00 m wide.")
  tab.type(width_field, "1.35")
  tab.type("Heights", "3 3\n-1")
  expect spacing_notes(tab).is_empty() and tab.count(css(".alert")) == 0
}
