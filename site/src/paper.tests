// Page tests that a printout shows just what its answers were worked out for.
import test_tabs
import ./helpers { answers, open_finished_saltby }

with test_tabs

test "an entry that's still in its field is taken before printing, by the page or the browser" {
  set_time_limit(2m)

  (field, text, verdict, bags) = each(
    ("Water level", "2.40", "3 of 4 key buildings flooded", "9,727"),
    ("Bags in the pile", "100", "3,396 bags short", "3,496"),
  )
  is_by_button = each(true, false)
  tab = open_finished_saltby()
  tab.type(field, text)
  if is_by_button { tab.click("Print") }
  tab.set_printing(true)
  expect tab.value(field) == text and answers(tab) == [verdict, "Total: {bags} bags"]
}
