import test_tabs { css, open_tab }

with test_tabs

test "the map shows which buildings the forecast floods" {
  tab = open_tab("/")
  expect tab.texts(css(".matters[data-status=flooded]")) == ["Clinic", "Care home", "Substation"]
  tab.type("Try a water level", "50")
  expect tab.count(css(".matters[data-status=protected]")) == 4
  expect tab.value("Water level") == "0.50"
}

test "a forecast is kept after a reload, and one that's out of range is turned down" {
  tab = open_tab("/")
  tab.type("Water level", "2.13")
  tab.press("enter")
  tab.type("Water level", "19")
  tab.press("enter")
  expect tab.is_visible("Water level must be from 0.10 m to 10.00 m.")
  expect tab.value("Water level") == "2.13"
  tab.reload()
  expect tab.is_visible("Above normal sea level. Bags are stacked to 2.33 m.")
}
