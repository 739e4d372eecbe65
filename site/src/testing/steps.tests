// What the page tests do to the page.
import json
import test_tabs { BrowserTab, css, open_blank_tab }

import ../geometry
import ../plan { Plan }

pub fn open_plan(plan: Plan) -> BrowserTab {
  tab = open_blank_tab()
  tab.store(:local, "plan", json.encode(plan))
  tab.visit("/")
  tab
}

pub fn open_file(tab: BrowserTab, text: Str) {
  tab.add_file("plan.json", "application/json", text.bytes)
  tab.type(css("input[type=file]"), "plan.json")
}

pub fn open_heights_dialog(tab: BrowserTab) {
  tab.click("Ground")
  tab.click("Enter heights…")
}

pub fn pick_from_new(tab: BrowserTab, item: Str) {
  tab.click("New")
  tab.click(item)
}

pub fn point_at(tab: BrowserTab, x: Int, y: Int) {
  spot = geometry.center(x, y)
  tab.point_at(css("#map"), spot.x, spot.y)
}

// Drags from one square to another, and doesn't let go.
pub fn hold(tab: BrowserTab, from: (Int, Int), to: (Int, Int)) {
  point_at(tab, from.0, from.1)
  tab.pointer_down()
  point_at(tab, to.0, to.1)
}

pub fn drag(tab: BrowserTab, from: (Int, Int), to: (Int, Int)) {
  hold(tab, from, to)
  tab.pointer_up()
}

pub fn click_square(tab: BrowserTab, x: Int, y: Int) { drag(tab, (x, y), (x, y)) }

pub fn enter(tab: BrowserTab, field: Str, text: Str) {
  tab.type(field, text)
  tab.press("enter")
}

// Moves a key building one place up the list, by the keys.
pub fn move_up(tab: BrowserTab, building: Str) {
  tab.focus("Move {building}")
  for key in ["space", "up", "space"] { tab.press(key) }
}

// Asks for a suggestion by this button, and waits for the answer.
pub fn ask_for(tab: BrowserTab, button: Str) {
  tab.click(button)
  expect test_tabs.becomes_true(10s, () => tab.is_visible("Dismiss"))
}

// Saltby with its plan finished by a suggestion. It holds at 1.90 m with 3,496 bags.
pub fn open_finished_saltby() -> BrowserTab {
  tab = test_tabs.open_tab("/")
  ask_for(tab, "Keep my lines")
  tab.click("Accept")
  tab
}
