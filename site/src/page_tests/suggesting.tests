// Asking for a suggestion, and what becomes of it.
import json
import test_tabs { BrowserTab, css, open_tab, wait }

import ../additions
import ../grid { Height, square_count }
import ../plan { Plan, Supplies }
import ../testing/fixtures {
  across, banked_valley_town, drains_through, key_building, point, valley_town, with_spare,
}
import ../testing/readings { protected_on_map, saved_plan }
import ../testing/steps { ask_for, click_square, drag, enter, hold, move_up, open_file, open_plan }

with test_tabs

fn own_figures(tab: BrowserTab) -> List<Text> { tab.texts(css(".verdict h2, .figure")) }
fn shown_figures(tab: BrowserTab) -> List<Text> { tab.texts(css(".would-be dd")) }

fn fates(tab: BrowserTab) -> List<Text> {
  tab.texts(css(".fates strong, .fates small, .fates .badge"))
}

fn said(tab: BrowserTab) -> List<Text> { tab.texts(css(".answer > p")) }
fn has_answer(tab: BrowserTab) -> Bool { tab.count(css(".answer")) > 0 }

test "a suggestion changes nothing until it's accepted, which is one step to undo" {
  set_time_limit(2m)

  tab = open_plan(valley_town())
  ask_for(tab, each("Keep my lines", "Start afresh"))
  expect tab.texts(css(".changes li")) == ["Lay 3 stretches"]
  expect shown_figures(tab) == ["The plan holds", "8,800", "733.4", "0"]
  expect fates(tab) == ["Clinic", "Protected", "Depot", "Protected", "Pumps", "Protected"]
  expect own_figures(tab) == ["3 of 3 key buildings flooded", "0", "0.0"]
  expect saved_plan(tab) == valley_town() and tab.is_disabled("Undo")

  tab.click("Accept")
  expect own_figures(tab) == ["The plan holds", "8,800", "733.4"] and not has_answer(tab)
  expect protected_on_map(tab) == ["Clinic", "Depot", "Pumps"]
  for button in ["Keep my lines", "Start afresh"] {
    ask_for(tab, button)
    expect said(tab) == ["Your plan fits, and nothing better was found."]
    expect not tab.is_visible("Accept")
  }

  tab.click("Undo")
  expect saved_plan(tab) == valley_town() and not has_answer(tab)
}

test "each building that's left out has its reason, in the order of priority" {
  set_time_limit(2m)

  var plan = valley_town()
  plan.buildings.insert(0, key_building("Pier", point(60, 41), point(62, 43)))
  tab = open_plan(plan)
  tab.type("Bags in the pile", "5000")
  ask_for(tab, "Keep my lines")
  expect shown_figures(tab) == ["2 of 4 key buildings flooded", "4,400", "366.7", "0"]
  reasons = fates(tab)
  expect reasons == [
    "Pier",
    "No line can protect it",
    "Left out",
    "Clinic",
    "Protected",
    "Depot",
    "Needs 4,400 more bags and 366.7 more crew hours",
    "The pile is 3,800 short.",
    "Left out",
    "Pumps",
    "Protected",
  ]
  tab.click("Accept")
  ask_for(tab, "Keep my lines")
  expect fates(tab) == reasons and shown_figures(tab).is_empty()

  move_up(tab, "Depot")
  ask_for(tab, "Keep my lines")
  expect said(tab)[1] == "There's a better plan without your lines. Start afresh instead"
  ask_for(tab, "Start afresh instead")
  expect tab.texts(css(".changes li")) == ["Lay 1 stretch", "Remove your lines A and B"]
  tab.click("Accept")
  expect protected_on_map(tab) == ["Depot"] and own_figures(tab)[1] == "4,400"
}

test "a suggestion allows for the spares, and says how short the pile is for the rest" {
  tab = open_plan(with_spare(valley_town(), 10))
  ask_for(tab, each("Keep my lines", "Start afresh"))
  expect shown_figures(tab) == ["1 of 3 key buildings flooded", "7,744", "645.4", "0"]
  expect fates(tab) == [
    "Clinic",
    "Protected",
    "Depot",
    "Protected",
    "Pumps",
    "Needs 1,936 more bags and 161.3 more crew hours",
    "The pile is 680 short.",
    "Left out",
  ]
  tab.click("Accept")
  expect own_figures(tab) == ["1 of 3 key buildings flooded", "7,744", "645.4"]
  expect tab.value("Spare bags") == "10"
}

test "the pile isn't called short when only the time is" {
  supplies = Supplies { bags: 9000, crew: 11, hours_left: 20, spare_percent: 10 }
  tab = open_plan(Plan { ..valley_town(), supplies })
  ask_for(tab, each("Keep my lines", "Start afresh"))
  expect shown_figures(tab) == ["2 of 3 key buildings flooded", "1,936", "161.4", "0"]
  expect fates(tab) == [
    "Clinic",
    "Needs 2,904 more bags and 242.0 more crew hours",
    "Left out",
    "Depot",
    "Needs 4,840 more bags and 403.3 more crew hours",
    "Left out",
    "Pumps",
    "Protected",
  ]
}

test "at 2.40 m, Saltby's unused pile counts toward what its clinic needs" {
  set_time_limit(2m)

  tab = open_tab("/")
  enter(tab, "Water level", "2.4")
  ask_for(tab, "Start afresh")
  expect fates(tab)[..3]
    == ["Clinic", "Needs 9,465 more bags and 790.8 more crew hours", "The pile is 4,465 short."]
}

test "at 2.40 m, Saltby's buildings are all priced by the one plan that protects them all" {
  set_time_limit(2m)

  tab = open_tab("/")
  enter(tab, "Water level", "2.4")
  if each(false, true) { move_up(tab, "Care home") }
  ask_for(tab, "Start afresh")
  expect tab.texts(css(".fates .badge")) == ["Left out", "Left out", "Left out", "Protected"]
  price: List<Text> = [
    "Needs 9,465 more bags and 790.8 more crew hours",
    "The pile is 4,465 short.",
  ]
  expect tab.texts(css(".fates small")) == price + price + price
}

test "the bags that Saltby's fish market is short of are enough to protect it" {
  set_time_limit(2m)

  tab = open_tab("/")
  enter(tab, "Water level", "1.95")
  enter(tab, "People in the crew", "100")
  for (x, y) in [(22, 33), (50, 34)] {
    click_square(tab, x, y)
    tab.click("Must stay dry")
  }

  ask_for(tab, "Start afresh")
  expect tab.texts(css(".fates .badge"))[4..] == ["Left out", "Left out"]
  expect tab.texts(css(".fates small"))[1] == "The pile is 6,482 short."
  enter(tab, "Bags in the pile", "11482")
  ask_for(tab, "Start afresh")
  expect tab.texts(css(".fates li:has(.success) strong"))
    == ["Clinic", "Care home", "Substation", "School", "Fish market"]
}

test "at 2.15 m with spares, fetching what Saltby's pile is short protects all four buildings" {
  set_time_limit(2m)

  tab = open_tab("/")
  enter(tab, "Water level", "2.15")
  enter(tab, "Spare bags", "10")
  ask_for(tab, "Keep my lines")
  expect said(tab)[0]
    == "Your lines already don't fit. They take 5,713 bags, and the pile has 5,000."

  ask_for(tab, "Start afresh")
  expect tab.texts(css(".fates li:has(.danger) strong")) == ["Clinic", "Care home", "Substation"]
  price: List<Text> = [
    "Needs 6,291 more bags and 526.3 more crew hours",
    "The pile is 1,291 short.",
  ]
  expect tab.texts(css(".fates small")) == price + price + price

  enter(tab, "Bags in the pile", "6291")
  ask_for(tab, "Start afresh")
  expect tab.texts(css(".fates .badge")) == List<Text>.filled(4, "Protected")
  tab.click("Accept")
  expect own_figures(tab) == ["The plan holds, with cautions", "6,291", "528.3"]
  expect tab.texts(css(".cautions strong")) == ["A thin margin: 0.03 m to spare"]
}

test "the cautions are counted as they'll be listed" {
  tab = open_plan(Plan { ..banked_valley_town(), supplies: Supplies { bags: 8800, crew: 100 } })
  ask_for(tab, "Keep my lines")
  expect shown_figures(tab) == ["The plan holds, with cautions", "8,800", "733.4", "1"]
  tab.click("Accept")
  expect tab.texts(css(".cautions strong")) == ["A thin margin: 0.10 m to spare"]
  expect tab.has_text(css(".verdict"), "It has 0 bags left over, but check each caution")
}

test "the page says what stands in the way of any suggestion" {
  own = Plan { ..valley_town(), lines: [across(10, 13, 25)] }
  plugged =
    additions.with_every_plug(Plan { ..own, drains: drains_through([point(12, 9), point(12, 43)]) })
  late = Plan { ..plugged, supplies: Supplies { crew: 1, hours_left: 1 } }
  (plan, button, words) = each(
    (
      Plan { ..own, ground: List<Height>.filled(square_count, 100) },
      "Keep my lines",
      "This map has no sea, so there's nothing to keep out.",
    ),
    (
      Plan { ..own, buildings: [] },
      "Start afresh",
      "No key building is marked, so there's nothing to protect.",
    ),
    (
      late,
      "Keep my lines",
      "Your lines and plugs already don't fit. They take 148.7 crew hours, and the crew has 1.0.",
    ),
    (
      late,
      "Start afresh",
      "Your plugs already don't fit. They take 2.0 crew hours, and the crew has 1.0.",
    ),
  )
  tab = open_plan(plan)
  ask_for(tab, button)
  expect said(tab) == [words] and not tab.is_visible("Accept")
}

test "lines that don't fit can be given up, even while one is selected" {
  tab = open_plan(Plan { ..valley_town(), lines: [across(10, 13, 25)] })
  enter(tab, "Bags in the pile", "1000")
  click_square(tab, 11, 25)
  ask_for(tab, "Keep my lines")
  expect said(tab) == [
    "Your lines already don't fit. They take 1,760 bags, and the pile has 1,000.",
    "A plan without your lines would fit. Start afresh instead",
  ]
  ask_for(tab, "Start afresh instead")
  expect tab.texts(css(".changes li")) == ["Remove your line A"]
  tab.click("Accept")
  expect saved_plan(tab).lines.is_empty() and tab.count(css(".selection")) == 0
}

test "any change drops a suggestion or ends its search, and undoing that doesn't bring it back" {
  set_time_limit(3m)

  tab = open_plan(valley_town())
  enter(tab, "Plan's name", "Friday")
  friday = json.encode(saved_plan(tab))
  is_waited_for = each(true, false)
  if is_waited_for { ask_for(tab, "Keep my lines") } else { tab.click("Keep my lines") }
  match each("level", "draw", "undo", "same file", "other tab") {
    "level" => {
      enter(tab, "Water level", "1.8")
      tab.click("Undo")
    }
    "draw" => drag(tab, (20, 20), (25, 20))
    "undo" => tab.click("Undo")
    "same file" => { open_file(tab, friday) }
    else => tab.store(:local, "plan", json.encode(valley_town()))
  }

  wait(1s)
  expect not has_answer(tab) and not tab.is_visible("Looking for lines…")
}

test "a search shows that it's working, and can be canceled or its answer dismissed" {
  tab = open_plan(valley_town())
  tab.click("Keep my lines")
  expect tab.is_visible("Looking for lines…")
  tab.click("Cancel")
  wait(1s)
  expect not has_answer(tab) and not tab.is_visible("Looking for lines…")
  ask_for(tab, "Keep my lines")
  tab.click("Dismiss")
  expect not has_answer(tab) and saved_plan(tab) == valley_town()
}

test "a suggestion outlasts a click on the map, and a drag that's canceled" {
  tab = open_plan(valley_town())
  ask_for(tab, "Keep my lines")
  click_square(tab, 12, 11)
  expect tab.is_visible("Accept")
  hold(tab, (20, 20), (25, 20))
  expect not tab.is_visible("Accept")
  tab.press("escape")
  tab.pointer_up()
  expect tab.is_visible("Accept")
}

test "Saltby's suggestion is taken on a phone, and gives what it showed" {
  tab = open_tab("/")
  tab.resize(360, 740)
  ask_for(tab, "Keep my lines")
  expect tab.texts(css(".changes li")) == ["Lay 1 stretch", "Plug Market drain"]
  expect not tab.overflows_horizontally(css("html"))
  shown = shown_figures(tab)
  tab.tap("Accept")
  expect own_figures(tab) == shown[..3] and shown[0] == "The plan holds"
}

test "the map shows what would be laid, plugged and removed" {
  tab = open_plan(Plan {
    ..valley_town(),
    lines: [across(20, 24, 25)],
    drains: drains_through([point(12, 9), point(12, 43)]),
    supplies: Supplies { bags: 2640 },
  })

  ask_for(tab, "Keep my lines")
  expect tab.attribute(css(".to-lay"), "d") == "M210 770L310 770" and tab.count(css(".going")) == 0
  expect ["cx", "cy"].map(name => tab.attribute(css(".to-plug"), name) else "") == ["250", "190"]
  ask_for(tab, "Start afresh")
  expect tab.attribute(css(".going"), "d") == "M410 510L490 510"
  expect tab.is_visible(css(".to-plug"))
  tab.click("Accept")
  expect tab.attribute(css("#map .bags"), "d") == "M210 770L310 770"
  expect tab.count(css(".suggested")) == 0 and tab.is_checked("Drain 1 is plugged")
}
