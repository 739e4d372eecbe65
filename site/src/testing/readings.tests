// What the page tests read back from the page.
import json
import test_tabs { BrowserTab, css }

import ../plan { Plan }

pub fn saved_plan(tab: BrowserTab) -> Plan {
  json.try_decode<Plan>(tab.stored(:local, "plan") else "") else panic("no plan is saved")
}

pub fn protected_on_map(tab: BrowserTab) -> List<Text> {
  tab.texts(css("#map .matters[data-status=protected]"))
}

pub fn headline(tab: BrowserTab) -> Text { tab.texts(css(".verdict h2")).join("") }

// The summary's bags, and its crew hours.
pub fn gauges(tab: BrowserTab) -> List<Text> { tab.texts(css(".figure")) }

// The verdict, and the total of bags.
pub fn answers(tab: BrowserTab) -> List<Text> { tab.texts(css(".verdict h2, .total")) }

pub const finished_saltby_answers: List<Text> = ["The plan holds", "Total: 3,496 bags"]

// The notices of errors, without the crosses that dismiss them.
pub fn refusals(tab: BrowserTab) -> List<Text> {
  tab.texts(css("[data-kind=error]")).map(text => text.replace(" ×", ""))
}
