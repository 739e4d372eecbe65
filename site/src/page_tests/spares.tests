// The share of spare bags, in each figure that allows for it.
import json
import test_tabs { css, open_tab }

import ../testing/fixtures { valley_town_with_lines, with_spare }
import ../testing/readings { gauges, headline, saved_plan }
import ../testing/steps { enter, open_file, open_plan }

with test_tabs

test "the bags and the hours include the spares, and the stack and its sea stay as they were" {
  tab = open_plan(valley_town_with_lines(1))
  expect tab.value("Spare bags") == "0"
  for (percent, bags, hours) in [
    (7, "2,825", "235.5"),
    (50, "3,960", "330.0"),
    (0, "2,640", "220.0"),
  ] {
    enter(tab, "Spare bags", "{percent}")
    remark: List<Text> = if percent == 0 { [] } else { ["Includes {percent}% spare"] }
    expect gauges(tab) == [bags, hours]
    expect tab.texts(css(".gauges > :first-child .note")) == ["of 9,000 in the pile"] + remark
    expect tab.texts(css(".total, .total + small")) == ["Total: {bags} bags"] + remark
    expect tab.texts(css("tbody td, tbody th")) == ["A1", "12.0 m", "1.10 m", "11 bags", bags, ""]
    expect tab.texts(css(".buildings small"))[0] == "Dry up to a sea of 2.10 m"
    tab.click("A1")
    expect tab.texts(css(".inspector strong")) == ["Stretch A1", "{bags} bags"]
  }
}

test "the verdict and the outlook allow for the spares" {
  tab = open_plan(valley_town_with_lines(3))
  expect headline(tab) == "The plan holds" and gauges(tab)[0] == "8,800"
  expect tab.has_text(css(".reach"), "for a forecast of up to 1.90 m.")
  enter(tab, "Spare bags", "10")
  expect headline(tab) == "680 bags short" and gauges(tab) == ["9,680", "806.7"]
  expect tab.has_text(css(".reach"), "for a forecast of up to 1.80 m.")
  enter(tab, "Bags in the pile", "9680")
  expect headline(tab) == "The plan holds"
}

test "Saltby and a plan from before there were spares have none, and a file can't have too many" {
  tab = open_tab("/")
  expect tab.value("Spare bags") == "0" and gauges(tab)[0] == "3,024"
  enter(tab, "Spare bags", "20")

  text = json.encode(with_spare(valley_town_with_lines(1), 7))
  open_file(tab, text.replace(`"spare_percent":7`, `"spare_percent":51`))
  expect tab.is_visible("That file isn't a plan that was saved from this page.")
  open_file(tab, text.replace(`,"spare_percent":7`, ""))
  expect tab.value("Spare bags") == "0" and gauges(tab) == ["2,640", "220.0"]
  expect saved_plan(tab) == valley_town_with_lines(1)
}
