import test_tabs { BrowserTab, css }

import ../test_helpers/games { Plan, deal_7 }
import ../test_helpers/saves { open_game }
import ../test_helpers/steps { open_museum, see_the_end, totals }
import ../test_helpers/tables { cells_under, expect_table_in_sight }

with test_tabs

test "your capsule is appraised against the points that you passed up" {
  tab = open_museum()
  expect tab.count(css(".appraisal")) == 0
  tab.click("Unveil everything")
  expect tab.texts(css(".summary"))
    == ["You passed up 550 points to bury 5 things, and the museum paid $657."]
  expect tab.texts(css(".appraisal tbody td"))[5..10]
    == ["Orange soda", "Summer", "90", "$125", "+35"]
  expect tab.texts(css(".gain")) == ["+90", "+35", "+230", "−170", "−78"]
}

test "one burial is appraised as 1 thing" {
  tab = open_game(Plan { burials: :only_on(6) }.after(20))
  see_the_end(tab)
  expect tab.texts(css(".summary"))
    == ["You passed up 90 points to bury 1 thing, and the museum paid $125."]
  expect totals(tab) == ["1,725", "2,360", "2,740", "2,675"]
}

test "a gain of 0 is no loss, and Gain sorts up, then down, then back to the order of burial" {
  tab = open_game(Plan { deal: 1 }.after(20))
  see_the_end(tab)
  as_buried: List<Text> = ["+6", "+0", "+15", "+70", "−76"]
  rising: List<Text> = ["−76", "+0", "+6", "+15", "+70"]
  expect tab.texts(css(".gain")) == as_buried and tab.texts(css(".loss")) == ["−76"]
  for gains in [rising, rising.reversed(), as_buried] {
    tab.click("Gain")
    expect tab.texts(css(".gain")) == gains
  }
}

fn expect_deal_7_figures(tab: BrowserTab) {
  expect cells_under(tab, "Thing") == [
    "Ticket stub Worth $200 before later copies",
    "Orange soda",
    "Mixtape Worth $350 before later copies",
    "Mixtape Took $200 off earlier copies",
    "Ticket stub Took $84 off earlier copies",
  ]
  expect cells_under(tab, "Passed up") == ["110", "90", "120", "120", "110"]
  expect cells_under(tab, "Price") == ["$116", "$125", "$150", "$150", "$116"]
  expect cells_under(tab, "Gain") == ["+90", "+35", "+230", "−170", "−78"]
  expect_table_in_sight(tab)
}

test "on a narrow screen, each of your burials has its figures in sight, under their headings" {
  set_time_limit(120s)
  tab = open_game(deal_7.after(20), width: each(340, 390, 600, 601))
  see_the_end(tab)
  expect_deal_7_figures(tab)
}

test "a laptop has the seasons too, and the figures keep their headings as it's narrowed" {
  tab = open_game(deal_7.after(20), width: 1366)
  see_the_end(tab)
  expect cells_under(tab, "Buried in") == ["Spring", "Summer", "Summer", "Fall", "Winter"]
  expect_deal_7_figures(tab)
  tab.resize(390, 800)
  expect_deal_7_figures(tab)
}

test "a capsule of twenty things fits a phone, with its losses and its largest gains" {
  tab = open_game(Plan { deal: 31, burials: :everything }.after(20), width: 360)
  see_the_end(tab)
  expect cells_under(tab, "Thing").size == 20
  expect figures_of(tab, "Snapshot") == [("60", "$200", "+140")]

  // A rival buried the fifth plate. With each of yours, the price went to $75, $33, $12 and $0.
  expect figures_of(tab, "Souvenir plate")
    == [("30", "$0", "+45"), ("30", "$0", "−39"), ("30", "$0", "−60"), ("30", "$0", "−66")]
  expect tab.texts(css("td:has([data-kind=plate]) .reason")) == [
    "Worth $75 before later copies",
    "Worth $33 before later copies, and took $42 off earlier ones",
    "Worth $12 before later copies, and took $42 off earlier ones",
    "Took $36 off earlier copies",
  ]
  expect_table_in_sight(tab)
}

// What's under “Passed up”, “Price” and “Gain” in each of a thing's rows.
fn figures_of(tab: BrowserTab, thing: Str) -> List<(Text, Text, Text)> {
  passed_up = cells_under(tab, "Passed up")
  prices = cells_under(tab, "Price")
  gains = cells_under(tab, "Gain")
  var rows = List<(Text, Text, Text)>()
  for i, name in cells_under(tab, "Thing") {
    if name.starts_with(thing) { rows.push((passed_up[i], prices[i], gains[i])) }
  }

  rows
}
