import test_tabs { BrowserTab, css, wait }

import ../page_helpers { open_deal_7, open_diary }
import ../rules/diary { Diary }
import ../rules/game { Choice }
import ../table_helpers { cells_under, expect_table_in_sight }

with test_tabs

fn go_to_the_end(tab: BrowserTab) {
  tab.click("Wait fifty years")
  wait(3500ms)
  tab.click("Unveil everything")
}

fn expect_deal_7_figures(tab: BrowserTab) {
  expect cells_under(tab, "Thing")
    == ["Ticket stub", "Orange soda", "Mixtape", "Mixtape", "Ticket stub"]
  expect cells_under(tab, "Passed up") == ["110", "90", "120", "120", "110"]
  expect cells_under(tab, "Price") == ["$116", "$125", "$150", "$150", "$116"]
  expect cells_under(tab, "Gain") == ["+6", "+35", "+30", "+30", "+6"]
  expect_table_in_sight(tab)
}

test "on a narrow screen, each of your burials has its figures in sight, under their headings" {
  set_time_limit(120s)
  tab = open_deal_7(turns: 20, width: each(340, 390, 600, 601))
  go_to_the_end(tab)
  expect_deal_7_figures(tab)
}

test "a laptop has the seasons too, and the figures keep their headings as it's narrowed" {
  tab = open_deal_7(turns: 20, width: 1366)
  go_to_the_end(tab)
  expect cells_under(tab, "Buried in") == ["Spring", "Summer", "Summer", "Fall", "Winter"]
  expect_deal_7_figures(tab)
  tab.resize(390, 800)
  expect_deal_7_figures(tab)
}

test "a capsule of twenty things fits a phone, with its losses and its largest gains" {
  var diary = Diary { deal: 31 }
  for _ in 0..20 {
    diary.add(:pick(Choice { kind: diary.replay().hand(:you)[0], fate: :buried }))
  }

  tab = open_diary(diary, 360)
  go_to_the_end(tab)
  expect cells_under(tab, "Thing").size == 20
  expect figures_of(tab, "Snapshot") == [("60", "$200", "+140")]
  expect figures_of(tab, "Souvenir plate") == List.filled(4, ("30", "$0", "−30"))
  expect_table_in_sight(tab)
}

// What's under “Passed up”, “Price” and “Gain” in each of a thing's rows.
fn figures_of(tab: BrowserTab, thing: Str) -> List<(Text, Text, Text)> {
  passed_up = cells_under(tab, "Passed up")
  prices = cells_under(tab, "Price")
  gains = cells_under(tab, "Gain")
  var rows = List<(Text, Text, Text)>()
  for i, name in cells_under(tab, "Thing") {
    if name == thing { rows.push((passed_up[i], prices[i], gains[i])) }
  }

  rows
}
