import test_tabs { BrowserTab, css, wait }

import ../page_helpers { open_deal_7 }
import ../table_helpers { cells_under }

with test_tabs

fn go_to_the_end(tab: BrowserTab) {
  tab.click("Wait fifty years")
  wait(3500ms)
  tab.click("Unveil everything")
}

fn expect_deal_7_figures(tab: BrowserTab) {
  expect cells_under(tab, "Thing")
    == ["Ticket stub", "Orange soda", "Mixtape", "Mixtape", "Ticket stub"]
  expect cells_under(tab, "Passed up") == ["110", "90", "120", "120", "110"]
  expect cells_under(tab, "Price") == ["$116", "$125", "$150", "$150", "$116"]
  expect cells_under(tab, "Gain") == ["+6", "+35", "+30", "+30", "+6"]
}

test "on a narrow screen, each of your burials has its figures under their headings" {
  set_time_limit(120s)
  tab = open_deal_7(turns: 20, width: each(340, 390, 600, 601))
  go_to_the_end(tab)
  expect_deal_7_figures(tab)
}

test "a laptop has the seasons too, and the figures keep their headings as it's narrowed" {
  tab = open_deal_7(turns: 20, width: 1366)
  go_to_the_end(tab)
  expect cells_under(tab, "Buried in") == ["Spring", "Summer", "Summer", "Fall", "Winter"]
  expect_deal_7_figures(tab)
  tab.resize(390, 800)
  expect_deal_7_figures(tab)
}
