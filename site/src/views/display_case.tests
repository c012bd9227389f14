import test_tabs { css, wait }

import ../test_helpers/steps { open_museum, time_per_case }

with test_tabs

test "each case has its kind's counts, its price and its lenders" {
  tab = open_museum()
  tab.click("Unveil everything")
  expect tab.texts(css(".case h3")) == [
    "Roller skate", "Souvenir plate", "Ticket stub", "Orange soda", "Baseball card", "Mixtape",
    "Teddy bear", "Lunch box", "Snapshot", "Tin robot", "Yo-yo", "Comic book",
  ]
  expect tab.texts(css(".case .price")) == [
    "None survive", "$75", "$116", "$125", "$150", "$150", "$150", "$175", "$200", "$200", "$250",
    "$400",
  ]
  expect tab.texts(css(".case:nth-child(3) .sum")) == ["$50 × 7 enjoyed ÷ 3 buried"]
  expect tab.texts(css(".case:nth-child(3) .lenders li")) == ["Otis", "You", "You"]
  expect tab.attribute(css(".case:nth-child(3) .thing"), "data-kind") == "ticket_stub"
  expect tab.texts(css(".case:has(.ribbon) h3"))
    == ["Teddy bear", "Snapshot", "Tin robot", "Yo-yo", "Comic book"]
  expect tab.has_text(css(".lost"), "All 4 were loved to bits.")
}

test "a case that's still veiled doesn't show that nothing survived" {
  // No roller skate was buried, and theirs is the first case.
  tab = open_museum()
  expect tab.count(css(".lost")) == 0
  wait(time_per_case + 100ms)
  expect tab.texts(css(".lost h3")) == ["Roller skate"]
}
