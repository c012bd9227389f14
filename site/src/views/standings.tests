import test_tabs { css, wait }

import ../test_helpers/steps { open_museum, time_per_case, totals, wait_for_every_case }

with test_tabs

test "the totals grow with each case, and the winner is named only after the last" {
  tab = open_museum()
  expect totals(tab) == ["1,140", "2,210", "1,390", "1,880"]
  expect tab.count(css(".case h3")) == 0

  // The skate, the plates and the ticket stubs come first.
  wait(time_per_case * 3 + 100ms)
  expect totals(tab) == ["1,372", "2,210", "1,581", "1,955"]
  expect tab.texts(css("h1")) == ["The capsules are open…"] and tab.count(css(".winner")) == 0

  wait_for_every_case()
  expect totals(tab) == ["1,797", "2,360", "2,581", "2,780"]
  expect tab.texts(css(".seat-you .parts")) == ["1,140 enjoyed + $657 buried"]
  expect tab.attribute(css(".seat-you .paid"), "style")?.contains("23%") == true
  expect tab.attribute(css(".seat-you .bar .enjoyed"), "style")?.contains("41%") == true
  expect tab.texts(css("h1")) == ["Mei wins, fifty years on."]
  expect tab.count(css(".winner.seat-mei")) == 1 and tab.count(css(".winner")) == 1
}

test "the bars don't give away the winning total" {
  // Rosa leads with 2,210 until the cases are unveiled, and you have 1,140. Mei will win with
  // 2,780.
  tab = open_museum()
  expect tab.attribute(css(".seat-rosa .bar .enjoyed"), "style")?.contains("100%") == true
  expect tab.attribute(css(".seat-you .bar .enjoyed"), "style")?.contains("51%") == true
}
