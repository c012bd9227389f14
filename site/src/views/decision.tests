import test_tabs { css }

import ../test_helpers/games { deal_7 }
import ../test_helpers/saves { open_game }
import ../test_helpers/steps { names_in_pack }

with test_tabs

test "picking a thing up shows both of its futures" {
  tab = open_game(deal_7.after(0))
  tab.click(css("#card-4"))
  expect tab.texts(css(".choice strong")) == ["+130", "$0 to $350"]
  expect tab.texts(css(".price-chart .price"))
    == ["$350", "$150", "$83", "$50", "$30", "$16", "$7", "$0"]
  tab.click(css("#card-0"))
  expect tab.texts(css(".choice strong")) == ["+120", "$0 to $200"]
  expect tab.attribute(css(".joy-line"), "style")?.contains("0.6") == true
  expect tab.attribute(css(".price-chart li:nth-child(2) .bar"), "style")?.contains("0.375") == true
}

test "the prices that your notes rule out are left out" {
  // Of the seven sodas, three have been enjoyed, one is yours, and Otis's has gone missing.
  tab = open_game(deal_7.after(13))
  tab.click(css("#card-0"))
  expect tab.texts(css(".bury strong")) == ["$37 to $66"]
  expect tab.texts(css(".price-chart li:not(.ruled-out) .survivors")) == ["3", "4"]
  expect tab.has_text(css(".bury"), "You have 1 already")
}

test "the last pick's price is certain" {
  // Six ticket stubs have been enjoyed, and this would be the fourth to be buried.
  tab = open_game(deal_7.after(19))
  tab.click(css("#card-0"))
  expect tab.texts(css(".bury strong")) == ["$75"]
}

test "a double click spends only one turn" {
  tab = open_game(deal_7.after(0))
  tab.click(css("#card-0"))
  tab.double_click(css(".enjoy"))
  expect names_in_pack(tab).size == 4
}
