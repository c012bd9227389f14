import test_tabs { css }

import ../test_helpers/games { deal_7 }
import ../test_helpers/saves { open_game }
import ../test_helpers/steps { names_in_pack, play }

with test_tabs

test "each card gives its joy and its copies, and the craze adds 50" {
  tab = open_game(deal_7.after(0))
  expect names_in_pack(tab) == ["Tin robot", "Ticket stub", "Yo-yo", "Orange soda", "Baseball card"]
  expect tab.texts(css(".thing-card .joy")) == ["+120", "+110", "+70", "+90", "+130"]
  expect tab.has_text(css("#card-1"), "10 in town")
  expect tab.attribute(css("#card-1 .thing"), "data-kind") == "ticket_stub"
  expect tab.count(css(".sticker")) == 1 and tab.has_text(css("#card-4"), "Craze!")
}

test "the pack says where it goes next, and that changes with the season" {
  tab = open_game(deal_7.after(0))
  expect tab.texts(css(".passing")) == ["The rest go to Rosa. One will come back to you."]
  play(tab, 1, 4)
  expect tab.texts(css(".passing")) == ["It’s the last in the pack."]
  play(tab, 5, 6)
  expect tab.texts(css(".passing")) == ["The rest go to Mei."]
  expect tab.texts(css(".craze")) == ["Summer craze: comic books, +50"]
}
