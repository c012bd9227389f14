import test_tabs { css, open_tab }

import ../test_helpers/games { deal_7 }
import ../test_helpers/saves { open_game }
import ../test_helpers/steps { dig_up, play, see_the_end, totals }

with test_tabs

test "there's nothing to dig until a rival has buried something" {
  tab = open_game(deal_7.after(0))
  expect tab.count(css(".dig")) == 0
  play(tab, 1, 1)
  expect tab.count(css(".dig")) == 3
}

test "backing out keeps the dig for later" {
  tab = open_game(deal_7.after(2))
  tab.click("Dig up Otis’s capsule")
  expect tab.has_text(css("dialog"), "You’ll see the 2 things in there now")
  tab.click("Not yet")
  tab.click("Dig up Mei’s capsule")
  tab.press("escape")
  expect tab.texts(css(".digs-left")) == ["1 dig left"]
  expect tab.count(css("dialog")) == 0 and tab.texts(css(".dig")) == ["Dig up", "Dig up", "Dig up"]
}

test "a dig shows what's there, fills in the notebook, and can't be had again after a reload" {
  tab = open_game(deal_7.after(5))
  expect dig_up(tab, "Otis") == ["Ticket stub", "Tin robot", "Orange soda", "Teddy bear"]
  expect tab.texts(css(".digs-left")) == ["No digs left"]
  expect tab.name_of(css("#marks-robot")) == "1 enjoyed, 1 buried by a rival, 3 unknown"

  // The soda had already gone missing, and isn't counted twice.
  expect tab.name_of(css("#marks-soda")) == "2 enjoyed, 1 buried by a rival, 4 unknown"

  play(tab, 6, 6)
  tab.reload()
  expect tab.texts(css(".dig")) == ["What you saw"]
  expect tab.texts(css(".seat-otis .capsule li"))[3..] == ["Teddy bear", "A secret"]
  tab.click("What you saw")
  expect tab.count(css(".finds li")) == 4
}

test "a dig on the last pick is still there to see when the year is over" {
  tab = open_game(deal_7.after(19))
  tab.click("Dig up Rosa’s capsule")
  expect tab.has_text(css("dialog"), "You’ll see the 1 thing in there now")
  tab.click("Not yet")
  expect dig_up(tab, "Rosa") == ["Baseball card"]
  play(tab, 20, 20)
  expect tab.is_visible("Wait fifty years") and tab.count(css(".digs-left")) == 0
  expect tab.texts(css(".seat-rosa :is(.capsule li, .dig)")) == ["Baseball card", "What you saw"]
  see_the_end(tab)
  expect totals(tab) == ["1,797", "2,360", "2,581", "2,780"]
}

test "a dig in another tab uses up the one that you were about to make" {
  tab = open_game(deal_7.after(2))
  tab.click("Dig up Otis’s capsule")
  other = open_tab("/")
  other.click("Dig up Mei’s capsule")
  other.click("Start digging")
  expect tab.is_disabled("Start digging")
}
