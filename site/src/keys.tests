import test_tabs { css }

import ./test_helpers/games { deal_7 }
import ./test_helpers/saves { open_game }
import ./test_helpers/steps { names_in_pack }

with test_tabs

test "a number picks a thing up, and E or B settles it" {
  tab = open_game(deal_7.after(0))
  for key in ["5", "e", "2", "b"] { tab.press(key) }
  expect tab.texts(css(".seat-you .points")) == ["130 pts"]
  expect tab.texts(css(".seat-you .capsule li")) == ["Teddy bear"]
}

test "E does nothing with empty hands, and a number past the end of the pack is ignored" {
  tab = open_game(deal_7.after(3))
  for key in ["e", "1", "5"] { tab.press(key) }
  expect names_in_pack(tab).size == 2 and tab.texts(css(".chosen")) == ["Yo-yo"]
}

test "after a choice, the focus is on the next pack" {
  tab = open_game(deal_7.after(0))
  tab.press_in(css("#card-2"), "enter")
  tab.press_in(css(".enjoy"), "enter")
  expect names_in_pack(tab).size == 4 and tab.is_focused(css("#card-0"))
}

test "the keys don't reach the game through a dialog" {
  tab = open_game(deal_7.after(0))
  tab.press("1")
  tab.click("How to play")
  tab.press("e")
  tab.press("escape")
  expect names_in_pack(tab).size == 5
}
