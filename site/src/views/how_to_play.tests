import test_tabs { css }

import ../test_helpers/games { deal_7 }
import ../test_helpers/saves { open_game }

with test_tabs

test "the rules open over the game, and close again" {
  tab = open_game(deal_7.after(0))
  tab.click("How to play")
  expect tab.has_text(css("dialog"), "Every copy in town gets picked")
  expect tab.has_text(css("dialog"), "“While it went round” says what became of the rest.")
  expect tab.has_text(css("dialog"), "Up to four people can share this screen.")
  tab.click("Close")
  expect tab.count(css("dialog")) == 0
}
