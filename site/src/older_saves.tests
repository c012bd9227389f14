// Saves that earlier builds wrote, spelled as those builds spelled them.
import json
import test_tabs { BrowserTab, css }

import ./test_helpers/games { deal_7 }
import ./test_helpers/saves { open_text }
import ./test_helpers/steps { expect_ending, play, start_deal, totals }

with test_tabs

test "a save from before there were seats is a game for one" {
  set_time_limit(120s)
  text = `{"diary":{"deal":7,"moves":?,"is_replay":false},"is_museum_open":false,"best_total":0,"played_deals":[7],"is_game_lost":false}`
  tab = open_text(text.replace("?", json.encode(deal_7.after(13).moves)))
  expect tab.count(css(".cover, .chooser, .uncounted-note")) == 0
  expect tab.texts(css(".yard .name")) == ["You", "Rosa", "Otis", "Mei"]
  play(tab, 14, 20)
  expect_ending(tab, "1,797", "1,797")
  expect totals(tab) == ["1,797", "2,360", "2,581", "2,780"]
  expect tab.texts(css(".gain")) == ["+90", "+35", "+230", "−170", "−78"]
}

// Deal 7 after 13 picks, as it was saved before replays were told apart.
fn open_older_save() -> BrowserTab {
  text = `{"diary":{"deal":7,"moves":?},"is_museum_open":false,"best_total":1000}`
  open_text(text.replace("?", json.encode(deal_7.after(13).moves)))
}

test "an older save's game is no replay" {
  set_time_limit(120s)
  tab = open_older_save()
  play(tab, 14, 20)
  expect_ending(tab, "1,797", "1,797")
}

test "an older save's deal has been played" {
  set_time_limit(120s)
  tab = open_older_save()
  start_deal(tab, 7)
  play(tab, 1, 20)
  expect_ending(tab, "1,797", "1,000")
}
