// A browser's tabs share one game, and a tab may act before it has heard of another's save.
import test_tabs { css, open_tab }

import ./rules/diary { Diary }
import ./test_helpers/games { deal_7 }
import ./test_helpers/saves { Save, open_game, store, store_text, stored }
import ./test_helpers/steps { names_in_pack, play, reload_to_the_end }

with test_tabs

test "a turn that's played in another tab puts down what you'd picked up" {
  tab = open_game(deal_7.after(0))
  other = open_tab("/")
  tab.click(css("#card-1"))
  expect tab.count(css(".enjoy")) == 1
  play(other, 1, 1)
  expect names_in_pack(tab).size == 4 and tab.count(css(".enjoy")) == 0
}

test "a pick that was meant for a turn that has gone isn't spent on the next" {
  // There's a ticket stub in both your first pack and your second.
  elsewhere = Save { diary: deal_7.after(1) }
  tab = open_game(deal_7.after(0))
  tab.click(css("#card-1"))
  store(tab, elsewhere, is_heard: false)
  tab.click(css(".bury"))
  expect stored(tab) == elsewhere

  play(tab, 2, 2)
  expect tab.texts(css(".seat-you .capsule li")) == ["Ticket stub"]
}

test "waiting fifty years doesn't open the museum on a game that another tab has just begun" {
  tab = open_game(deal_7.after(20))
  store(tab, Save { diary: Diary { deal: 8 } }, is_heard: false)
  tab.click("Wait fifty years")
  expect stored(tab) == Save { diary: Diary { deal: 8 }, is_museum_open: false, best_total: 1797 }
}

test "a first game counts in a tab that has fallen behind a replay, even one with the same picks" {
  replay = Diary { ..deal_7.after(each(0, 20)), is_replay: true }
  tab = open_game(deal_7.after(20))
  store(tab, Save { diary: replay }, is_heard: false)
  tab.click("Wait fifty years")
  expect stored(tab) == Save { diary: replay, is_museum_open: false, best_total: 1797 }
}

fn under_way_elsewhere() -> Save { Save { diary: deal_7.after(1), best_total: 1797 } }

test "the museum's buttons don't erase a game that another tab has begun" {
  button = each("Play again", "Replay this deal")
  tab = open_game(deal_7.after(20))
  reload_to_the_end(tab)
  store(tab, under_way_elsewhere(), is_heard: false)
  tab.click(button)
  expect stored(tab) == under_way_elsewhere()
  expect tab.texts(css(".date")) == ["Spring 1977 · pick 2 of 20"]
}

test "the first screen doesn't erase a game that another tab has begun" {
  tab = open_tab("/")
  store(tab, under_way_elsewhere(), is_heard: false)
  tab.click("Open the first pack")
  expect stored(tab) == under_way_elsewhere()
  expect tab.texts(css(".date")) == ["Spring 1977 · pick 2 of 20"]
}

test "a new deal gives up another tab's game only once you've been warned" {
  tab = open_game(deal_7.after(0))
  tab.click("New game")
  tab.type(css("dialog input"), "8")
  store(tab, under_way_elsewhere(), is_heard: false)
  expect tab.count(css(".giving-up")) == 0
  tab.click("Deal")
  expect stored(tab) == under_way_elsewhere()
  expect tab.has_text(css(".giving-up"), "which is deal 7.")

  tab.click("Deal")
  expect stored(tab) == Save { diary: Diary { deal: 8 }, best_total: 1797, played_deals: [7] }
  expect tab.count(css("dialog")) == 0
}

test "a lost game is still reported after a tab that hadn't heard of it saves its total" {
  tab = open_game(deal_7.after(20))
  store_text(tab, "not json", is_heard: false)
  tab.click("Wait fifty years")
  tab.reload()
  expect tab.is_visible("Your saved game couldn’t be read.")
  expect tab.is_visible("Your best total is 1,797.")
}
