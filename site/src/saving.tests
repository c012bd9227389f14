// A game outlasts a reload, and goes on even if the browser can't save it.
import test_tabs { css }

import ./test_helpers/games { deal_7, pair }
import ./test_helpers/saves { open_game }
import ./test_helpers/steps { choose, lift, names_in_pack, open_museum, play }

with test_tabs

test "a reload goes on from the same turn" {
  tab = open_game(deal_7.after(0))
  play(tab, 1, 7)
  tab.reload()
  expect names_in_pack(tab) == ["Souvenir plate", "Lunch box", "Lunch box"]
}

test "a reload comes back to the museum, with everything unveiled" {
  tab = open_museum()
  tab.reload()
  expect tab.count(css(".case h3")) == 12
}

test "the game goes on when it can't be saved" {
  tab = open_game(deal_7.after(0))
  tab.set_storage_full(true)
  play(tab, 1, 2)
  expect tab.texts(css(".date")) == ["Spring 1977 · pick 3 of 20"]
}

test "friends go on taking turns when nothing can be saved" {
  tab = open_game(pair().after(0))
  tab.set_storage_full(true)
  lift(tab, "Sam")
  choose(tab, :enjoyed, :keyboard)
  lift(tab, "Otis")
  choose(tab, :buried, :keyboard)
  expect tab.texts(css(".date")) == ["Spring 1977 · pick 2 of 20"] and names_in_pack(tab).size == 4
}
