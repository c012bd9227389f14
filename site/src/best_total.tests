// The best total is all that a player keeps from game to game.
import test_tabs { css, wait }

import ./page_helpers { open_saved, play_turns }

with test_tabs

test "an unfinished game that's marked as having an open museum ends like any other" {
  set_time_limit(120s)
  tab = open_saved(`{"diary":{"deal":7},"is_museum_open":true,"best_total":0}`)
  play_turns(tab, 0, 20)
  for _ in 0..2 {
    expect tab.is_visible("Wait fifty years")
    expect tab.texts(css(".capsule li")).count(label => label == "A secret") == 13
    tab.reload()
  }

  tab.click("Wait fifty years")
  wait(3500ms)
  for unveiled in 0..12 {
    expect tab.count(css(".case h3")) == unveiled
    wait(800ms)
  }

  expect tab.texts(css(".record")) == ["Deal 7 · your best total is 1,797"]
}
