// The best total is all that a player keeps from game to game.
import json
import test_tabs { BrowserTab, css, open_tab, role, wait }

import ./page_helpers { deal_7_after, open_saved, play_turns }

with test_tabs

const lost_game = "Your saved game couldn’t be read."

fn start_deal(tab: BrowserTab, deal: Int) {
  tab.click(if tab.count(css(".welcome")) == 1 { "Play a friend’s deal" } else { "New game" })
  tab.type(css("dialog input"), "{deal}")
  tab.click("Deal")
}

// Takes the first thing in each of a game's packs, and presses E to enjoy it or B to bury it.
fn play_all(tab: BrowserTab, key: Str) {
  for _ in 0..20 {
    tab.press("1")
    tab.press(key)
  }
}

// Goes from the end of the year to the finished museum.
fn expect_ending(tab: BrowserTab, total: Str, best: Str) {
  tab.click("Wait fifty years")
  wait(3500ms)
  tab.click("Unveil everything")
  expect tab.texts(css(".seat-you .total")) == [total]
  expect tab.texts(css(".record"))[0].ends_with(" · your best total is {best}")
}

test "an unfinished game that's marked as having an open museum ends like any other" {
  set_time_limit(120s)
  tab = open_saved(`{"diary":{"deal":7},"is_museum_open":true,"best_total":0}`)
  play_turns(tab, 0, 20)
  for _ in 0..2 {
    expect tab.is_visible("Wait fifty years")
    expect tab.texts(css(".capsule li")).count(label => label == "A secret") == 13
    tab.reload()
  }

  tab.click("Wait fifty years")
  wait(3500ms)
  for unveiled in 0..12 {
    expect tab.count(css(".case h3")) == unveiled
    wait(800ms)
  }

  expect tab.texts(css(".record")) == ["Deal 7 · your best total is 1,797"]
}

test "a game that can't be read is reported, and the best total is kept" {
  set_time_limit(120s)
  tab = open_saved(`{"diary":{"deal":7,"moves":["shrug"]},"best_total":2500}`)
  for _ in 0..2 {
    expect tab.texts(role(:alert)) == [lost_game]
    expect tab.texts(css(".best-total")) == ["Your best total is 2,500."]
    tab.reload()
  }

  start_deal(tab, 8)
  expect not tab.is_visible(lost_game)
  play_all(tab, "e")
  expect_ending(tab, "1,620", "2,500")
}

test "a save that can't be read at all is reported, with no best total" {
  tab = open_saved(each("not json", "", "null", "[]", `{"best_total":25`))
  expect tab.texts(role(:alert)) == [lost_game] and tab.count(css(".best-total")) == 0
}

test "a first visit has no report and no best total" {
  tab = open_tab("/")
  expect tab.is_visible("Open the first pack")
  expect tab.count(role(:alert)) == 0 and tab.count(css(".best-total")) == 0
}

test "a sound game is kept when the best total can't be read" {
  set_time_limit(120s)
  tab = open_saved(json.fill(`{"diary":?,"best_total":"lots"}`, deal_7_after(13)))
  expect tab.texts(css(".date")) == ["Fall 1977 · pick 14 of 20"]
  play_turns(tab, 13, 20)
  expect_ending(tab, "1,797", "1,797")
}
