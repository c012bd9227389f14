import test_tabs { css, open_tab, role }

import ../page_helpers { names_in_pack, open_deal_7, open_saved, play_turns }

with test_tabs

test "a friend's number deals the same packs" {
  tab = open_tab("/")
  tab.click("Play a friend’s deal")
  expect tab.count(css(".giving-up")) == 0
  tab.type(css("dialog input"), " 7 ")
  tab.press("enter")
  expect names_in_pack(tab) == ["Tin robot", "Ticket stub", "Yo-yo", "Orange soda", "Baseball card"]
}

test "a bad number or a change of heart leaves the game as it was" {
  tab = open_deal_7(turns: 2)
  for mistake in ["0", "100000", "seven"] {
    tab.click("New game")
    expect tab.has_text(css(".giving-up"), "which is deal 7.")
    tab.type(css("dialog input"), mistake)
    tab.click("Deal")
    expect tab.texts(role(:alert)) == ["Enter a number from 1 to 99999, or nothing."]
    tab.click("Cancel")
  }

  expect tab.texts(css(".date")) == ["Spring 1977 · pick 3 of 20"]
}

test "a new game starts clean, with nothing picked up" {
  tab = open_deal_7(turns: 2)
  tab.click(css("#card-0"))
  tab.click("New game")
  tab.click("Deal")
  expect tab.texts(css(".date")) == ["Spring 1977 · pick 1 of 20"]
  expect tab.count(css(".capsule li")) == 0 and tab.count(css(".enjoy")) == 0
}

test "a game can be started over a damaged save, and again when nothing can be saved" {
  tab = open_saved(`{"diary":{"deal":0}}`)
  tab.click("Open the first pack")
  tab.set_storage_full(true)
  play_turns(tab, 0, 1)
  tab.click("New game")
  tab.type(css("dialog input"), "7")
  tab.click("Deal")
  expect tab.count(css("dialog")) == 0
  expect names_in_pack(tab) == ["Tin robot", "Ticket stub", "Yo-yo", "Orange soda", "Baseball card"]
}
