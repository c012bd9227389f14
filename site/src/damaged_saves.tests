// What's kept of a save that's damaged or was edited by hand, and what the player is told.
import test_tabs { BrowserTab, css, open_tab, role, wait }

import ./test_helpers/games { deal_7, pair }
import ./test_helpers/saves { Save, open_save, open_text, spoil, store_text, stored_text }
import ./test_helpers/steps {
  expect_ending, names_in_pack, play, replay_note, start_deal, time_per_case, wait_fifty_years,
}

with test_tabs

const lost_game = "Your saved game couldn’t be read."

test "a first visit has no report and no best total" {
  tab = open_tab("/")
  expect tab.is_visible("Open the first pack")
  expect tab.count(role(:alert)) == 0 and tab.count(css(".best-total")) == 0
}

test "a damaged save goes back to the first screen" {
  expect open_text(`{"diary":{"deal":0}}`).is_visible("Open the first pack")
}

test "a save that can't be read at all is reported, with no best total" {
  tab = open_text(each("not json", "", "null", "[]", `{"best_total":25`))
  expect tab.texts(role(:alert)) == [lost_game] and tab.count(css(".best-total")) == 0
}

test "a game that can't be read is reported, and the best total is kept" {
  set_time_limit(120s)
  tab = open_text(`{"diary":{"deal":7,"moves":["shrug"]},"best_total":2500}`)
  for _ in 0..2 {
    expect tab.texts(role(:alert)) == [lost_game]
    expect tab.texts(css(".best-total")) == ["Your best total is 2,500."]
    tab.reload()
  }

  start_deal(tab, 8)
  expect not tab.is_visible(lost_game)
  play(tab, 1, 20, burials: :nothing, device: :keyboard)
  expect_ending(tab, "1,620", "2,500")
}

test "a game whose seats or names are damaged is reported, and the best total is kept" {
  sound = `["Sam",null,"Otis",null]`
  saved = Save { diary: pair().after(6, chosen: 1), best_total: 1000 }.text()
  expect saved.contains(sound)
  tab = open_text(saved.replace(sound, each("7", `["Sam",null,"Otis"]`, `["Sam",null,"sam",null]`)))
  expect tab.texts(role(:alert)) == [lost_game]
  expect tab.texts(css(".best-total")) == ["Your best total is 1,000."]
}

test "a sound game is kept when the best total can't be read" {
  set_time_limit(120s)
  tab = open_text(spoil(Save { diary: deal_7.after(13) }.text(), "best_total", `"lots"`))
  expect tab.texts(css(".date")) == ["Fall 1977 · pick 14 of 20"]
  play(tab, 14, 20)
  expect_ending(tab, "1,797", "1,797")
}

// Spoils one field of what the page saved.
fn damage(tab: BrowserTab, field: Str) {
  store_text(tab, spoil(stored_text(tab) else panic("nothing was saved"), field, "0.5"))
  tab.reload()
}

test "a lost game's deal has still been played, and a replay is still one if that memory is lost" {
  tab = open_tab("/")
  start_deal(tab, 7)
  play(tab, 1, 1)
  damage(tab, "diary")
  expect tab.is_visible(lost_game)
  start_deal(tab, 7)
  expect tab.is_visible(replay_note)
  damage(tab, "played_deals")
  expect tab.is_visible(replay_note)
}

test "a game can be started over a damaged save, and again when nothing can be saved" {
  tab = open_text(`{"diary":{"deal":0}}`)
  tab.click("Open the first pack")
  tab.set_storage_full(true)
  play(tab, 1, 1)
  tab.click("New game")
  tab.type(css("dialog input"), "7")
  tab.click("Deal")
  expect tab.count(css("dialog")) == 0
  expect names_in_pack(tab) == ["Tin robot", "Ticket stub", "Yo-yo", "Orange soda", "Baseball card"]
}

test "a save can't open the museum early" {
  tab = open_text(`{"diary":{"deal":7},"is_museum_open":true}`)
  expect names_in_pack(tab).size == 5
}

test "an unfinished game that's marked as having an open museum ends like any other" {
  set_time_limit(120s)
  tab = open_save(Save { diary: deal_7.after(0), is_museum_open: true })
  play(tab, 1, 20)
  for _ in 0..2 {
    expect tab.is_visible("Wait fifty years")
    expect tab.texts(css(".capsule li")).count(label => label == "A secret") == 13
    tab.reload()
  }

  wait_fifty_years(tab)
  for unveiled in 0..12 {
    expect tab.count(css(".case h3")) == unveiled
    wait(time_per_case)
  }

  expect tab.texts(css(".record")) == ["Deal 7 · your best total is 1,797"]
}
