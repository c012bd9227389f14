// The best total is all that a player keeps from game to game.
import json
import test_tabs { BrowserTab, css, open_tab, role, wait }

import ./rules/diary { Diary }
import ./test_helpers/games { deal_7, pair }
import ./test_helpers/saves {
  Save, open_game, open_save, open_text, spoil, store, store_text, stored, stored_text,
}
import ./test_helpers/steps {
  expect_ending, play, start_deal, time_per_case, totals, wait_fifty_years,
}

with test_tabs

const lost_game = "Your saved game couldn’t be read."
const replay_note = "A replay doesn’t count toward your best total."

test "an unfinished game that's marked as having an open museum ends like any other" {
  set_time_limit(120s)
  tab = open_save(Save { diary: deal_7.after(0), is_museum_open: true })
  play(tab, 1, 20)
  for _ in 0..2 {
    expect tab.is_visible("Wait fifty years")
    expect tab.texts(css(".capsule li")).count(label => label == "A secret") == 13
    tab.reload()
  }

  wait_fifty_years(tab)
  for unveiled in 0..12 {
    expect tab.count(css(".case h3")) == unveiled
    wait(time_per_case)
  }

  expect tab.texts(css(".record")) == ["Deal 7 · your best total is 1,797"]
}

test "a game that can't be read is reported, and the best total is kept" {
  set_time_limit(120s)
  tab = open_text(`{"diary":{"deal":7,"moves":["shrug"]},"best_total":2500}`)
  for _ in 0..2 {
    expect tab.texts(role(:alert)) == [lost_game]
    expect tab.texts(css(".best-total")) == ["Your best total is 2,500."]
    tab.reload()
  }

  start_deal(tab, 8)
  expect not tab.is_visible(lost_game)
  play(tab, 1, 20, burials: :nothing, device: :keyboard)
  expect_ending(tab, "1,620", "2,500")
}

test "a game whose seats or names are damaged is reported, and the best total is kept" {
  sound = `["Sam",null,"Otis",null]`
  saved = Save { diary: pair().after(6, chosen: 1), best_total: 1000 }.text()
  expect saved.contains(sound)
  tab = open_text(saved.replace(sound, each("7", `["Sam",null,"Otis"]`, `["Sam",null,"sam",null]`)))
  expect tab.texts(role(:alert)) == [lost_game]
  expect tab.texts(css(".best-total")) == ["Your best total is 1,000."]
}

test "a save from before there were seats is a game for one" {
  set_time_limit(120s)
  text = `{"diary":{"deal":7,"moves":?,"is_replay":false},"is_museum_open":false,"best_total":0,"played_deals":[7],"is_game_lost":false}`
  tab = open_text(text.replace("?", json.encode(deal_7.after(13).moves)))
  expect tab.count(css(".cover, .chooser, .replay-note")) == 0
  expect tab.texts(css(".yard .name")) == ["You", "Rosa", "Otis", "Mei"]
  play(tab, 14, 20)
  expect_ending(tab, "1,797", "1,797")
  expect totals(tab) == ["1,797", "2,360", "2,581", "2,780"]
  expect tab.texts(css(".gain")) == ["+90", "+35", "+230", "−170", "−78"]
}

test "a save that can't be read at all is reported, with no best total" {
  tab = open_text(each("not json", "", "null", "[]", `{"best_total":25`))
  expect tab.texts(role(:alert)) == [lost_game] and tab.count(css(".best-total")) == 0
}

test "a first visit has no report and no best total" {
  tab = open_tab("/")
  expect tab.is_visible("Open the first pack")
  expect tab.count(role(:alert)) == 0 and tab.count(css(".best-total")) == 0
}

test "a sound game is kept when the best total can't be read" {
  set_time_limit(120s)
  tab = open_text(spoil(Save { diary: deal_7.after(13) }.text(), "best_total", `"lots"`))
  expect tab.texts(css(".date")) == ["Fall 1977 · pick 14 of 20"]
  play(tab, 14, 20)
  expect_ending(tab, "1,797", "1,797")
}

// Buries all of deal 7 for 1,065, and presses “Replay this deal”.
fn begin_a_replay() -> BrowserTab {
  tab = open_tab("/")
  start_deal(tab, 7)
  play(tab, 1, 20, burials: :everything, device: :keyboard)
  expect_ending(tab, "1,065", "1,065")
  tab.click("Replay this deal")
  tab
}

test "a replay is scored as usual and doesn't count, even after a reload, but the next deal does" {
  set_time_limit(120s)
  tab = begin_a_replay()
  play(tab, 1, 10)
  expect tab.is_visible(replay_note)
  tab.reload()
  expect tab.is_visible(replay_note)
  play(tab, 11, 20)
  expect tab.is_visible(replay_note)
  expect_ending(tab, "1,797", "1,065")
  expect tab.is_visible(replay_note)
  expect totals(tab) == ["1,797", "2,360", "2,581", "2,780"]

  tab.click("Play again")
  start_deal(tab, 8)
  expect not tab.is_visible(replay_note)
  play(tab, 1, 20, burials: :nothing, device: :keyboard)
  expect_ending(tab, "1,620", "1,620")
  expect not tab.is_visible(replay_note)
}

test "a deal that was given up after one pick is a replay when its number is typed" {
  set_time_limit(120s)
  tab = open_tab("/")
  start_deal(tab, 7)
  play(tab, 1, 1)
  start_deal(tab, 8)
  play(tab, 1, 20, burials: :nothing, device: :keyboard)
  expect_ending(tab, "1,620", "1,620")
  tab.click("Play again")
  start_deal(tab, 7)
  expect tab.is_visible(replay_note)
  play(tab, 1, 20)
  expect_ending(tab, "1,797", "1,620")
}

test "neither a look at the first pack nor a second tab makes a game a replay" {
  set_time_limit(120s)
  tab = open_tab("/")
  start_deal(tab, 7)
  start_deal(tab, 7)
  play(tab, 1, 10)
  other = open_tab("/")
  play(other, 11, 20)
  expect not tab.is_visible(replay_note) and not other.is_visible(replay_note)
  expect_ending(other, "1,797", "1,797")
}

// Deal 7 after 13 picks, as it was saved before replays were told apart.
fn open_older_save() -> BrowserTab {
  text = `{"diary":{"deal":7,"moves":?},"is_museum_open":false,"best_total":1000}`
  open_text(text.replace("?", json.encode(deal_7.after(13).moves)))
}

test "an older save's game is no replay" {
  set_time_limit(120s)
  tab = open_older_save()
  play(tab, 14, 20)
  expect_ending(tab, "1,797", "1,797")
}

test "an older save's deal has been played" {
  set_time_limit(120s)
  tab = open_older_save()
  start_deal(tab, 7)
  play(tab, 1, 20)
  expect_ending(tab, "1,797", "1,000")
}

test "a replay doesn't count in a tab that has fallen behind another tab's first game" {
  set_time_limit(120s)
  tab = begin_a_replay()
  play(tab, 1, 20)
  store(
    tab,
    Save { diary: Diary { deal: 8 }, best_total: 1065, played_deals: [7] },
    is_heard: false,
  )
  tab.click("Wait fifty years")
  expect tab.texts(css(".date")) == ["Spring 1977 · pick 1 of 20"]
  expect not tab.is_visible(replay_note)
  expect stored(tab).best_total == 1065
  play(tab, 1, 20, burials: :nothing, device: :keyboard)
  expect_ending(tab, "1,620", "1,620")
}

test "once every deal has been played, one that comes by chance is a replay" {
  set_time_limit(120s)
  tab = open_save(Save { played_deals: List.filled_by(99_999, i => i + 1) })
  tab.click("Open the first pack")
  play(tab, 1, 1)
  expect tab.is_visible(replay_note)
}

// Spoils one field of what the page saved.
fn damage(tab: BrowserTab, field: Str) {
  store_text(tab, spoil(stored_text(tab) else panic("nothing was saved"), field, "0.5"))
  tab.reload()
}

test "a lost game's deal has still been played, and a replay is still one if that memory is lost" {
  tab = open_tab("/")
  start_deal(tab, 7)
  play(tab, 1, 1)
  damage(tab, "diary")
  expect tab.is_visible(lost_game)
  start_deal(tab, 7)
  expect tab.is_visible(replay_note)
  damage(tab, "played_deals")
  expect tab.is_visible(replay_note)
}

test "the line about replays fits from 340 pixels up, and is one line that's clear of the rest" {
  set_time_limit(120s)
  picks = each(0, 20)
  tab = open_game(Diary { ..deal_7.after(picks), is_replay: true })
  if picks == 20 { expect_ending(tab, "1,797", "0") }
  for width in [340, 390, 601, 768, 1000, 1001, 1280] {
    tab.resize(width, 800)
    note = tab.bounding_box(css(".replay-note"))
    expect note.x >= 0.0 and note.x + note.width <= F64(width) and note.height < 20.0
    expect not tab.overflows_horizontally(css("html, .replay-note"))
    expect tab.bounding_boxes(css("h1, button, .calendar")).all(other => not other.overlaps(note))
  }
}
