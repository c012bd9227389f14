// Which games count toward the best total: a deal's first game does, unless it's with friends.
import test_tabs { BrowserTab, css, open_tab }

import ./rules/diary { Diary }
import ./test_helpers/games { deal_7, friends, pair_totals }
import ./test_helpers/saves { Save, open_game, open_save, store, stored }
import ./test_helpers/steps {
  choose, expect_ending, first_name, friends_note, lift, names_in_pack, play, replay_note,
  seat_the_pair, seats_in, see_the_end, start_deal, totals,
}

with test_tabs

// Buries all of deal 7 for 1,065, and presses “Replay this deal”.
fn begin_a_replay() -> BrowserTab {
  tab = open_tab("/")
  start_deal(tab, 7)
  play(tab, 1, 20, burials: :everything, device: :keyboard)
  expect_ending(tab, "1,065", "1,065")
  tab.click("Replay this deal")
  tab
}

test "a replay is scored as usual and doesn't count, even after a reload, but the next deal does" {
  set_time_limit(120s)
  tab = begin_a_replay()
  play(tab, 1, 10)
  expect tab.is_visible(replay_note)
  tab.reload()
  expect tab.is_visible(replay_note)
  play(tab, 11, 20)
  expect tab.is_visible(replay_note)
  expect_ending(tab, "1,797", "1,065")
  expect tab.is_visible(replay_note)
  expect totals(tab) == ["1,797", "2,360", "2,581", "2,780"]

  tab.click("Play again")
  start_deal(tab, 8)
  expect not tab.is_visible(replay_note)
  play(tab, 1, 20, burials: :nothing, device: :keyboard)
  expect_ending(tab, "1,620", "1,620")
  expect not tab.is_visible(replay_note)
}

test "a deal that was given up after one pick is a replay when its number is typed" {
  set_time_limit(120s)
  tab = open_tab("/")
  start_deal(tab, 7)
  play(tab, 1, 1)
  start_deal(tab, 8)
  play(tab, 1, 20, burials: :nothing, device: :keyboard)
  expect_ending(tab, "1,620", "1,620")
  tab.click("Play again")
  start_deal(tab, 7)
  expect tab.is_visible(replay_note)
  play(tab, 1, 20)
  expect_ending(tab, "1,797", "1,620")
}

test "neither a look at the first pack nor a second tab makes a game a replay" {
  set_time_limit(120s)
  tab = open_tab("/")
  start_deal(tab, 7)
  start_deal(tab, 7)
  play(tab, 1, 10)
  other = open_tab("/")
  play(other, 11, 20)
  expect not tab.is_visible(replay_note) and not other.is_visible(replay_note)
  expect_ending(other, "1,797", "1,797")
}

test "a replay doesn't count in a tab that has fallen behind another tab's first game" {
  set_time_limit(120s)
  tab = begin_a_replay()
  play(tab, 1, 20)
  store(
    tab,
    Save { diary: Diary { deal: 8 }, best_total: 1065, played_deals: [7] },
    is_heard: false,
  )
  tab.click("Wait fifty years")
  expect tab.texts(css(".date")) == ["Spring 1977 · pick 1 of 20"]
  expect not tab.is_visible(replay_note)
  expect stored(tab).best_total == 1065
  play(tab, 1, 20, burials: :nothing, device: :keyboard)
  expect_ending(tab, "1,620", "1,620")
}

test "once every deal has been played, one that comes by chance is a replay" {
  set_time_limit(120s)
  tab = open_save(Save { played_deals: List.filled_by(99_999, i => i + 1) })
  tab.click("Open the first pack")
  play(tab, 1, 1)
  expect tab.is_visible(replay_note)
}

test "a replay deals the same packs, and leaves your best total alone" {
  set_time_limit(120s)
  tab = open_game(deal_7.after(20))
  see_the_end(tab)
  expect tab.texts(css(".record")) == ["Deal 7 · your best total is 1,797"]
  tab.click("Replay this deal")
  expect tab.has_text(css("#card-0"), "Tin robot")
  for key in ["5", "b"] { tab.press(key) }
  play(tab, 2, 20, burials: :everything, device: :keyboard)
  see_the_end(tab)
  expect tab.texts(css(".appraisal tbody td"))[..3]
    == ["Baseball card Worth $83 before later copies", "Spring", "130"]
  expect tab.count(css(".gain")) == 20 and tab.has_text(css(".loss"), "−")
  expect tab.texts(css(".record")) == ["Deal 7 · your best total is 1,797"]
}

test "a friend's game given up after the first choice has been played, and is a replay for one" {
  tab = open_tab("/")
  seat_the_pair(tab)
  tab.click("Deal")
  lift(tab, "Sam")
  choose(tab, :enjoyed, :keyboard)
  tab.click("New game")
  expect tab.has_text(css(".giving-up"), "which is deal 7.")
  tab.type(css("dialog [inputmode]"), "7")

  // A name that's no longer asked for can't be refused.
  tab.type(first_name, "")
  tab.type("Otis’s seat", "Computer")
  tab.click("Deal")
  expect tab.texts(css(".uncounted-note")) == [replay_note] and names_in_pack(tab).size == 5
  expect tab.texts(css(".yard .name")) == ["You", "Rosa", "Otis", "Mei"]
}

test "a game with friends doesn't count, and each way out of its museum keeps its seats" {
  set_time_limit(120s)
  tab = open_save(Save { diary: friends(["Sam", none, "Al", none]).after(20), best_total: 1000 })
  expect tab.texts(css(".uncounted-note")) == [friends_note]
  see_the_end(tab)
  expect totals(tab) == pair_totals
  expect tab.texts(css(".record, .uncounted-note"))
    == ["Deal 7 · your best total is 1,000", friends_note]

  button = each("Replay this deal", "Play again", "New game")
  tab.click(button)
  if button == "New game" {
    expect seats_in(tab) == ["computer", "person", "computer"] and tab.count(css(".giving-up")) == 0
    tab.click("Deal")
  }

  lift(tab, "Sam")
  expect tab.texts(css(".uncounted-note")) == [friends_note]
  expect (stored(tab).diary?.deal == 7) == (button == "Replay this deal")
  choose(tab, :enjoyed, :keyboard)
  lift(tab, "Al")
}
