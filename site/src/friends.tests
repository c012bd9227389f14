// Whole games among friends, and what each person's screen does and doesn't tell them.
import test_tabs { BrowserTab, css }

import ./rules/things { Fate }
import ./test_helpers/games { four, friends, pair, pair_totals }
import ./test_helpers/saves { open_game }
import ./test_helpers/steps {
  choose, dig_up, expect_only_what_is_public, lift, names_in_pack, play_with_friends, see_the_end,
  totals,
}

with test_tabs

test "the pair's game has 21 covers, ends in public, and appraises each person's capsule" {
  set_time_limit(120s)
  tab = open_game(pair().after(0))
  expect play_with_friends(tab, pair(), 1)
    == List<Text>.filled_by(21, i => if i % 2 == 0 { "Sam" } else { "Otis" })
  for _ in 0..2 {
    expect tab.is_visible("Wait fifty years") and tab.count(css(".cover")) == 0
    expect_only_what_is_public(tab)
    tab.reload()
  }

  see_the_end(tab)
  expect totals(tab) == pair_totals
  expect tab.texts(css("h1")) == ["Mei wins, fifty years on."]
  expect tab.texts(css(".who span")) == ["Sam", "Rosa", "Otis", "Mei"]
  expect tab.texts(css(".appraisal h2"))
    == ["Sam", "Was it worth keeping?", "Otis", "Was it worth keeping?"]
  expect tab.texts(css(".appraisal.seat-you .gain")) == ["+90", "+210", "+30", "−104", "−78"]
  expect tab.texts(css(".appraisal.seat-otis .gain")) == ["−47", "+6", "−5", "−37", "+90"]
  expect tab.count(css(".lenders li", text: "Sam")) == 5 and not tab.screen().contains("You")
}

test "three people pass the screen there and back, and the computer's capsule isn't appraised" {
  set_time_limit(120s)
  three = friends(["Sam", "Rosa", none, "Mei"])
  tab = open_game(three.after(0))
  covers = play_with_friends(tab, three, 1)
  expect covers.size == 41 and covers[..6] == ["Sam", "Rosa", "Mei", "Rosa", "Sam", "Rosa"]
  see_the_end(tab)
  expect totals(tab) == ["2,385", "1,900", "3,115", "2,190"]
  expect tab.texts(css("h1")) == ["Otis wins, fifty years on."]
  expect tab.texts(css(".appraisal.seat-you .gain")) == ["+45", "+35", "+75", "+30", "+90"]
  expect tab.texts(css(".appraisal.seat-mei .gain")) == ["+180", "+75", "−45"]
  expect tab.texts(css(".owner")) == ["Sam", "Rosa", "Mei"] and tab.count(css(".appraisal")) == 3
}

test "four people choose from left to right and back, with 61 covers" {
  set_time_limit(120s)
  tab = open_game(four().after(0))
  covers = play_with_friends(tab, four(), 1)
  expect covers.size == 61
  expect covers[..8] == ["Sam", "Rosa", "Otis", "Mei", "Otis", "Rosa", "Sam", "Rosa"]
  see_the_end(tab)
  expect totals(tab) == ["2,662", "2,050", "2,374", "1,982"]
  expect tab.texts(css("h1")) == ["Sam wins, fifty years on."]
  expect tab.texts(css(".owner")) == ["Sam", "Rosa", "Otis", "Mei"]
  expect tab.texts(css(".seat-rosa .summary")) == ["Rosa buried nothing, and had a lovely year."]
}

// Plays Sam's first choice, and returns what the cover and then Otis's screen show.
fn seen_by_otis(tab: BrowserTab, sams_fate: Fate) -> (Text, Text) {
  lift(tab, "Sam")
  choose(tab, sams_fate, :keyboard)
  cover = tab.screen()
  lift(tab, "Otis")
  (cover, tab.screen())
}

test "nothing shows of Sam's choice until Otis has made his" {
  other = open_game(pair().after(0))
  if_buried = seen_by_otis(other, :buried)
  expect other.count(css(".dig")) == 0
  other.close()

  tab = open_game(pair().after(0))
  expect seen_by_otis(tab, :enjoyed) == if_buried
  expect tab.texts(css(".chooser")) == ["Otis’s turn"]
  expect tab.texts(css(".yard h2")) == ["Sam 0 pts", "Rosa 0 pts", "Otis 0 pts", "Mei 0 pts"]
  expect tab.texts(css(".passing")) == ["The rest go to Mei. One will come back to you."]
  expect tab.name_of(css("#marks-robot")) == "5 unknown"

  choose(tab, :buried, :keyboard)
  expect tab.texts(css(".date, .chooser")) == ["Spring 1977 · pick 2 of 20", "Otis’s turn"]
  expect tab.texts(css(".seat-you .points")) == ["120 pts"]
  expect tab.has_text(css(".news"), "Sam enjoyed the tin robot.")
  expect tab.texts(css(".seat-otis .capsule li")) == ["Baseball card"]
}

test "each person's dig finds only finished picks, and nobody else learns of it" {
  set_time_limit(120s)
  other = open_game(pair().after(7, chosen: 1))
  lift(other, "Sam")
  if_not_dug = other.screen()
  other.close()

  // It's pick 7, on which Sam buries a mixtape.
  tab = open_game(pair().after(6))
  lift(tab, "Sam")
  expect names_in_pack(tab)[0] == "Mixtape"
  choose(tab, :buried, :keyboard)
  lift(tab, "Otis")
  expect dig_up(tab, "Sam") == ["Ticket stub", "Orange soda"]
  expect tab.texts(css(".seat-otis .digs-left, .dig")) == ["What you saw", "No digs left"]
  choose(tab, :enjoyed, :keyboard)
  expect tab.texts(css(".seat-you .capsule li")) == ["Ticket stub", "Orange soda", "A secret"]
  expect names_in_pack(tab)[0] == "Comic book"
  choose(tab, :buried, :keyboard)
  expect_only_what_is_public(tab)
  lift(tab, "Sam")
  expect tab.screen() == if_not_dug
  expect dig_up(tab, "Otis") == ["Baseball card", "Ticket stub"]
  _ = play_with_friends(tab, pair(), 8, chosen: 1)
  see_the_end(tab)
  expect totals(tab) == pair_totals
}

test "pressing things at random never breaks a game with friends" {
  set_time_limit(120s)
  tab = open_game(pair().after(each(6, 19), chosen: 1))
  tab.run_random_steps(40)
  expect tab.count(css("h1")) == 1
}
