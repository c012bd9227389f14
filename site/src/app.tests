import test_tabs { BrowserTab, css, open_tab }

import ./test_helpers/games { deal_7 }
import ./test_helpers/saves { open_game }
import ./test_helpers/steps { names_in_pack, play, totals, wait_fifty_years, wait_for_every_case }

with test_tabs

test "a new visitor is dealt a pack of five" {
  tab = open_tab("/")
  tab.click("Open the first pack")
  expect names_in_pack(tab).size == 5
}

test "each card gives its joy and its copies, and the craze adds 50" {
  tab = open_game(deal_7.after(0))
  expect names_in_pack(tab) == ["Tin robot", "Ticket stub", "Yo-yo", "Orange soda", "Baseball card"]
  expect tab.texts(css(".thing-card .joy")) == ["+120", "+110", "+70", "+90", "+130"]
  expect tab.has_text(css("#card-1"), "10 in town")
  expect tab.attribute(css("#card-1 .thing"), "data-kind") == "ticket_stub"
  expect tab.count(css(".sticker")) == 1 and tab.has_text(css("#card-4"), "Craze!")
}

test "the pack says where it goes next, and that changes with the season" {
  tab = open_game(deal_7.after(0))
  expect tab.texts(css(".passing")) == ["The rest go to Rosa. One will come back to you."]
  play(tab, 1, 4)
  expect tab.texts(css(".passing")) == ["It’s the last in the pack."]
  play(tab, 5, 6)
  expect tab.texts(css(".passing")) == ["The rest go to Mei."]
  expect tab.texts(css(".craze")) == ["Summer craze: comic books, +50"]
}

test "picking a thing up shows both of its futures" {
  tab = open_game(deal_7.after(0))
  tab.click(css("#card-4"))
  expect tab.texts(css(".choice strong")) == ["+130", "$0 to $350"]
  expect tab.texts(css(".ladder .price"))
    == ["$350", "$150", "$83", "$50", "$30", "$16", "$7", "$0"]
  tab.click(css("#card-0"))
  expect tab.texts(css(".choice strong")) == ["+120", "$0 to $200"]
  expect tab.attribute(css(".joy-line"), "style")?.contains("0.6") == true
  expect tab.attribute(css(".ladder li:nth-child(2) .bar"), "style")?.contains("0.375") == true
}

test "the prices that your notes rule out are left out" {
  // Of the seven sodas, three have been enjoyed, one is yours, and Otis's has gone missing.
  tab = open_game(deal_7.after(13))
  tab.click(css("#card-0"))
  expect tab.texts(css(".bury strong")) == ["$37 to $66"]
  expect tab.texts(css(".ladder li:not(.ruled-out) .survivors")) == ["3", "4"]
  expect tab.has_text(css(".bury"), "You have 1 already")
}

test "the last pick's price is certain" {
  // Six ticket stubs have been enjoyed, and this would be the fourth to be buried.
  tab = open_game(deal_7.after(19))
  tab.click(css("#card-0"))
  expect tab.texts(css(".bury strong")) == ["$75"]
}

test "a double click spends only one turn" {
  tab = open_game(deal_7.after(0))
  tab.click(css("#card-0"))
  tab.double_click(css(".enjoy"))
  expect names_in_pack(tab).size == 4
}

test "the street shows everyone's points, and what they just did" {
  tab = open_game(deal_7.after(3))
  expect tab.texts(css(".date")) == ["Spring 1977 · pick 4 of 20"]
  expect tab.texts(css(".yard .points")) == ["210 pts", "220 pts", "0 pts", "260 pts"]
  expect tab.texts(css(".bubble b")) == ["+90", "+90", "Buried", "+130"]
  expect tab.has_text(css(".news"), "Rosa enjoyed the orange soda. Otis buried something.")
  expect tab.attribute(css(".seat-mei .bubble .thing"), "data-kind") == "comic"
}

test "the last pick of a season is scored by that season's craze, and not the next one's" {
  tab = open_game(deal_7.after(5))
  expect tab.texts(css(".date")) == ["Summer 1977 · pick 6 of 20"]
  expect tab.count(css(".days .past")) == 5 and tab.count(css(".scenery.summer")) == 1
  expect tab.texts(css(".bubble b")) == ["+70", "+130", "+130", "+80"]
}

test "you can see into your own capsule, and only count what's in the others" {
  tab = open_game(deal_7.after(7))
  expect tab.texts(css(".seat-you .capsule li")) == ["Ticket stub", "Orange soda", "Mixtape"]
  expect tab.texts(css(".seat-otis .capsule li")) == List.filled(6, "A secret")
  expect tab.texts(css(".seat-mei .capsule li")) == ["A secret", "A secret"]
  expect tab.count(css(".capsule [data-kind]")) == 3 and tab.count(css(".bubble [data-kind]")) == 2
}

test "the rules open over the game, and close again" {
  tab = open_game(deal_7.after(0))
  tab.click("How to play")
  expect tab.has_text(css("dialog"), "Every copy in town gets picked")
  expect tab.has_text(css("dialog"), "“While it went round” says what became of the rest.")
  expect tab.has_text(css("dialog"), "Up to four people can share this screen.")
  tab.click("Close")
  expect tab.count(css("dialog")) == 0
}

test "a whole game can be played, from the first pack to the museum and on to the next game" {
  set_time_limit(120s)
  tab = open_game(deal_7.after(0))
  play(tab, 1, 20)
  wait_fifty_years(tab)
  wait_for_every_case()
  expect totals(tab) == ["1,797", "2,360", "2,581", "2,780"]
  tab.click("Play again")
  expect tab.texts(css(".date")) == ["Spring 1977 · pick 1 of 20"]
}

test "no screen is wider than a small phone, a tablet or a laptop" {
  set_time_limit(120s)
  welcome = open_tab("/", browser: "first visit")
  tab = open_game(deal_7.after(15))
  tab.press("1")
  expect fits_every_width(welcome) and fits_every_width(tab)
  play(tab, 16, 20)
  wait_fifty_years(tab)
  wait_for_every_case()
  expect fits_every_width(tab)
}

fn fits_every_width(tab: BrowserTab) -> Bool {
  for width in [340, 768, 1280] {
    tab.resize(width, 800)
    if tab.overflows_horizontally(css("html, .pack")) { return false }
  }

  true
}

test "on a phone, each new screen starts at its top" {
  tab = open_tab("/")
  tab.resize(390, 500)
  tab.click("Open the first pack")
  expect tab.bounding_box(css("h1")).y >= 0.0
}

test "pressing things at random never breaks the page" {
  set_time_limit(120s)
  for picks in [0, 18] {
    tab = open_game(deal_7.after(picks))
    tab.run_random_steps(40)
    expect tab.count(css("h1")) == 1
    tab.close()
  }
}
