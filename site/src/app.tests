// The page as a whole, from one screen to the next.
import test_tabs { BrowserTab, css, open_tab }

import ./test_helpers/games { deal_7 }
import ./test_helpers/saves { open_game }
import ./test_helpers/steps {
  names_in_pack, play, start_deal, totals, wait_fifty_years, wait_for_every_case,
}

with test_tabs

test "a new visitor is dealt a pack of five" {
  tab = open_tab("/")
  tab.click("Open the first pack")
  expect names_in_pack(tab).size == 5
}

// This is the example in README.md.
test "a whole game can be played, from the first pack to the museum and on to the next game" {
  set_time_limit(120s)
  tab = open_tab("/")
  start_deal(tab, 7)
  expect tab.texts(css("#card-0 :is(strong, .joy)")) == ["Tin robot", "+120"]
  play(tab, 1, 20)
  wait_fifty_years(tab)
  wait_for_every_case()
  expect tab.texts(css(".case:has([data-kind=ticket_stub]) :is(.sum, .price)"))
    == ["$50 × 7 enjoyed ÷ 3 buried", "$116"]
  expect tab.texts(css(".seat-you .parts")) == ["1,140 enjoyed + $657 buried"]
  expect totals(tab) == ["1,797", "2,360", "2,581", "2,780"]
  tab.click("Play again")
  expect tab.texts(css(".date")) == ["Spring 1977 · pick 1 of 20"]
}

test "no screen is wider than a small phone, a tablet or a laptop" {
  set_time_limit(120s)
  welcome = open_tab("/", browser: "first visit")
  tab = open_game(deal_7.after(15))
  tab.press("1")
  expect fits_every_width(welcome) and fits_every_width(tab)
  play(tab, 16, 20)
  wait_fifty_years(tab)
  wait_for_every_case()
  expect fits_every_width(tab)
}

fn fits_every_width(tab: BrowserTab) -> Bool {
  for width in [340, 768, 1280] {
    tab.resize(width, 800)
    if tab.overflows_horizontally(css("html, .pack")) { return false }
  }

  true
}

test "on a phone, each new screen starts at its top" {
  tab = open_tab("/")
  tab.resize(390, 500)
  tab.click("Open the first pack")
  expect tab.bounding_box(css("h1")).y >= 0.0
}

test "pressing things at random never breaks the page" {
  set_time_limit(120s)
  for picks in [0, 18] {
    tab = open_game(deal_7.after(picks))
    tab.run_random_steps(40)
    expect tab.count(css("h1")) == 1
    tab.close()
  }
}
