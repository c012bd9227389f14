import test_tabs { BrowserTab, css, open_tab, role, wait }

import ../test_helpers/games { pair, pair_totals }
import ../test_helpers/saves { Save, open_game, store, stored_text }
import ../test_helpers/steps {
  choose, expect_only_what_is_public, lift, names_in_pack, play_with_friends, see_the_end, totals,
}

with test_tabs

fn is_covered_for(tab: BrowserTab, name: Str) -> Bool {
  tab.texts(css(".cover h2")) == ["Pass to {name}"] and tab.count(css(".pack")) == 0
}

test "a double click, and then the shortcuts, stop at the cover" {
  tab = open_game(pair().after(0))
  lift(tab, "Sam")
  tab.click(css("#card-0"))
  tab.double_click(css(".enjoy"))
  wait(1s)
  saved = stored_text(tab)
  for key in ["1", "e", "enter", "space"] { tab.press(key) }
  expect is_covered_for(tab, "Otis") and stored_text(tab) == saved
  lift(tab, "Otis")
  expect names_in_pack(tab)
    == ["Baseball card", "Orange soda", "Ticket stub", "Baseball card", "Comic book"]
  expect tab.count(css(".enjoy")) == 0
}

test "a cover's button takes no press until a double tap would be over" {
  tab = open_game(pair().after(0))
  lift(tab, "Sam")
  choose(tab, :enjoyed, :keyboard)
  wait(400ms)
  expect tab.is_disabled("I’m Otis")
  wait(100ms)
  expect tab.is_enabled("I’m Otis")
}

test "a key that's held doesn't lift the cover, or choose for the next person" {
  key = each("enter", "e")
  tab = open_game(pair().after(0))
  lift(tab, "Sam")
  tab.press("1")
  tab.focus(css(".enjoy"))
  tab.key_down(key)
  wait(1s)
  tab.key_repeat(key)
  tab.focus("I’m Otis")
  tab.key_repeat(key)
  expect is_covered_for(tab, "Otis")
  lift(tab, "Otis")
  tab.click(css("#card-1"))
  tab.key_repeat(key)
  expect tab.texts(css(".date")) == ["Spring 1977 · pick 1 of 20"]
}

test "the keyboard can lift the cover, and is then on the pack" {
  tab = open_game(pair().after(0))
  wait(500ms)
  expect tab.is_focused(css(".cover h2"))
  tab.press("tab")
  tab.press("enter")
  expect tab.is_focused(css("#card-0"))
}

test "a tooltip on a secret doesn't outlast its owner's turn" {
  secret = each(".seat-you .capsule li", "#marks-ticket_stub")

  // At this width the street stays where it is, so the pointer is still on the capsule.
  tab = open_game(pair().after(2), width: 900)
  tab.resize(900, 1600)
  lift(tab, "Sam")
  tab.press("1")
  tab.hover(css(secret))
  wait(1s)
  expect tab.is_visible(role(:tooltip))
  if each(false, true) {
    tab.press("e")
  } else {
    store(tab, Save { diary: pair().after(2, chosen: 1) })
  }

  expect is_covered_for(tab, "Otis")
  expect tab.texts(role(:tooltip)).all(tip => tip == "A secret")
}

test "a reload, a second tab and a tab that catches up are all covered" {
  set_time_limit(120s)
  tab = open_game(pair().after(6))
  lift(tab, "Sam")
  choose(tab, :buried, :keyboard)
  lift(tab, "Otis")
  tab.reload()
  other = open_tab("/")
  expect is_covered_for(tab, "Otis") and is_covered_for(other, "Otis")

  // The first tab hears of this choice, and covers the screen though it's still Otis's turn.
  lift(tab, "Otis")
  lift(other, "Otis")
  choose(other, :enjoyed, :keyboard)
  expect is_covered_for(tab, "Otis") and other.count(css(".cover")) == 0
  expect tab.texts(css(".date")) == ["Summer 1977 · pick 8 of 20"]
}

test "a choice in a tab that has fallen behind is dropped, and it catches up to a cover" {
  set_time_limit(120s)
  tab = open_game(pair().after(6, chosen: 1))
  lift(tab, "Otis")
  store(tab, Save { diary: pair().after(7) }, is_heard: false)
  choose(tab, :buried, :keyboard)
  expect is_covered_for(tab, "Otis")
  expect tab.texts(css(".date")) == ["Summer 1977 · pick 8 of 20"]
  _ = play_with_friends(tab, pair(), 8)
  see_the_end(tab)
  expect totals(tab) == pair_totals
}

test "catching up closes a dig, and puts its finds away" {
  tab = open_game(pair().after(6, chosen: 1))
  lift(tab, "Otis")
  tab.click(css(".seat-mei .dig"))
  tab.click("Start digging")
  store(tab, Save { diary: pair().after(7, chosen: 1) })
  expect_only_what_is_public(tab)
  lift(tab, "Sam")
  expect tab.count(css("dialog")) == 0
}
