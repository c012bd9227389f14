import test_tabs { css, open_tab, role }

import ../test_helpers/games { deal_7, pair }
import ../test_helpers/saves { open_game, stored_text }
import ../test_helpers/steps {
  choose, first_name, lift, names_in_pack, seat_the_pair, seats_in, start_deal,
}

with test_tabs

test "a friend's number deals the same packs" {
  tab = open_tab("/")
  tab.click("Play a friend’s deal")
  expect tab.count(css(".giving-up")) == 0
  tab.type(css("dialog input"), " 7 ")
  tab.press("enter")
  expect names_in_pack(tab) == ["Tin robot", "Ticket stub", "Yo-yo", "Orange soda", "Baseball card"]
}

test "the highest number is a deal" {
  tab = open_tab("/")
  start_deal(tab, 99_999)
  expect names_in_pack(tab)
    == ["Comic book", "Baseball card", "Roller skate", "Tin robot", "Comic book"]
  expect tab.texts(css(".thing-card .joy")) == ["+130", "+80", "+140", "+170", "+130"]
}

test "a bad number or a change of heart leaves the game as it was" {
  tab = open_game(deal_7.after(2))
  for mistake in ["0", "100000", "seven"] {
    tab.click("New game")
    expect tab.has_text(css(".giving-up"), "which is deal 7.")
    tab.type(css("dialog input"), mistake)
    tab.click("Deal")
    expect tab.texts(role(:alert)) == ["Enter a number from 1 to 99999, or nothing."]
    tab.click("Cancel")
  }

  expect tab.texts(css(".date")) == ["Spring 1977 · pick 3 of 20"]
}

test "a new game starts clean, with nothing picked up" {
  tab = open_game(deal_7.after(2))
  tab.click(css("#card-0"))
  tab.click("New game")
  tab.click("Deal")
  expect tab.texts(css(".date")) == ["Spring 1977 · pick 1 of 20"]
  expect tab.count(css(".capsule li")) == 0 and tab.count(css(".enjoy")) == 0
}

test "Play with friends starts with Rosa as a person" {
  tab = open_tab("/")
  tab.click("Play with friends")
  expect seats_in(tab) == ["person", "computer", "computer"]
  tab.click("Deal")
  lift(tab, "Sam")
  choose(tab, :enjoyed, :keyboard)
  lift(tab, "Rosa")
  choose(tab, :enjoyed, :keyboard)
  expect tab.texts(css(".date")) == ["Spring 1977 · pick 2 of 20"]
}

test "Play a friend's deal starts a game for one, even after a look at Play with friends" {
  tab = open_tab("/")
  if each(false, true) {
    tab.click("Play with friends")
    tab.click("Cancel")
  }

  tab.click("Play a friend’s deal")
  tab.click("Deal")
  expect tab.count(css(".cover")) == 0 and names_in_pack(tab).size == 5
  expect tab.texts(css(".yard .name")) == ["You", "Rosa", "Otis", "Mei"]
}

test "a second person brings the names, which start as the neighbors' own" {
  tab = open_tab("/")
  tab.click("Play a friend’s deal")
  expect seats_in(tab) == ["computer", "computer", "computer"] and not tab.is_visible(first_name)
  for name in ["Rosa", "Otis", "Mei"] {
    tab.type("{name}’s seat", "A person")
    expect tab.value("{name}’s seat: name") == name
  }

  expect tab.value(first_name) == "Sam"
  tab.type("Otis’s seat: name", " <b>Jo</b> ")
  tab.click("Deal")
  lift(tab, "Sam")
  expect tab.texts(css(".yard .name")) == ["Sam", "Rosa", "<b>Jo</b>", "Mei"]
}

test "a name that can't be used is refused with the reason, and nothing is dealt" {
  tab = open_tab("/")
  seat_the_pair(tab)
  for (name, reason) in [
    ("", "Each person needs a name."),
    ("   ", "Each person needs a name."),
    ("Abcdefghijklm", "A name can have at most 12 characters."),
    (" mei ", "Two seats have the same name, counting the computer’s."),
  ] {
    tab.type(first_name, name)
    tab.click("Deal")
    expect tab.texts(role(:alert)) == [reason]
      and tab.attribute(first_name, "aria-invalid") == "true"
    expect stored_text(tab) is none
  }

  tab.type(first_name, "WWWWWWWWWWWW")
  tab.click("Deal")
  lift(tab, "WWWWWWWWWWWW")
}

test "one mistake is refused at a time, a name before the number, and only its field is marked" {
  tab = open_tab("/")
  tab.click("Play with friends")
  tab.type(css("dialog [inputmode]"), "0")
  tab.type("Mei’s seat", "A person")
  for (name, reason, field) in [
    ("Abcdefghijklm", "A name can have at most 12 characters.", "[aria-label='Mei’s seat: name']"),
    ("Mei", "Enter a number from 1 to 99999, or nothing.", "[inputmode]"),
  ] {
    tab.type("Mei’s seat: name", name)
    tab.click("Deal")
    expect tab.texts(role(:alert)) == [reason]
    expect tab.count(css("[aria-invalid=true]")) == 1
      and tab.attribute(css(field), "aria-invalid") == "true"
    expect tab.count(css(".welcome")) == 1 and stored_text(tab) is none
  }
}

test "a new game is covered, even for the person who was just choosing" {
  tab = open_game(pair().after(0))
  lift(tab, "Sam")
  tab.click("New game")
  tab.click("Deal")
  lift(tab, "Sam")
}
