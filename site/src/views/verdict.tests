import test_tabs { css }

import ../test_helpers/games { Plan, four, friends }
import ../test_helpers/saves { open_game }
import ../test_helpers/steps { expect_ending, see_the_end, totals }

with test_tabs

fn verdict_for(winner: Seat, name: Str) -> Text {
  var names: List<Text?> = ["Al", "Bo", "Cy", "Di"]
  names[Int(winner)] = name
  verdict([winner], :with_friends(names))
}

test "in any seat, You win in any mix of capitals, and anyone else wins" {
  seat = Seat.all[each(0..4)]
  you = "{each("y", "Y")}{each("o", "O")}{each("u", "U")}"
  expect verdict_for(seat, you) == "{you} win, fifty years on."
  for other in ["{you}ng", "Ba{you}", "{you} two", "{you}!", "Yo", "Yoü"] {
    expect verdict_for(seat, other) == "{other} wins, fifty years on."
  }
}

test "a winner who's called You gets a verb to match, and other sentences take the name as it is" {
  (name, verb) = each(("You", "win"), ("YOU", "win"), ("Youssef", "wins"))
  tab = open_game(friends([name, "Rosa", "Otis", "Mei"]).after(20))
  see_the_end(tab)
  expect totals(tab) == ["2,662", "2,050", "2,374", "1,982"]
  expect tab.texts(css("h1")) == ["{name} {verb}, fifty years on."]
  expect tab.has_text(css(".seat-you .summary"), "{name} passed up")
}

test "two rivals who tie share the win, and just they have crowns" {
  tab = open_game(Plan { deal: 360 }.after(20))
  expect_ending(tab, "1,818", "1,818")
  expect totals(tab) == ["1,818", "2,275", "2,423", "2,423"]
  expect tab.texts(css("h1")) == ["Otis and Mei share the win."]
  expect tab.texts(css(".who span:has(svg)")) == ["Otis", "Mei"]
}

test "four people who bury everything share the win at 0" {
  tab = open_game(four().burying_everything().after(20))
  see_the_end(tab)
  expect totals(tab) == ["0", "0", "0", "0"] and tab.count(css(".winner")) == 4
  expect tab.texts(css("h1")) == ["Sam, Rosa, Otis and Mei share the win."]
}
