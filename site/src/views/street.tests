import test_tabs { css }

import ../test_helpers/games { deal_7 }
import ../test_helpers/saves { open_game }

with test_tabs

test "the street shows everyone's points, and what they just did" {
  tab = open_game(deal_7.after(3))
  expect tab.texts(css(".date")) == ["Spring 1977 · pick 4 of 20"]
  expect tab.texts(css(".yard .points")) == ["210 pts", "220 pts", "0 pts", "260 pts"]
  expect tab.texts(css(".bubble b")) == ["+90", "+90", "Buried", "+130"]
  expect tab.has_text(css(".news"), "Rosa enjoyed the orange soda. Otis buried something.")
  expect tab.attribute(css(".seat-mei .bubble .thing"), "data-kind") == "comic"
}

test "the last pick of a season is scored by that season's craze, and not the next one's" {
  tab = open_game(deal_7.after(5))
  expect tab.texts(css(".date")) == ["Summer 1977 · pick 6 of 20"]
  expect tab.count(css(".days .past")) == 5 and tab.count(css(".scenery.summer")) == 1
  expect tab.texts(css(".bubble b")) == ["+70", "+130", "+130", "+80"]
}

test "you can see into your own capsule, and only count what's in the others" {
  tab = open_game(deal_7.after(7))
  expect tab.texts(css(".seat-you .capsule li")) == ["Ticket stub", "Orange soda", "Mixtape"]
  expect tab.texts(css(".seat-otis .capsule li")) == List.filled(6, "A secret")
  expect tab.texts(css(".seat-mei .capsule li")) == ["A secret", "A secret"]
  expect tab.count(css(".capsule [data-kind]")) == 3 and tab.count(css(".bubble [data-kind]")) == 2
}
