import test_tabs { BrowserTab, css }

import ../rules/diary { Diary }
import ../rules/game { Choice }
import ../test_helpers/games { Plan, deal_7, four, friends, pair, with_choices }
import ../test_helpers/saves { open_game }
import ../test_helpers/steps {
  choose, dig_up, expect_only_what_is_public, lift, names_in_pack, play,
}

with test_tabs

const heading = "While it went round"

fn lines(tab: BrowserTab) -> List<Text> { tab.texts(css(".went-round li")) }

fn pictures_in_line(tab: BrowserTab, line: Int) -> List<Text> {
  things = ".went-round li:nth-child({line}) .thing"
  List.filled_by(
    tab.count(css(things)),
    i => tab.attribute(css("{things}:nth-child({i + 1})"), "data-kind") else panic("it has a kind"),
  )
}

table lines_in_deal_7(pick: Int) -> List<Text> {
  5    => ["Rosa enjoyed the baseball card.", "Otis buried the orange soda.", "Mei enjoyed the ticket stub."]
  10   => ["Mei enjoyed the comic book.", "Otis enjoyed the comic book.", "Rosa enjoyed the lunch box."]
  15   => ["Rosa enjoyed the lunch box.", "Otis buried the snapshot.", "Mei enjoyed the comic book."]
  20   => ["Mei enjoyed the roller skate.", "Otis enjoyed the comic book.", "Rosa enjoyed the mixtape."]
  else => []
}

test "each season's last pick says what became of the pack, and no other pick does" {
  set_time_limit(120s)
  tab = open_game(deal_7.after(0))
  for pick in 1..=20 {
    expect lines(tab) == lines_in_deal_7(pick) and tab.is_visible(heading) == (pick % 5 == 0)
    play(tab, pick, pick)
  }

  expect tab.is_visible("Wait fifty years") and not tab.is_visible(heading)
}

test "the lines have pictures, and stay when the thing is picked up and after a reload" {
  tab = open_game(deal_7.after(4))
  expect names_in_pack(tab) == ["Yo-yo"]
  expect [1, 2, 3].map(line => pictures_in_line(tab, line))
    == [["ball_card"], ["soda"], ["ticket_stub"]]
  tab.click(css("#card-0"))
  expect lines(tab) == lines_in_deal_7(5)
  tab.reload()
  expect lines(tab) == lines_in_deal_7(5)

  // The street still doesn't say which of Otis's things is the soda.
  expect tab.texts(css(".seat-otis .capsule li")) == List.filled(4, "A secret")
}

test "with friends, each person has the lines for their own pack, and a cover has none" {
  tab = open_game(pair().after(4))
  expect_only_what_is_public(tab)
  lift(tab, "Sam")
  expect lines(tab) == [
    "Rosa enjoyed the baseball card.",
    "Otis buried the ticket stub.",
    "Mei enjoyed the orange soda.",
  ]
  choose(tab, :enjoyed, :keyboard)
  expect_only_what_is_public(tab)
  lift(tab, "Otis")
  expect lines(tab) == [
    "Mei enjoyed the baseball card.",
    "Sam enjoyed the orange soda.",
    "Rosa enjoyed the comic book.",
  ]
}

// Four people bury the first thing in their pack on four picks of deal 7, except that Rosa takes
// the one at `position` from the first seat's pack.
fn all_bury(plan: Plan, position: Int) -> Diary {
  with_choices(plan.after(0), 16, (game, seat) => {
    at = if seat == :rosa and game.turns_played == 1 { position } else { 0 }
    Choice { kind: game.hand(seat)[at], fate: :buried }
  })
}

test "the lines don't say who buried which of several things, beyond what a dig has found" {
  // Rosa and Otis have the ticket stub and the yo-yo, one way round and then the other.
  other = open_game(all_bury(four(), 1))
  lift(other, "Sam")
  if_swapped = other.screen()
  other.close()

  tab = open_game(all_bury(four(), 0))
  lift(tab, "Sam")
  expect tab.screen() == if_swapped
  expect lines(tab) == ["Rosa", "Otis", "Mei"].map(
    name => "{name} buried the ticket stub, the orange soda or the yo-yo."
  )
  expect pictures_in_line(tab, 1) == ["ticket_stub", "soda", "yo_yo"]

  _ = dig_up(tab, "Otis")
  expect lines(tab) == [
    "Rosa buried the ticket stub or the orange soda.",
    "Otis buried the yo-yo.",
    "Mei buried the ticket stub or the orange soda.",
  ]
}

test "two copies among the secrets are both accounted for" {
  // Mei's pack is a ticket stub, a comic book, two teddy bears and a soda.
  tab = open_game(all_bury(four(), 0))
  for name in ["Sam", "Rosa", "Otis"] {
    lift(tab, name)
    choose(tab, :enjoyed, :keyboard)
  }

  lift(tab, "Mei")
  expect lines(tab) == ["Sam", "Rosa", "Otis"].map(
    name => "{name} buried the comic book or one of the two teddy bears."
  )
  expect pictures_in_line(tab, 3) == ["comic", "teddy", "teddy"]
}

// Nothing scrolls sideways or is cut off, no thing's name is split, and the card is clear.
fn expect_lines_to_fit(tab: BrowserTab) {
  for width in [340, 390, 600, 601, 768, 1121, 1280] {
    tab.resize(width, 800)
    expect not tab.overflows_horizontally(css("html, .pack, .went-round, .went-round :is(li, p)"))
    expect not tab.bounding_box(css(".went-round")).overlaps(tab.bounding_box(css("#card-0")))
    expect tab.bounding_boxes(css(".thing-name")).all(name => name.height < 24.0)
  }
}

test "the lines fit from 340 pixels up, with a long name" {
  set_time_limit(120s)
  name = "W".repeat(12)
  tab = open_game(friends([name, none, "Otis", none]).after(9), width: 340)
  lift(tab, "Otis")
  expect lines(tab) == [
    "Rosa enjoyed the ticket stub.",
    "{name} enjoyed the souvenir plate.",
    "Mei enjoyed the lunch box.",
  ]
  expect_lines_to_fit(tab)
}

test "so do the longest lines, with the widest names" {
  set_time_limit(120s)
  names: List<Text?> = ["Sam", "Ǆ".repeat(12), "W".repeat(12), "美".repeat(12)]
  tab = open_game(all_bury(friends(names), 0), width: 340)
  lift(tab, "Sam")
  expect tab.count(css(".went-round .thing")) == 9
  expect_lines_to_fit(tab)
}
