import test_tabs { BrowserTab, css }

import ../test_helpers/games { deal_7 }
import ../test_helpers/saves { open_game }
import ../test_helpers/steps { play }
import ../test_helpers/tables { cells_under, expect_table_in_sight }

with test_tabs

fn marks(tab: BrowserTab, kind: Kind) -> Text { tab.name_of(css("#marks-{kind.name}")) }

test "at first every copy is unknown, and the best price is a sole survivor's" {
  tab = open_game(deal_7.after(0))
  expect tab.texts(css(".notebook .rule")) == ["Price = $50 × enjoyed ÷ buried"]
  expect tab.count(css(".marks .unknown")) == 80
  expect tab.texts(css(".legend li:has(.elsewhere)")) == ["buried by a rival"]
  expect tab.texts(css(".best"))[..4] == ["$450", "$400", "$400", "$350"]
}

test "after spring, it has the burials from packs that you'd held, and no others" {
  tab = open_game(deal_7.after(5))
  expect marks(tab, :soda) == "2 enjoyed, 1 buried by a rival, 4 unknown"
  expect marks(tab, :teddy) == "1 enjoyed, 1 buried by a rival, 2 unknown"

  // Otis buried one of each before those packs reached you.
  expect marks(tab, :ticket_stub) == "1 enjoyed, 1 in your capsule, 8 unknown"
  expect marks(tab, :robot) == "1 enjoyed, 4 unknown"

  expect tab.count(css("#marks-soda .enjoyed")) == 2
    and tab.count(css("#marks-soda .elsewhere")) == 1
  expect tab.texts(css(".best"))[..6] == ["$200", "$400", "$400", "$350", "$350", "$125"]
}

test "a kind that's all accounted for has no best price" {
  tab = open_game(deal_7.after(17))
  expect marks(tab, :skate) == "4 enjoyed"
  expect tab.texts(css(".best"))[10] == "–"
}

test "At best sorts up and then down, with no price last, and stays sorted on the next pick" {
  tab = open_game(deal_7.after(17))
  for (first, last) in [
    ("Teddy bear $50", "Comic book $400"), ("Comic book $400", "Teddy bear $50"),
  ] {
    tab.click("At best")
    rows = tab.texts(css("tbody tr"))
    expect rows[0] == first and rows[10] == last and rows[11] == "Roller skate –"
  }

  play(tab, 18, 18)
  expect tab.texts(css(".best"))[..6] == ["$100", "$83", "$75", "$75", "$66", "$50"]
  expect tab.texts(css(".best"))[6..] == List.filled(6, "–")
}

test "the kinds in your pack stand out, and so does the one you've picked up" {
  tab = open_game(deal_7.after(3))
  tab.click(css("#card-0"))
  expect tab.texts(css(".held")) == ["Baseball card", "Yo-yo"]
  expect tab.texts(css(".chosen")) == ["Yo-yo"]
}

test "once you've held every pack, what you never saw must be buried" {
  // Mei buried a comic on the first turn, and it's only now that no pack could be hiding it.
  expect marks(open_game(deal_7.after(18)), :comic) == "8 enjoyed, 1 buried by a rival"
}

test "on a phone, every best price is in sight" {
  set_time_limit(120s)
  tab = open_game(deal_7.after(13), width: each(340, 360, 390))
  expect cells_under(tab, "At best")
    == ["$200", "$400", "$175", "$350", "$83", "$66", "$100", "$200", "$200", "$200", "$150", "$50"]
  expect_table_in_sight(tab)
}

test "on a small phone, the longest row has room for its name, ten marks and its price" {
  tab = open_game(deal_7.after(0), width: 340)
  row = "tr:has(#marks-ticket_stub)"
  expect tab.texts(css("{row} .name, {row} .best")) == ["Ticket stub", "$450"]
  parts = tab.bounding_boxes(css("{row} .name, {row} .mark, {row} .best"))
  expect parts.size == 12 and parts.all(part => parts.count(other => part.overlaps(other)) == 1)
  expect_table_in_sight(tab)
}

test "on a laptop, the notebook has room for its longest name in bold" {
  tab = open_game(deal_7.after(7), width: 1366)
  expect tab.texts(css(".held")) == ["Lunch box", "Souvenir plate"]
  expect_table_in_sight(tab)
}
