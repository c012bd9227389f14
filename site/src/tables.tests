// What has to hold of both tables, in any game and at any width. Each game takes seconds in
// Chromium, so they're drawn from a few seeds, and not generated by the hundred.
import random
import test_tabs { BrowserTab, css }

import ./rules/calendar { season_of, turn_count }
import ./rules/diary { Diary }
import ./rules/gains { gain_from }
import ./rules/game { Choice }
import ./rules/notes { note_on }
import ./rules/scores { final_price }
import ./rules/secrets { sight_of }
import ./rules/things { Fate, Kind, joy_of }
import ./test_helpers/games { deal_7, with_choices }
import ./test_helpers/saves { open_game }
import ./test_helpers/steps { reload_to_the_end }
import ./test_helpers/tables { cells_under, expect_table_in_sight }
import ./views/appraisal { reason_for }

with test_tabs

// Every other game is on a touch screen, for which the look makes text larger.
const game_count = 4

// The narrowest screen, and both sides of each width at which a style sheet changes a table's room.
const edge_widths = [340, 600, 601, 768, 769, 1120, 1121, 1699, 1700]

fn draw_diary(edit rng: random.Rng, picks: Int) -> Diary {
  with_choices(Diary { deal: 1 + rng.below(99_999) }, picks, (game, seat) => {
    hand = game.hand(seat)
    Choice { kind: hand[rng.below(hand.size)], fate: Fate.all[rng.below(2)] }
  })
}

fn draw_phone_width(edit rng: random.Rng) -> Int { 340 + rng.below(100) }

// The table has to be in sight and pass `check` as it was opened, and then as it's resized.
fn at_each_width(tab: BrowserTab, edit rng: random.Rng, check: fn()) {
  check()
  expect_table_in_sight(tab)
  for width in edge_widths.list() + [340 + rng.below(1600), draw_phone_width(edit rng)] {
    tab.resize(width, 1000)
    check()
    expect_table_in_sight(tab)
  }
}

// A table is widest when it's sorted by every column, since each heading then has a number too.
fn expect_in_sight_when_sorted(tab: BrowserTab) {
  tab.key_down("shift")
  for heading in tab.texts(css("th button")) { tab.click(heading) }
  tab.key_up("shift")
  expect tab.texts(css("th"))[0] == "Thing 1"
  for width in edge_widths {
    tab.resize(width, 1000)
    expect_table_in_sight(tab)
  }
}

test "the notebook has each name, mark and price in sight, under its heading" {
  set_time_limit(120s)
  seed = each(1..=game_count)
  var rng = random.new(seed)
  picks = rng.below(turn_count)
  diary = draw_diary(edit rng, picks)
  sight = sight_of(diary.replay().game, :you)
  prices = Kind.all.map(kind => note_on(sight, kind).best_price().map(price => "${price}") else "–")
  tab = open_game(diary, width: draw_phone_width(edit rng), has_touch: seed % 2 == 0)
  at_each_width(tab, edit rng, () => {
    expect cells_under(tab, "Thing") == Kind.all.map(kind => "{kind.label}")
    expect cells_under(tab, "At best") == prices
    expect tab.bounding_boxes(css(".marks .mark")).size == 80
  })

  expect_in_sight_when_sorted(tab)
}

test "the museum's table has each figure in sight, under its heading" {
  set_time_limit(120s)
  seed = each(1..=game_count)
  var rng = random.new(seed)
  diary = draw_diary(edit rng, turn_count)
  game = diary.replay().game
  burials = game.picks.filter(pick => pick.seat == :you and pick.fate == :buried)
  joys = burials.map(pick => joy_of(pick.kind, game.deal.craze(season_of(pick.turn))))
  prices = burials.map(pick => final_price(game, pick.kind) else panic("it was buried"))
  gains = burials.map(pick => gain_from(game, pick).points())
  things = List.filled_by(burials.size, i => {
    reason = reason_for(gain_from(game, burials[i]), prices[i])
    expect (reason is none) == (gains[i] == prices[i] - joys[i])
    if reason is some(why) { "{burials[i].kind.label} {why}" } else { "{burials[i].kind.label}" }
  })

  tab = open_game(diary, width: draw_phone_width(edit rng), has_touch: seed % 2 == 0)
  reload_to_the_end(tab)
  at_each_width(tab, edit rng, () => {
    expect cells_under(tab, "Thing") == things
    expect cells_under(tab, "Passed up") == joys.map(joy => "{joy}")
    expect cells_under(tab, "Price") == prices.map(price => "${price}")
    expect cells_under(tab, "Gain")
      == gains.map(gain => if gain < 0 { "−{-gain}" } else { "+{gain}" })
    if tab.is_visible("Buried in") {
      expect cells_under(tab, "Buried in") == burials.map(pick => "{season_of(pick.turn).label}")
    }
  })

  expect_in_sight_when_sorted(tab)
}

test "a table doesn't fit a phone by making its figures small" {
  // The notebook's text is 0.8rem on a phone and 0.9rem on a laptop. The museum's stays the same.
  expect share_on_a_phone(open_game(deal_7.after(0)), ".best") > 0.88
  tab = open_game(deal_7.after(20))
  reload_to_the_end(tab)
  expect share_on_a_phone(tab, ".gain") > 0.99
}

// How wide the first match is on the smallest phone, as a share of its width on a laptop.
fn share_on_a_phone(tab: BrowserTab, selector: Str) -> F64 {
  on_laptop = tab.bounding_boxes(css(selector))[0].width
  tab.resize(340, 800)
  tab.bounding_boxes(css(selector))[0].width / on_laptop
}
