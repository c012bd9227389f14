// How people's names are shown. The rules for typing them are in views/new_game.tests.
import test_tabs { BrowserTab, css }

import ./test_helpers/games { friends }
import ./test_helpers/saves { open_game }
import ./test_helpers/steps { choose, lift, see_the_end, totals }
import ./test_helpers/tables { expect_table_in_sight }

with test_tabs

test "a name shows as it was typed, wherever its seat is named" {
  tab = open_game(friends(["<b>Jo</b>", none, "Al", none]).after(5))
  lift(tab, "Al")
  expect tab.texts(css(".yard .name")) == ["<b>Jo</b>", "Rosa", "Al", "Mei"]
  expect tab.attribute(css(".seat-otis .above"), "data-tip") == "That’s Al’s house."
  expect tab.has_text(css(".news"), "<b>Jo</b> enjoyed the yo-yo.")
  tab.click("Dig up <b>Jo</b>’s capsule")
  expect tab.texts(css("dialog h2")) == ["Dig up <b>Jo</b>’s capsule?"]
}

// Nothing scrolls sideways, and each figure is whole inside the box that's its neighbor's.
fn expect_to_fit(tab: BrowserTab, boxes: Str, figures: Str) {
  for width in [340, 390, 600, 601, 1001, 1280] {
    tab.resize(width, 800)
    expect not tab.overflows_horizontally(css("html, dialog, h1, h2, .uncounted-note, {boxes}"))
    frames = tab.bounding_boxes(css(boxes))
    for i, figure in tab.bounding_boxes(css(figures)) {
      expect frames[i].x <= figure.x and figure.x + figure.width <= frames[i].x + frames[i].width
    }

    for button in tab.bounding_boxes(css("button")) {
      expect button.x >= 0.0 and button.x + button.width <= F64(width)
    }
  }

  tab.resize(340, 800)
}

test "the longest names fit from 340 pixels up, and hide no figure" {
  set_time_limit(120s)

  // The second letter is among the widest that there are. The first seat goes on to win.
  name = each("W", "Ǆ").repeat(12)
  plan = friends([name, "MMMMMMMMMMMM", "美美美美美美美美美美美美", "Mei"])
  tab = open_game(plan.after(19, chosen: 3), width: 340, has_touch: true)
  expect_to_fit(tab, ".yard", ".yard .points")
  lift(tab, name)
  tab.press("1")
  expect_to_fit(tab, ".yard", ".yard .points")
  tab.click("New game")
  expect_to_fit(tab, "dialog .seat", "dialog .seat input")
  tab.click("Cancel")
  tab.click(css(".seat-otis .dig"))
  expect_to_fit(tab, ".yard", ".yard .points")
  tab.click("Not yet")
  choose(tab, :enjoyed, :keyboard)
  see_the_end(tab)
  expect totals(tab) == ["2,662", "2,050", "2,374", "1,982"]
  expect_to_fit(tab, ".who", ".who .total")
  expect_table_in_sight(tab)
  expect tab.bounding_box(css(".winner svg:not(.portrait)")).width >= 14.0
}
