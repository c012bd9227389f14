// A press that's meant for “Unveil everything” never lands on a button that starts another game.
import test_tabs { BoundingBox, css }

import ../rules/diary { Diary }
import ../rules/turns { rival_choice }
import ../test_helpers/games { deal_7, with_choices }
import ../test_helpers/saves { open_game }
import ../test_helpers/steps { open_museum, wait_fifty_years, wait_for_every_case }

with test_tabs

test "a double click on Unveil doesn't go on to start another game" {
  tab = open_museum()
  tab.double_click("Unveil everything")
  expect tab.count(css(".case h3")) == 12
}

test "on a phone, a tap that's just too late for Unveil doesn't land on Replay" {
  tab = open_museum(width: 390, has_touch: true)
  aimed_at = tab.bounding_box("Unveil everything")
  wait_for_every_case()
  expect not tab.bounding_box("Replay this deal").overlaps(aimed_at)
}

// The last case is unveiled by a timer, so a press that's meant for Unveil may come after it's
// gone.
test "no button turns up within a fingertip of where Unveil was" {
  set_time_limit(120s)
  has_touch = each(false, true)

  // A win has a longer headline than a loss, which moves what's beside and below it.
  is_won = each(false, true)
  tab = open_game(if is_won { well_played() } else { deal_7.after(20) }, has_touch: has_touch)
  wait_fifty_years(tab)
  widths = [340, 390, 480, 560, 600, 601, 700, 820, 900, 1000, 1050, 1100, 1280, 1920]
  aimed_at = widths.map(width => {
    tab.resize(width, 1000)
    within_a_fingertip(tab.bounding_box("Unveil everything"))
  })

  wait_for_every_case()
  expect tab.has_text(css("h1"), "You win!") == is_won
  for i, width in widths {
    tab.resize(width, 1000)
    expect tab.bounding_boxes(css("button")).all(button => not button.overlaps(aimed_at[i]))
  }
}

fn well_played() -> Diary {
  with_choices(Diary { deal: 7 }, 20, (game, seat) => rival_choice(game, seat))
}

// A browser gives a tap to a button that it only just missed.
fn within_a_fingertip(box: BoundingBox) -> BoundingBox {
  BoundingBox {
    x: box.x - 12.0,
    y: box.y - 12.0,
    width: box.width + 24.0,
    height: box.height + 24.0,
  }
}
