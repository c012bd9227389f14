import test_tabs { css }

import ../rules/diary { Diary }
import ../test_helpers/games { deal_7 }
import ../test_helpers/saves { open_game }
import ../test_helpers/steps { expect_ending }

with test_tabs

test "the line about replays fits from 340 pixels up, and is one line that's clear of the rest" {
  set_time_limit(120s)
  picks = each(0, 20)
  tab = open_game(Diary { ..deal_7.after(picks), is_replay: true })
  if picks == 20 { expect_ending(tab, "1,797", "0") }
  for width in [340, 390, 601, 768, 1000, 1001, 1280] {
    tab.resize(width, 800)
    note = tab.bounding_box(css(".uncounted-note"))
    expect note.x >= 0.0 and note.x + note.width <= F64(width) and note.height < 20.0
    expect not tab.overflows_horizontally(css("html, .uncounted-note"))
    expect tab.bounding_boxes(css("h1, button, .calendar")).all(other => not other.overlaps(note))
  }
}
