// A tab may act before it has heard of another tab's save.
import test_tabs { BrowserTab, css }

import ./page_helpers { open_deal_7, play_turns }

with test_tabs

fn save_unheard(tab: BrowserTab, saved: Saved) {
  tab.store(:local, "worth-keeping", json.encode(saved), is_heard: false)
}

fn saved_in(tab: BrowserTab) -> Saved? {
  json.try_decode<Saved>(try tab.stored(:local, "worth-keeping"))
}

test "a pick that was meant for a turn that has gone isn't spent on the next" {
  // There's a ticket stub in both your first pack and your second.
  elsewhere = Saved {
    diary: Diary { deal: 7, moves: [:pick(Choice { kind: :robot, fate: :enjoyed })] },
  }

  tab = open_deal_7()
  tab.click(css("#card-1"))
  save_unheard(tab, elsewhere)
  tab.click(css(".bury"))
  expect saved_in(tab) == elsewhere

  play_turns(tab, 1, 2)
  expect tab.texts(css(".seat-you .capsule li")) == ["Ticket stub"]
}

test "waiting fifty years doesn't open the museum on a game that another tab has just begun" {
  tab = open_deal_7(turns: 20)
  save_unheard(tab, Saved { diary: Diary { deal: 8 } })
  tab.click("Wait fifty years")
  expect saved_in(tab)
    == Saved { diary: Diary { deal: 8 }, is_museum_open: false, best_total: 1797 }
}
