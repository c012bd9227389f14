// Enter alone never gives up a game that's under way, wherever the focus is.
import test_tabs { BrowserTab, css, open_tab }

import ./rules/diary { Diary }
import ./test_helpers/games { deal_7, pair }
import ./test_helpers/saves { Save, open_game, store, stored }

with test_tabs

// Enter may have played on, but every move that was made is still there.
fn expect_kept(tab: BrowserTab, game: Diary) {
  expect stored(tab).diary is some(now)
    and now.deal == game.deal
    and now.moves.starts_with(game.moves)
}

test "from any control on the screen, Enter never gives up the game" {
  set_time_limit(120s)
  game = each(deal_7.after(12), deal_7.after(20), pair().after(0, chosen: 1))
  tab = open_game(game)
  tab.set_frame_rate(4)
  for tab_presses in 0..=tab.count(css("button, [tabindex='0']")) + 1 {
    store(tab, Save { diary: game })
    tab.reload()
    for _ in 0..tab_presses { tab.press("tab") }
    for _ in 0..4 { tab.press("enter") }
    expect_kept(tab, game)
  }
}

test "it makes no difference how the dialog was opened, or what was pressed before that" {
  set_time_limit(120s)
  tab = open_game(deal_7.after(12))
  for opening in ["enter", "space", "shift+enter"] {
    tab.click("New game")
    tab.press("8")
    tab.press("escape")

    // Whatever opened it may still be held.
    tab.focus("New game")
    if opening == "shift+enter" { tab.key_down("shift") }
    tab.press(if opening == "space" { "space" } else { "enter" })
    if opening == "shift+enter" { tab.key_repeat("shift") }
    tab.key_down("enter")
    tab.key_repeat("enter")
    tab.key_up("enter")
    if opening == "shift+enter" { tab.key_up("shift") }
    tab.press("enter")
    expect_kept(tab, deal_7.after(12))
    tab.click("Cancel")
  }
}

test "Enter doesn't give up a game that another tab began after the dialog opened" {
  tab = open_tab("/")
  tab.click(each("Play a friend’s deal", "Play with friends"))
  game = deal_7.after(1)
  store(tab, Save { diary: game }, is_heard: each(false, true))
  for _ in 0..4 { tab.press("enter") }
  expect_kept(tab, game)
}
