// When Enter deals a new game. By itself it never gives up one that's under way.
import test_tabs { BrowserTab, css, open_tab }

import ./rules/diary { Diary }
import ./test_helpers/games { deal_7, pair }
import ./test_helpers/saves { Save, open_game, store, stored, stored_text }
import ./test_helpers/steps { names_in_pack }

with test_tabs

test "with no game to lose, Enter deals at once" {
  is_first_visit = each(false, true)
  tab = if is_first_visit { open_tab("/") } else { open_game(deal_7.after(0)) }
  tab.click(if is_first_visit { "Play a friend’s deal" } else { "New game" })
  tab.press("enter")
  expect tab.count(css("dialog, .cover")) == 0 and names_in_pack(tab).size == 5
  expect stored(tab).diary is some(diary) and diary.deal != 7
}

test "Enter gives up a game on Deal, or after a number or anything else has been pressed" {
  tab = open_game(deal_7.after(12))
  tab.press_in("New game", "enter")
  tab.press("enter")
  step = each("a number", "a pasted number", "Deal", "a key", "a click")
  match step {
    "a number" => tab.press("8")
    "a pasted number" => tab.paste(css("dialog input"), "8")
    "Deal" => tab.focus("Deal")
    "a key" => tab.press("backspace")
    else => tab.click(css("dialog input"))
  }

  tab.press("enter")
  expect tab.texts(css(".date")) == ["Spring 1977 · pick 1 of 20"] and tab.count(css("dialog")) == 0
  expect (stored(tab).diary?.deal == 8) == step.ends_with("number")
}

test "Enter on New game, however often, leaves a game that's under way as it was" {
  (picks, date) = each((12, "Fall 1977 · pick 13 of 20"), (20, "Winter 1977 · all picked"))
  tab = open_game(deal_7.after(picks))
  saved = stored_text(tab)
  if each(false, true) { tab.click("New game") } else { tab.press_in("New game", "enter") }
  for _ in 0..6 {
    tab.press("enter")
    expect tab.has_text(css(".giving-up"), "which is deal 7.")
  }

  tab.reload()
  expect tab.texts(css(".date")) == [date] and stored_text(tab) == saved
}

// Enter may have played on, but every move that was made is still there.
fn expect_kept(tab: BrowserTab, game: Diary) {
  expect stored(tab).diary is some(now)
    and now.deal == game.deal
    and now.moves.starts_with(game.moves)
}

test "from any control on the screen, Enter never gives up the game" {
  set_time_limit(120s)
  game = each(deal_7.after(12), deal_7.after(20), pair().after(0, chosen: 1))
  tab = open_game(game)
  tab.set_frame_rate(4)
  for tab_presses in 0..=tab.count(css("button, [tabindex='0']")) + 1 {
    store(tab, Save { diary: game })
    tab.reload()
    for _ in 0..tab_presses { tab.press("tab") }
    for _ in 0..4 { tab.press("enter") }
    expect_kept(tab, game)
  }
}

test "it makes no difference how the dialog was opened, or what was pressed before that" {
  set_time_limit(120s)
  tab = open_game(deal_7.after(12))
  for opening in ["enter", "space", "shift+enter"] {
    tab.click("New game")
    tab.press("8")
    tab.press("escape")

    // Whatever opened it may still be held.
    tab.focus("New game")
    if opening == "shift+enter" { tab.key_down("shift") }
    tab.press(if opening == "space" { "space" } else { "enter" })
    if opening == "shift+enter" { tab.key_repeat("shift") }
    tab.key_down("enter")
    tab.key_repeat("enter")
    tab.key_up("enter")
    if opening == "shift+enter" { tab.key_up("shift") }
    tab.press("enter")
    expect_kept(tab, deal_7.after(12))
    tab.click("Cancel")
  }
}

test "Enter doesn't give up a game that another tab began after the dialog opened" {
  tab = open_tab("/")
  tab.click(each("Play a friend’s deal", "Play with friends"))
  game = deal_7.after(1)
  store(tab, Save { diary: game }, is_heard: each(false, true))
  for _ in 0..4 { tab.press("enter") }
  expect_kept(tab, game)
}
