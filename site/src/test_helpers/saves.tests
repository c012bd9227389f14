// Puts saves in the browser's storage, and reads them back.
import json { Json }
import test_tabs { BrowserTab, open_blank_tab }

import ../rules/diary { Diary }

// The tests spell this out for themselves, so that they notice if the page's key ever changes.
const storage_key = "worth-keeping"

// What's in the browser's storage. Unlike a Saved, a test can make one with anything in it.
pub data Save {
  diary: Diary? = none,
  is_museum_open: Bool = false,
  best_total: Int = 0,
  played_deals: List<Int> = [],
  is_game_lost: Bool = false,
}

pub Save is Json

pub fn Save.text(self) -> Text { json.encode(self) }

// Opens the page on a save that has just this game.
pub fn open_game(diary: Diary, width: Int = 1280, has_touch: Bool = false) -> BrowserTab {
  open_text(Save { diary }.text(), width: width, has_touch: has_touch)
}

pub fn open_save(save: Save) -> BrowserTab { open_text(save.text()) }

// The text needn't be a save that the page would write today, or one that it can read.
pub fn open_text(text: Str, width: Int = 1280, has_touch: Bool = false) -> BrowserTab {
  tab = open_blank_tab()
  tab.resize(width, 800)
  if has_touch { tab.add_touch_screen() }
  store_text(tab, text)
  tab.visit("/")
  tab
}

// Saves as another tab would. Unless `is_heard`, this tab isn't told, and so falls behind.
pub fn store(tab: BrowserTab, save: Save, is_heard: Bool = true) {
  store_text(tab, save.text(), is_heard: is_heard)
}

pub fn store_text(tab: BrowserTab, text: Str, is_heard: Bool = true) {
  tab.store(:local, storage_key, text, is_heard: is_heard)
}

// The test fails if nothing has been saved, or if it can't be read.
pub fn stored(tab: BrowserTab) -> Save { json.decode<Save>(stored_text(tab) else "") }

pub fn stored_text(tab: BrowserTab) -> Text? { tab.stored(:local, storage_key) }

// A save's text, with `junk` as the value of one of its fields.
pub fn spoil(text: Str, field: Str, junk: Str) -> Text {
  expect text.contains("\"{field}\":")
  text.replace("\"{field}\":", "\"{field}\":{junk},\"was\":")
}
