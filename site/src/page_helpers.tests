// Opens the page on a saved game.
import json
import test_tabs { BrowserTab, open_blank_tab }

import ./rules/diary { Diary }

pub fn open_game(diary: Diary, width: Int = 1280, has_touch: Bool = false) -> BrowserTab {
  open_saved("\{\"diary\":{json.encode(diary)}}", width: width, has_touch: has_touch)
}

pub fn open_saved(saved: Str, width: Int = 1280, has_touch: Bool = false) -> BrowserTab {
  tab = open_blank_tab()
  tab.resize(width, 800)
  if has_touch { tab.add_touch_screen() }
  tab.store(:local, "worth-keeping", saved)
  tab.visit("/")
  tab
}
