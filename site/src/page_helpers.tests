// Opens the page, and plays a game for one on it.
import json
import test_tabs { BrowserTab, css, open_blank_tab }

import ./rules/diary { Diary }
import ./rules/things { Fate }
import ./test_helpers/games { Burials }

pub fn open_game(diary: Diary, width: Int = 1280, has_touch: Bool = false) -> BrowserTab {
  open_saved("\{\"diary\":{json.encode(diary)}}", width: width, has_touch: has_touch)
}

pub fn open_saved(saved: Str, width: Int = 1280, has_touch: Bool = false) -> BrowserTab {
  tab = open_blank_tab()
  tab.resize(width, 800)
  if has_touch { tab.add_touch_screen() }
  tab.store(:local, "worth-keeping", saved)
  tab.visit("/")
  tab
}

pub type Device = mouse | keyboard

// Takes the first thing in the pack, and enjoys or buries it.
pub fn choose(tab: BrowserTab, fate: Fate, device: Device) {
  match device {
    :mouse => {
      tab.click(css("#card-0"))
      tab.click(css(if fate == :buried { ".bury" } else { ".enjoy" }))
    }
    :keyboard => {
      tab.press("1")
      tab.press(if fate == :buried { "b" } else { "e" })
    }
  }
}

// Plays a game for one, from the pick numbered `first` through the one numbered `last`.
pub fn play(
  tab: BrowserTab,
  first: Int,
  last: Int,
  burials: Burials = :usual,
  device: Device = :mouse,
) {
  for pick in first..=last { choose(tab, burials.fate_of(:you, pick), device) }
}

pub fn names_in_pack(tab: BrowserTab) -> List<Text> { tab.texts(css(".thing-card strong")) }
