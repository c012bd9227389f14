// The page tests play deal 7, and always take the first thing in the pack. Their answers were
// worked out by hand from this record of that game, in which a star marks a burial.
//
//   Turn  You           Rosa          Otis          Mei           Craze
//   0     robot         ball card*    ticket stub*  comic*        ball card
//   1     ticket stub*  ball card     robot*        ball card
//   2     soda          soda          soda*         comic
//   3     yo-yo         ball card     teddy*        ticket stub
//   4     yo-yo         ball card     comic         teddy
//   5     soda*         comic         plate*        lunch box*    comic
//   6     mixtape*      ticket stub   ball card*    comic
//   7     plate         lunch box     comic         yo-yo*
//   8     soda          lunch box     lunch box*    lunch box
//   9     yo-yo         yo-yo         lunch box     snapshot
//   10    mixtape*      skate         lunch box     mixtape       lunch box
//   11    plate         lunch box     mixtape       skate
//   12    snapshot      mixtape       snapshot*     mixtape
//   13    soda          ticket stub   snapshot      comic
//   14    robot         ticket stub   ball card     plate*
//   15    ticket stub*  robot         comic         skate         snapshot
//   16    plate         ticket stub   robot         skate
//   17    ball card     lunch box     comic         mixtape
//   18    teddy         mixtape       snapshot      ticket stub
//   19    ticket stub   soda          teddy         yo-yo
import json
import test_tabs { BrowserTab, css, open_blank_tab }

import ./rules/diary { Diary }
import ./rules/game { Choice }
import ./rules/things { Fate }

const burial_turns = [1, 5, 6, 10, 15]

// Opens the page on that game, as it was saved after `turns` turns.
pub fn open_deal_7(turns: Int = 0, width: Int = 1280) -> BrowserTab {
  open_diary(deal_7_after(turns), width)
}

pub fn deal_7_after(turns: Int) -> Diary {
  var diary = Diary { deal: 7 }
  for turn in 0..turns {
    fate: Fate = if burial_turns.has(turn) { :buried } else { :enjoyed }
    diary.add(:pick(Choice { kind: diary.replay().game.hand(:you)[0], fate }))
  }

  diary
}

pub fn open_diary(diary: Diary, width: Int, has_touch: Bool = false) -> BrowserTab {
  open_saved("\{\"diary\":{json.encode(diary)}}", width: width, has_touch: has_touch)
}

pub fn open_saved(saved: Str, width: Int = 1280, has_touch: Bool = false) -> BrowserTab {
  tab = open_blank_tab()
  tab.resize(width, 800)
  if has_touch { tab.add_touch_screen() }
  tab.store(:local, "worth-keeping", saved)
  tab.visit("/")
  tab
}

pub fn play_turns(tab: BrowserTab, from: Int, to: Int) {
  for turn in from..to {
    tab.click(css("#card-0"))
    tab.click(css(if burial_turns.has(turn) { ".bury" } else { ".enjoy" }))
  }
}

pub fn names_in_pack(tab: BrowserTab) -> List<Text> { tab.texts(css(".thing-card strong")) }
