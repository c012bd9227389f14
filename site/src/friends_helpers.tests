// In the tests of friends, every person takes the first thing in their pack. “The pair's game” is
// deal 7 with Sam and Otis as people, and Rosa and Mei as the computer.
import test_tabs { BrowserTab, css, wait }

import ./page_helpers { open_diary }
import ./rules/calendar { Seat }
import ./rules/diary { Diary }
import ./rules/game { Choice }
import ./rules/seating { Seating }
import ./rules/things { Fate }

pub const pair_totals: List<Text> = ["1,928", "2,393", "2,047", "2,888"]

pub fn pair() -> Seating { :with_friends(["Sam", none, "Otis", none]) }
pub fn four() -> Seating { :with_friends(["Sam", "Rosa", "Otis", "Mei"]) }

// Picks are numbered from 1.
fn fate_of(seat: Seat, pick: Int) -> Fate {
  is_buried = match seat {
    :you => pick is 2 | 6 | 7 | 11 | 16
    :rosa => false
    :otis => pick is 1 | 3 | 8 | 12 | 19
    :mei => pick is 4 | 9 | 14
  }

  if is_buried { :buried } else { :enjoyed }
}

// Deal 7, as it's saved once the people have made this many choices between them.
pub fn deal_7_with(seating: Seating, choices: Int) -> Diary {
  var diary = Diary { deal: 7, seating }
  for _ in 0..choices {
    draft = diary.replay()
    seat = draft.chooser() else panic("the year is over")
    fate = fate_of(seat, draft.game.turns_played + 1)
    diary.add(:pick(Choice { kind: draft.game.hand(seat)[0], fate }))
  }

  diary
}

pub fn open_pair(choices: Int = 0) -> BrowserTab { open_diary(deal_7_with(pair(), choices), 1280) }

pub fn lift(tab: BrowserTab, name: Str) {
  expect tab.texts(css(".cover h2")) == ["Pass to {name}"]
  wait(500ms)
  tab.click("I’m {name}")
}

pub fn choose(tab: BrowserTab, fate: Fate) {
  tab.press("1")
  tab.press(if fate == :buried { "b" } else { "e" })
}

// Plays on from the choice numbered `from`, counting from 0, to the end of the year. It lifts each
// cover that comes, and returns the names that were on them.
pub fn play_on(tab: BrowserTab, seating: Seating, from: Int) -> List<Text> {
  people = seating.people()
  there_and_back = people + people.reversed()
  var covers = List<Text>()
  tab.set_frame_rate(4)
  for done in from..20 * people.size {
    seat = there_and_back[done % there_and_back.size]
    if tab.count(css(".cover")) == 1 {
      expect_only_what_is_public(tab)
      covers.push(seating.name_of(seat))
      lift(tab, seating.name_of(seat))
    }

    choose(tab, fate_of(seat, done / people.size + 1))
  }

  covers
}

// The only things that are pictured are those that were just enjoyed.
pub fn expect_only_what_is_public(tab: BrowserTab) {
  expect tab.count(css(".pack, .decision, .notebook, .dig, .digs-left, dialog")) == 0
  expect tab.count(css("[data-kind]")) == tab.count(css(".bubble.enjoyed [data-kind]"))
  expect tab.count(css(".capsule li:not([data-tip='A secret'])")) == 0
  expect not tab.screen().contains("buried the")
}

// Goes from the end of the year to the finished museum, and returns the totals.
pub fn see_the_end(tab: BrowserTab) -> List<Text> {
  tab.click("Wait fifty years")
  wait(3500ms)
  tab.click("Unveil everything")
  tab.texts(css(".total"))
}
