// Plays a game with friends on the page.
import test_tabs { BrowserTab, css, wait }

import ./page_helpers { choose }
import ./test_helpers/games { Plan }

pub fn lift(tab: BrowserTab, name: Str) {
  expect tab.texts(css(".cover h2")) == ["Pass to {name}"]
  wait(500ms)
  tab.click("I’m {name}")
}

// Plays by the keyboard to the end of the year, from the pick numbered `first`, on which `chosen`
// people have already chosen. It lifts each cover that comes, and returns the names on them.
pub fn play_with_friends(tab: BrowserTab, plan: Plan, first: Int, chosen: Int = 0) -> List<Text> {
  people = plan.seating.people()
  var covers = List<Text>()
  tab.set_frame_rate(4)
  for pick in first..=20 {
    order = if pick % 2 == 1 { people } else { people.reversed() }
    for seat in order[if pick == first { chosen } else { 0 }..] {
      if tab.count(css(".cover")) == 1 {
        expect_only_what_is_public(tab)
        covers.push(plan.seating.name_of(seat))
        lift(tab, plan.seating.name_of(seat))
      }

      choose(tab, plan.burials.fate_of(seat, pick), :keyboard)
    }
  }

  covers
}

// The only things that are pictured are those that were just enjoyed.
pub fn expect_only_what_is_public(tab: BrowserTab) {
  expect tab.count(css(".pack, .decision, .notebook, .dig, .digs-left, dialog")) == 0
  expect tab.count(css("[data-kind]")) == tab.count(css(".bubble.enjoyed [data-kind]"))
  expect tab.count(css(".capsule li:not([data-tip='A secret'])")) == 0
  expect not tab.screen().contains("buried the")
}

// Goes from the end of the year to the finished museum, and returns the totals.
pub fn see_the_end(tab: BrowserTab) -> List<Text> {
  tab.click("Wait fifty years")
  wait(3500ms)
  tab.click("Unveil everything")
  tab.texts(css(".total"))
}
