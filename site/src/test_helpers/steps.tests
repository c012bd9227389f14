// What a person does on the page, from dealing a game to seeing its museum.
import test_tabs { BrowserTab, css, wait }

import ../rules/calendar { Seat }
import ../rules/things { Fate }
import ./games { Burials, Plan, deal_7 }
import ./saves { open_game }

// The time lapse shows each of the fifty years for 70ms, and then a case is unveiled every 800ms.
pub const time_lapse = 70ms * 50
pub const time_per_case = 800ms

pub fn start_deal(tab: BrowserTab, deal: Int) {
  tab.click(if tab.count(css(".welcome")) == 1 { "Play a friend’s deal" } else { "New game" })
  tab.type(css("dialog input"), "{deal}")
  tab.click("Deal")
}

// The label of the dialog's field for the first seat's name.
pub const first_name = "First seat: name"

// Fills in the dialog for the pair's game, from the first screen.
pub fn seat_the_pair(tab: BrowserTab) {
  tab.click("Play with friends")
  tab.type(css("dialog [inputmode]"), "7")
  tab.type("Rosa’s seat", "Computer")
  tab.type("Otis’s seat", "A person")
}

// Who the dialog has in Rosa's, Otis's and Mei's seats.
pub fn seats_in(tab: BrowserTab) -> List<Text> {
  [Seat.rosa, Seat.otis, Seat.mei].map(seat => tab.value("{seat.label}’s seat"))
}

pub fn names_in_pack(tab: BrowserTab) -> List<Text> { tab.texts(css(".thing-card strong")) }

pub type Device = mouse | keyboard

// Takes the first thing in the pack, and enjoys or buries it.
pub fn choose(tab: BrowserTab, fate: Fate, device: Device) {
  match device {
    :mouse => {
      tab.click(css("#card-0"))
      tab.click(css(if fate == :buried { ".bury" } else { ".enjoy" }))
    }
    :keyboard => {
      tab.press("1")
      tab.press(if fate == :buried { "b" } else { "e" })
    }
  }
}

// Plays a game for one, from the pick numbered `first` through the one numbered `last`.
pub fn play(
  tab: BrowserTab,
  first: Int,
  last: Int,
  burials: Burials = :usual,
  device: Device = :mouse,
) {
  for pick in first..=last { choose(tab, burials.fate_of(:you, pick), device) }
}

// Plays by the keyboard to the end of the year, from the pick numbered `first`, on which `chosen`
// people have already chosen. It lifts each cover that comes, and returns the names on them.
pub fn play_with_friends(tab: BrowserTab, plan: Plan, first: Int, chosen: Int = 0) -> List<Text> {
  people = plan.seating.people()
  var covers = List<Text>()
  tab.set_frame_rate(4)
  for pick in first..=20 {
    order = if pick % 2 == 1 { people } else { people.reversed() }
    for seat in order[if pick == first { chosen } else { 0 }..] {
      if tab.count(css(".cover")) == 1 {
        expect_only_what_is_public(tab)
        covers.push(plan.seating.name_of(seat))
        lift(tab, plan.seating.name_of(seat))
      }

      choose(tab, plan.burials.fate_of(seat, pick), :keyboard)
    }
  }

  covers
}

// A cover's button takes no press for its first half second.
pub fn lift(tab: BrowserTab, name: Str) {
  expect tab.texts(css(".cover h2")) == ["Pass to {name}"]
  wait(500ms)
  tab.click("I’m {name}")
}

// The only things that are pictured are those that were just enjoyed.
pub fn expect_only_what_is_public(tab: BrowserTab) {
  expect tab.count(css(".pack, .decision, .notebook, .dig, .digs-left, dialog")) == 0
  expect tab.count(css("[data-kind]")) == tab.count(css(".bubble.enjoyed [data-kind]"))
  expect tab.count(css(".capsule li:not([data-tip='A secret'])")) == 0
  expect not tab.screen().contains("buried the")
}

// Returns what was found, none of which may show before the digging starts.
pub fn dig_up(tab: BrowserTab, name: Str) -> List<Text> {
  tab.click("Dig up {name}’s capsule")
  expect tab.count(css("dialog [data-kind]")) == 0
  tab.click("Start digging")
  finds = tab.texts(css(".finds li"))
  tab.click("Put it all back")
  finds
}

// Goes from the end of the year to the museum, where every case is still veiled.
pub fn wait_fifty_years(tab: BrowserTab) {
  tab.click("Wait fifty years")
  wait(time_lapse)
}

// Deal 7's museum as it opens, with every case still veiled.
pub fn open_museum(width: Int = 1280, has_touch: Bool = false) -> BrowserTab {
  tab = open_game(deal_7.after(20), width: width, has_touch: has_touch)
  wait_fifty_years(tab)
  tab
}

// Lets the twelve cases be unveiled one by one, with a little time to spare.
pub fn wait_for_every_case() { wait(time_per_case * 12 + 400ms) }

// Goes from the end of the year to the finished museum.
pub fn see_the_end(tab: BrowserTab) {
  wait_fifty_years(tab)
  tab.click("Unveil everything")
}

// This gets there without waiting, since a reload skips the time lapse and the unveiling.
pub fn reload_to_the_end(tab: BrowserTab) {
  tab.click("Wait fifty years")
  tab.reload()
}

// The four totals in the standings, from left to right.
pub fn totals(tab: BrowserTab) -> List<Text> { tab.texts(css(".total")) }

pub const replay_note = "A replay doesn’t count toward your best total."
pub const friends_note = "A game with friends doesn’t count toward your best total."

// Sees the end of a game for one, and checks its total and the best total.
pub fn expect_ending(tab: BrowserTab, total: Str, best: Str) {
  see_the_end(tab)
  expect tab.texts(css(".seat-you .total")) == [total]
  expect tab.texts(css(".record"))[0].ends_with(" · your best total is {best}")
}
