import test_tabs { BoundingBox, BrowserTab, becomes_true, css, wait }

import ../rules/diary { Diary }
import ../rules/turns { rival_choice }
import ../test_helpers/games { deal_7, friends, with_choices }
import ../test_helpers/saves { open_game }
import ../test_helpers/steps {
  time_lapse, time_per_case, totals, wait_fifty_years, wait_for_every_case,
}

with test_tabs

fn open_museum() -> BrowserTab {
  tab = open_game(deal_7.after(20))
  wait_fifty_years(tab)
  tab
}

test "the year ends with a count of what's buried, and then the years go by" {
  tab = open_game(deal_7.after(20))
  expect tab.has_text(css(".year-end"), "has 18 things under the snow")
  expect tab.count(css(".dig")) == 0 and tab.count(css(".capsule [data-kind]")) == 5
  tab.click("Wait fifty years")
  wait(time_lapse / 2)
  expect tab.texts(css("h1")) == ["2002"]
}

test "each case has its kind's counts, its price and its lenders" {
  tab = open_museum()
  tab.click("Unveil everything")
  expect tab.texts(css(".case h3")) == [
    "Roller skate", "Souvenir plate", "Ticket stub", "Orange soda", "Baseball card", "Mixtape",
    "Teddy bear", "Lunch box", "Snapshot", "Tin robot", "Yo-yo", "Comic book",
  ]
  expect tab.texts(css(".case .price")) == [
    "None survive", "$75", "$116", "$125", "$150", "$150", "$150", "$175", "$200", "$200", "$250",
    "$400",
  ]
  expect tab.texts(css(".case:nth-child(3) .sum")) == ["$50 × 7 enjoyed ÷ 3 buried"]
  expect tab.texts(css(".case:nth-child(3) .lenders li")) == ["Otis", "You", "You"]
  expect tab.attribute(css(".case:nth-child(3) .thing"), "data-kind") == "ticket_stub"
  expect tab.texts(css(".case:has(.ribbon) h3"))
    == ["Teddy bear", "Snapshot", "Tin robot", "Yo-yo", "Comic book"]
  expect tab.has_text(css(".lost"), "All 4 were loved to bits.")
}

test "the totals grow with each case, and the winner is named only after the last" {
  tab = open_museum()
  expect totals(tab) == ["1,140", "2,210", "1,390", "1,880"]
  expect tab.count(css(".case h3")) == 0

  // The skate, the plates and the ticket stubs come first.
  wait(time_per_case * 3 + 100ms)
  expect totals(tab) == ["1,372", "2,210", "1,581", "1,955"]
  expect tab.texts(css("h1")) == ["The capsules are open…"] and tab.count(css(".winner")) == 0

  wait_for_every_case()
  expect totals(tab) == ["1,797", "2,360", "2,581", "2,780"]
  expect tab.texts(css(".seat-you .parts")) == ["1,140 enjoyed + $657 buried"]
  expect tab.attribute(css(".seat-you .paid"), "style")?.contains("23%") == true
  expect tab.attribute(css(".seat-you .bar .enjoyed"), "style")?.contains("41%") == true
  expect tab.texts(css("h1")) == ["Mei wins, fifty years on."]
  expect tab.count(css(".winner.seat-mei")) == 1 and tab.count(css(".winner")) == 1
}

test "your capsule is appraised against the points that you passed up" {
  tab = open_museum()
  expect tab.count(css(".appraisal")) == 0
  tab.click("Unveil everything")
  expect tab.texts(css(".summary"))
    == ["You passed up 550 points to bury 5 things, and the museum paid $657."]
  expect tab.texts(css(".appraisal tbody td"))[5..10]
    == ["Orange soda", "Summer", "90", "$125", "+35"]
  expect tab.texts(css(".gain")) == ["+90", "+35", "+230", "−170", "−78"]
}

test "a double click on Unveil doesn't go on to start another game" {
  tab = open_museum()
  tab.double_click("Unveil everything")
  expect tab.count(css(".case h3")) == 12
}

test "on a phone, a tap that's just too late for Unveil doesn't land on Replay" {
  tab = open_game(deal_7.after(20), width: 390, has_touch: true)
  wait_fifty_years(tab)
  aimed_at = tab.bounding_box("Unveil everything")
  wait_for_every_case()
  expect not tab.bounding_box("Replay this deal").overlaps(aimed_at)
}

// The last case is unveiled by a timer, so a press that's meant for Unveil may come after it's
// gone.
test "no button turns up within a fingertip of where Unveil was" {
  set_time_limit(120s)
  has_touch = each(false, true)

  // A win has a longer headline than a loss, which moves what's beside and below it.
  is_won = each(false, true)
  tab = open_game(if is_won { well_played() } else { deal_7.after(20) }, has_touch: has_touch)
  wait_fifty_years(tab)
  widths = [340, 390, 480, 560, 600, 601, 700, 820, 900, 1000, 1050, 1100, 1280, 1920]
  aimed_at = widths.map(width => {
    tab.resize(width, 1000)
    within_a_fingertip(tab.bounding_box("Unveil everything"))
  })

  wait_for_every_case()
  expect tab.has_text(css("h1"), "You win!") == is_won
  for i, width in widths {
    tab.resize(width, 1000)
    expect tab.bounding_boxes(css("button")).all(button => not button.overlaps(aimed_at[i]))
  }
}

fn well_played() -> Diary {
  with_choices(Diary { deal: 7 }, 20, (game, seat) => rival_choice(game, seat))
}

// A browser gives a tap to a button that it only just missed.
fn within_a_fingertip(box: BoundingBox) -> BoundingBox {
  BoundingBox {
    x: box.x - 12.0,
    y: box.y - 12.0,
    width: box.width + 24.0,
    height: box.height + 24.0,
  }
}

test "a case that's still veiled doesn't show that nothing survived" {
  // No roller skate was buried, and theirs is the first case.
  tab = open_museum()
  expect tab.count(css(".lost")) == 0
  wait(time_per_case + 100ms)
  expect tab.texts(css(".lost h3")) == ["Roller skate"]
}

test "the bars don't give away the winning total" {
  // Rosa leads with 2,210 until the cases are unveiled, and you have 1,140. Mei will win with
  // 2,780.
  tab = open_museum()
  expect tab.attribute(css(".seat-rosa .bar .enjoyed"), "style")?.contains("100%") == true
  expect tab.attribute(css(".seat-you .bar .enjoyed"), "style")?.contains("51%") == true
}

test "each case is in sight as it's unveiled, together with the standings, and the last with the verdict" {
  set_time_limit(120s)
  (width, height) =
    each((390, 800), (340, 568), (340, 480), (568, 320), (800, 360), (768, 1024), (1280, 600))
  tab = open_game(deal_7.after(20), width: width, has_touch: width < 1000)
  tab.resize(width, height)
  wait_fifty_years(tab)
  for unveiled in 1..=12 {
    expect becomes_true(1s, () => tab.count(css(".case h3")) == unveiled)
    standings = tab.bounding_box(css(".standings"))
    case = tab.bounding_box(css(".case:nth-child({unveiled})"))
    expect 0.0 <= standings.y and standings.y + standings.height <= case.y
    expect case.y + case.height <= F64(height)
    if unveiled < 12 {
      expect not tab.bounding_box("Unveil everything").overlaps(case)
    }
  }

  expect_verdict_in_sight(tab, "Mei wins, fifty years on.")
  expect tab.texts(css(".case:last-child :is(h3, .price)")) == ["Comic book", "$400"]
  expect tab.texts(css(".standings .total")) == ["1,797", "2,360", "2,581", "2,780"]
}

fn expect_verdict_in_sight(tab: BrowserTab, sentence: Str) {
  verdict = tab.bounding_box(css("h1", text: sentence))
  expect 0.0 <= verdict.y
    and verdict.y + verdict.height <= tab.bounding_box(css(".standings")).y + 0.5
}

test "a long verdict leaves the standings and the last case in sight on a phone" {
  set_time_limit(120s)
  names: List<Text> = ["W".repeat(12), "M".repeat(12), "美".repeat(12), "Mei"]
  diary = friends(names.map(name => some(name))).burying_everything().after(20)
  (width, height) = each((390, 800), (340, 568))
  tab = open_game(diary, width: width, has_touch: true)
  tab.resize(width, height)
  wait_fifty_years(tab)
  wait_for_every_case()
  expect_verdict_in_sight(tab, "{names[..3].join(", ")} and Mei share the win.")
  standings = tab.bounding_box(css(".standings"))
  case = tab.bounding_box(css(".case:last-child"))
  expect standings.y + standings.height <= case.y and case.y + case.height <= F64(height)
}

test "the verdict is in sight after Unveil everything too, however far down the page has got" {
  tab = open_game(deal_7.after(20), width: 390, has_touch: true)
  wait_fifty_years(tab)
  wait(time_per_case * 10)
  tab.click("Unveil everything")
  expect tab.bounding_box(css(".eyebrow")).y < 0.0
  expect_verdict_in_sight(tab, "Mei wins, fifty years on.")
}

test "on a phone, Unveil stays within reach as the page follows the cases" {
  tab = open_game(deal_7.after(20), width: 390, has_touch: true)
  wait_fifty_years(tab)
  at_first = tab.bounding_box("Unveil everything")
  wait(time_per_case * 10)
  expect tab.bounding_box(css("h1")).y < 0.0 and tab.bounding_box("Unveil everything") == at_first
}

fn verdict_for(winner: Seat, name: Str) -> Text {
  var names: List<Text?> = ["Al", "Bo", "Cy", "Di"]
  names[Int(winner)] = name
  verdict([winner], :with_friends(names))
}

test "in any seat, You win in any mix of capitals, and anyone else wins" {
  seat = Seat.all[each(0..4)]
  you = "{each("y", "Y")}{each("o", "O")}{each("u", "U")}"
  expect verdict_for(seat, you) == "{you} win, fifty years on."
  for other in ["{you}ng", "Ba{you}", "{you} two", "{you}!", "Yo", "Yoü"] {
    expect verdict_for(seat, other) == "{other} wins, fifty years on."
  }
}
