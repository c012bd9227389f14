// What stays in sight while the page scrolls to follow the cases.
import test_tabs { BrowserTab, becomes_true, css, wait }

import ../test_helpers/games { deal_7, friends }
import ../test_helpers/saves { open_game }
import ../test_helpers/steps { open_museum, time_per_case, wait_fifty_years, wait_for_every_case }

with test_tabs

test "each case is in sight as it's unveiled, together with the standings, and the last with the verdict" {
  set_time_limit(120s)
  (width, height) =
    each((390, 800), (340, 568), (340, 480), (568, 320), (800, 360), (768, 1024), (1280, 600))
  tab = open_game(deal_7.after(20), width: width, has_touch: width < 1000)
  tab.resize(width, height)
  wait_fifty_years(tab)
  for unveiled in 1..=12 {
    expect becomes_true(1s, () => tab.count(css(".case h3")) == unveiled)
    standings = tab.bounding_box(css(".standings"))
    case = tab.bounding_box(css(".case:nth-child({unveiled})"))
    expect 0.0 <= standings.y and standings.y + standings.height <= case.y
    expect case.y + case.height <= F64(height)
    if unveiled < 12 {
      expect not tab.bounding_box("Unveil everything").overlaps(case)
    }
  }

  expect_verdict_in_sight(tab, "Mei wins, fifty years on.")
  expect tab.texts(css(".case:last-child :is(h3, .price)")) == ["Comic book", "$400"]
  expect tab.texts(css(".standings .total")) == ["1,797", "2,360", "2,581", "2,780"]
}

fn expect_verdict_in_sight(tab: BrowserTab, sentence: Str) {
  verdict = tab.bounding_box(css("h1", text: sentence))
  expect 0.0 <= verdict.y
    and verdict.y + verdict.height <= tab.bounding_box(css(".standings")).y + 0.5
}

test "a long verdict leaves the standings and the last case in sight on a phone" {
  set_time_limit(120s)
  names: List<Text> = ["W".repeat(12), "M".repeat(12), "美".repeat(12), "Mei"]
  diary = friends(names.map(name => some(name))).burying_everything().after(20)
  (width, height) = each((390, 800), (340, 568))
  tab = open_game(diary, width: width, has_touch: true)
  tab.resize(width, height)
  wait_fifty_years(tab)
  wait_for_every_case()
  expect_verdict_in_sight(tab, "{names[..3].join(", ")} and Mei share the win.")
  standings = tab.bounding_box(css(".standings"))
  case = tab.bounding_box(css(".case:last-child"))
  expect standings.y + standings.height <= case.y and case.y + case.height <= F64(height)
}

test "the verdict is in sight after Unveil everything too, however far down the page has got" {
  tab = open_museum(width: 390, has_touch: true)
  wait(time_per_case * 10)
  tab.click("Unveil everything")
  expect tab.bounding_box(css(".eyebrow")).y < 0.0
  expect_verdict_in_sight(tab, "Mei wins, fifty years on.")
}

test "on a phone, Unveil stays within reach as the page follows the cases" {
  tab = open_museum(width: 390, has_touch: true)
  at_first = tab.bounding_box("Unveil everything")
  wait(time_per_case * 10)
  expect tab.bounding_box(css("h1")).y < 0.0 and tab.bounding_box("Unveil everything") == at_first
}
