import test_tabs { css, wait }

import ../test_helpers/games { deal_7 }
import ../test_helpers/saves { open_game }
import ../test_helpers/steps { time_lapse }

with test_tabs

test "the year ends with a count of what's buried, and then the years go by" {
  tab = open_game(deal_7.after(20))
  expect tab.has_text(css(".year-end"), "has 18 things under the snow")
  expect tab.count(css(".dig")) == 0 and tab.count(css(".capsule [data-kind]")) == 5
  tab.click("Wait fifty years")
  wait(time_lapse / 2)
  expect tab.texts(css("h1")) == ["2002"]
}
