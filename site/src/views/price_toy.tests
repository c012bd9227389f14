import test_tabs { css, open_tab }

test "the price follows the lunch boxes that are buried" with test_tabs {
  tab = open_tab("/")
  expect tab.texts(css(".answer")) == ["$50 × 7 enjoyed ÷ 2 buried = $175 each in 2027"]
  tab.click("Bury lunch box 3")
  expect tab.texts(css(".answer")) == ["$50 × 8 enjoyed ÷ 1 buried = $400 each in 2027"]
  tab.click("Bury lunch box 7")
  expect tab.texts(css(".answer")) == ["None survive, so there’s nothing to sell."]
}
