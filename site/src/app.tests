import test_tabs { open_tab }

test "the page gives the formula" with test_tabs {
  tab = open_tab("/")
  expect tab.is_visible("A thing buried in 1977 is worth $50 × enjoyed ÷ buried.")
}
