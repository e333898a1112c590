import test_tabs { css, open_tab, wait }

test "the page draws pins" with test_tabs {
  tab = open_tab("/")
  wait(2s)
  expect tab.color_at(css("#board"), 475.0, 330.0).a > 0
}
