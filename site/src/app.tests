import test_tabs { css, open_tab, wait }

test "the street is drawn lit, and the houses aren't" with test_tabs {
  tab = open_tab("/")
  wait(100ms)
  expect tab.color_at(css("#board"), 380.0, 340.0).r > 120
  expect tab.color_at(css("#board"), 100.0, 100.0).r < 70
}
