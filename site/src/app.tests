import test_tabs { css, open_tab }

test "the page is painted, with the dark rule along its foot" with test_tabs {
  tab = open_tab("/")
  expect tab.color_at(css("canvas"), 500.0, 688.0).r < 60
  expect tab.color_at(css("canvas"), 500.0, 670.0).r > 180
}
