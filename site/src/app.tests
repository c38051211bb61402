import test_tabs { css, open_tab, wait }

with test_tabs

test "a skid scrapes the page where the hare ran" {
  tab = open_tab("/")
  wait(500ms)
  expect tab.color_at(css("canvas"), 200.0, 450.0).b < 165
  tab.key_down("right")
  wait(500ms)
  tab.press("down")
  wait(1s)
  expect tab.color_at(css("canvas"), 200.0, 450.0).b > 165
}
