// The page in windows of many sizes.
import test_tabs { BrowserTab, css, open_blank_tab, wait }

with test_tabs

fn open_window(has_touch: Bool) -> BrowserTab {
  tab = open_blank_tab()
  if has_touch { tab.add_touch_screen() }
  tab.set_frame_rate(10)
  tab.visit("/")
  wait(200ms)
  tab
}

fn expect_to_fit(tab: BrowserTab, width: Int, height: Int) {
  tab.resize(width, height)
  expect not tab.overflows_horizontally(css("html"))
  buttons = tab.bounding_boxes(css("button, .rocker"))
  expect buttons.size >= 11
  for button in buttons {
    expect 0.0 <= button.x and button.x + button.width <= F64(width)
  }
}

test "in a narrow window the page doesn't scroll sideways, and every button is whole" {
  expect_to_fit(open_window(has_touch: each(false, true)), each(320, 390, 420), 800)
}
