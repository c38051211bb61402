// The page in windows of many sizes.
import test_tabs { BrowserTab, becomes_true, css, open_blank_tab, wait }
import ./play { press_keys }
import ./routes { route }

with test_tabs

fn open_window(has_touch: Bool) -> BrowserTab {
  tab = open_blank_tab()
  if has_touch { tab.add_touch_screen() }
  tab.set_frame_rate(10)
  tab.visit("/")
  wait(500ms)
  tab
}

fn expect_to_fit(tab: BrowserTab, width: Int, height: Int) {
  tab.resize(width, height)
  expect not tab.overflows_horizontally(css("html"))
  expect not tab.overflows_horizontally(css("button, dialog, .panel"))
  buttons = tab.bounding_boxes(css("button, .rocker"))
  expect buttons.size >= 11
  for button in buttons {
    expect 0.0 <= button.x and button.x + button.width <= F64(width)
  }
}

test "in a narrow window the page doesn't scroll sideways, and every button is whole" {
  has_touch = each(false, true)
  tab = open_window(has_touch)
  expect_to_fit(tab, each(320, 390, 420), 800)
  expect tab.is_visible(css("#steering")) == has_touch
}

// The narrow widths are close together, and 860 and 861 are either side of the change of layout.
const widths = List.filled_by(12, i => 320 + 15 * i) + [540, 700, 860, 861, 1280, 2560]

fn expect_to_fit_every_window(tab: BrowserTab) {
  for height in [400, 800] {
    for width in widths { expect_to_fit(tab, width, height) }
  }
}

test "every button of the page and the album is whole at any width from 320 up" {
  set_time_limit(120s)
  tab = open_window(has_touch: each(false, true))
  for i in 1..=10 { tab.store_file("picture/{i}/wheel/{i}", "picture".bytes) }
  expect becomes_true(2s, () => tab.is_visible("Album (10)"))
  expect_to_fit_every_window(tab)
  for button in ["Album (10)", "The Wheel of the Heavens, in 10 skids", "Throw away"] {
    tab.click(button)
    wait(500ms)
    expect_to_fit_every_window(tab)
  }
}

test "every button that's shown after a win is whole at any width from 320 up" {
  set_time_limit(120s)
  tab = open_window(has_touch: each(false, true))
  press_keys(tab, route(:wheel))
  expect becomes_true(5s, () => tab.is_visible("Turn the leaf"))
  expect_to_fit_every_window(tab)
}

test "on any touch screen there's room to see round the hare, and both rockers are in reach" {
  set_time_limit(120s)
  tab = open_window(has_touch: true)
  for height in [320, 400, 520, 521, 800] {
    for width in widths {
      tab.resize(width, height)
      stage = tab.bounding_box(css("#stage"))
      expect min(stage.width, stage.height) >= 150.0
      for rocker in tab.bounding_boxes(css(".rocker")) {
        expect rocker.y + rocker.height <= F64(height) and not rocker.overlaps(stage)
      }
    }
  }
}
