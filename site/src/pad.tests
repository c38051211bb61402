import test_tabs { BrowserTab, css, open_blank_tab, wait }
import ./play { shown_tally }

with test_tabs

const steering = css("#steering")
const leaping = css("#leaping")

fn open_on_phone(width: Int, height: Int) -> BrowserTab {
  tab = open_blank_tab()
  tab.add_touch_screen()
  tab.resize(width, height)
  tab.set_frame_rate(10)
  tab.visit("/")
  wait(500ms)
  tab
}

test "one thumb runs while the other skids, and the page and both rockers fit the screen" {
  (width, height) = each((360, 640), (844, 390), (320, 480))
  tab = open_on_phone(width, height)
  expect not tab.overflows_horizontally(css("html"))
  stage = tab.bounding_box(css("#stage"))
  expect stage.width >= F64(width) / 2.0
  for rocker in tab.bounding_boxes(css(".rocker")) {
    expect rocker.y + rocker.height <= F64(height) and not rocker.overlaps(stage)
  }

  tab.finger_down(steering, 110.0, 30.0)
  wait(500ms)
  tab.finger_down(leaping, 20.0, 30.0, finger: 2)
  wait(200ms)
  expect shown_tally(tab) == "1 skid"
}

test "a thumb can slide from Jump to Skid" {
  tab = open_on_phone(390, 800)
  tab.finger_down(leaping, 130.0, 30.0)
  wait(200ms)
  expect shown_tally(tab) == "0 skids"
  tab.finger_move(leaping, 20.0, 30.0)
  wait(200ms)
  expect shown_tally(tab) == "1 skid"
}

test "a touch that's interrupted lets go" {
  tab = open_on_phone(390, 800)
  tab.finger_down(steering, 130.0, 30.0)
  expect tab.count(css(".rocker.second")) == 1
  tab.cancel_touch()
  expect tab.count(css(".rocker.second")) == 0
}
