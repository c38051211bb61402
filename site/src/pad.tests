import test_tabs { BrowserTab, css, open_blank_tab, wait }
import ./game { Snapshot }
import ./packing { unpack }
import ./play { shown_tally, skid }

with test_tabs

const steering = css("#steering")
const leaping = css("#leaping")

fn open_on_phone(width: Int, height: Int) -> BrowserTab {
  tab = open_blank_tab()
  tab.add_touch_screen()
  tab.resize(width, height)
  tab.set_frame_rate(10)
  tab.visit("/")
  wait(500ms)
  tab
}

test "one thumb runs while the other skids, and the page and both rockers fit the screen" {
  (width, height) = each((360, 640), (844, 390), (320, 480))
  tab = open_on_phone(width, height)
  expect not tab.overflows_horizontally(css("html"))
  stage = tab.bounding_box(css("#stage"))
  expect stage.width >= F64(width) / 2.0
  for rocker in tab.bounding_boxes(css(".rocker")) {
    expect rocker.y + rocker.height <= F64(height) and not rocker.overlaps(stage)
  }

  tab.finger_down(steering, 110.0, 30.0)
  wait(500ms)
  tab.finger_down(leaping, 20.0, 30.0, finger: 2)
  wait(200ms)
  expect shown_tally(tab) == "1 skid"
}

test "a thumb can slide from Jump to Skid" {
  tab = open_on_phone(390, 800)
  tab.finger_down(leaping, 130.0, 30.0)
  wait(200ms)
  expect shown_tally(tab) == "0 skids"
  tab.finger_move(leaping, 20.0, 30.0)
  wait(200ms)
  expect shown_tally(tab) == "1 skid"
}

test "a touch that's interrupted lets go" {
  tab = open_on_phone(390, 800)
  tab.finger_down(steering, 130.0, 30.0)
  expect tab.count(css(".rocker.second")) == 1
  tab.cancel_touch()
  expect tab.count(css(".rocker.second")) == 0
}

fn tap_with_other_finger(tab: BrowserTab, button: Str) {
  tab.finger_down(button, 20.0, 15.0, finger: 2)
  tab.finger_up(finger: 2)
}

fn stored_run(tab: BrowserTab) -> Snapshot {
  wait(1s)
  unpack(:wheel, tab.stored_file("run/wheel")?.body else []) else panic("the run is stored")
}

test "with → held, one tap lays the bookmark, another hops back, and the hare runs on" {
  set_time_limit(120s)
  tab = open_on_phone(390, 844)
  tab.finger_down(steering, 130.0, 30.0)
  wait(300ms)
  tap_with_other_finger(tab, "Bookmark")
  expect tab.is_enabled("Hop back")
  wait(300ms)
  tap_with_other_finger(tab, "Hop back")
  wait(300ms)
  tab.finger_up()

  run = stored_run(tab)
  ribbon = try run.bookmark
  [hop] = run.hops.keys() else panic("it hopped once")
  expect ribbon.x > run.trail[0].x and run.trail[hop - 1].x > ribbon.x + 20
  expect run.trail[hop] == ribbon and run.place.x > ribbon.x + 20
}

test "one tap on Undo takes back one skid, whether or not a rocker is held" {
  set_time_limit(120s)
  tab = open_on_phone(390, 844)
  skid(tab)
  skid(tab)
  if each(false, true) { tab.finger_down(steering, 130.0, 30.0) }
  tap_with_other_finger(tab, "Undo")
  wait(500ms)
  expect shown_tally(tab) == "1 skid"
}

test "a finger that lands on Start afresh and scrolls the window changes nothing" {
  set_time_limit(120s)
  tab = open_on_phone(390, 844)
  skid(tab)
  top = tab.bounding_box(css("#stage")).y
  tab.finger_down("Start afresh", 20.0, 15.0)
  tab.finger_move("Start afresh", 20.0, -150.0)
  tab.finger_up()
  wait(500ms)
  expect tab.bounding_box(css("#stage")).y < top and shown_tally(tab) == "1 skid"
}
