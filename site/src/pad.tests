import test_tabs { BrowserTab, css, wait }
import ./play { open_game, shown_tally, skid, stored_run }

with test_tabs

const steering = css("#steering")
const leaping = css("#leaping")

test "one thumb runs while the other skids, and the page and both rockers fit the screen" {
  (width, height) = each((360, 640), (844, 390), (320, 480))
  tab = open_game(window: (width, height), has_touch: true)
  expect not tab.overflows_horizontally(css("html"))
  stage = tab.bounding_box(css("#stage"))
  expect stage.width >= F64(width) / 2.0
  for rocker in tab.bounding_boxes(css(".rocker")) {
    expect rocker.y + rocker.height <= F64(height) and not rocker.overlaps(stage)
  }

  tab.finger_down(steering, 110.0, 30.0)
  wait(500ms)
  tab.finger_down(leaping, 20.0, 30.0, finger: 2)
  wait(200ms)
  expect shown_tally(tab) == "1 skid"
}

test "a thumb can slide from Jump to Skid" {
  tab = open_game(window: (390, 800), has_touch: true)
  tab.finger_down(leaping, 130.0, 30.0)
  wait(200ms)
  expect shown_tally(tab) == "0 skids"
  tab.finger_move(leaping, 20.0, 30.0)
  wait(200ms)
  expect shown_tally(tab) == "1 skid"
}

test "a touch that's interrupted lets go" {
  tab = open_game(window: (390, 800), has_touch: true)
  tab.finger_down(steering, 130.0, 30.0)
  expect tab.count(css(".rocker.second")) == 1
  tab.cancel_touch()
  expect tab.count(css(".rocker.second")) == 0
}

fn tap_with_other_finger(tab: BrowserTab, button: Str) {
  tab.finger_down(button, 20.0, 15.0, finger: 2)
  tab.finger_up(finger: 2)
}

test "with → held, one tap lays the bookmark, another hops back, and the hare runs on" {
  set_time_limit(120s)
  tab = open_game(window: (390, 844), has_touch: true)
  tab.finger_down(steering, 130.0, 30.0)
  wait(300ms)
  tap_with_other_finger(tab, "Bookmark")
  expect tab.is_enabled("Hop back")
  wait(300ms)
  tap_with_other_finger(tab, "Hop back")
  wait(300ms)
  tab.finger_up()
  wait(1s)

  run = try stored_run(tab, :wheel)
  ribbon = try run.bookmark
  [hop] = run.hops.keys() else panic("it hopped once")
  expect ribbon.x > run.route[0].x and run.route[hop - 1].x > ribbon.x + 20
  expect run.route[hop] == ribbon and run.place.x > ribbon.x + 20
}

test "one tap on Undo takes back one skid, whether or not a rocker is held" {
  set_time_limit(120s)
  tab = open_game(window: (390, 844), has_touch: true)
  skid(tab)
  skid(tab)
  if each(false, true) { tab.finger_down(steering, 130.0, 30.0) }
  tap_with_other_finger(tab, "Undo")
  wait(500ms)
  expect shown_tally(tab) == "1 skid"
}

test "a finger that lands on Start afresh and scrolls the window changes nothing" {
  set_time_limit(120s)
  tab = open_game(window: (390, 844), has_touch: true)
  skid(tab)
  top = tab.bounding_box(css("#stage")).y
  tab.finger_down("Start afresh", 20.0, 15.0)
  tab.finger_move("Start afresh", 20.0, -150.0)
  tab.finger_up()
  wait(500ms)
  expect tab.bounding_box(css("#stage")).y < top and shown_tally(tab) == "1 skid"
}

// What a thumb and a finger do, in order. The thumb is on a rocker, and the finger on a button.
type Touch = thumb_down | thumb_up | finger_down | finger_up

const orders: List<List<Touch>> = [
  [:finger_down, :finger_up],
  [:thumb_down, :finger_down, :finger_up, :thumb_up],
  [:thumb_down, :finger_down, :thumb_up, :finger_up],
  [:finger_down, :thumb_down, :finger_up, :thumb_up],
  [:finger_down, :thumb_down, :thumb_up, :finger_up],
]

const button_count = 11

fn nth_button(index: Int) -> Text {
  match index {
    1..=2 => css(".leaves button:nth-of-type({index})")
    3..=5 => css(".layers button:nth-of-type({index - 2})")
    else => css(".tools button:nth-of-type({index - 5})")
  }
}

// No time passes after this, so the two tabs show just the same unless a press has made them
// differ.
fn open_twins() -> (BrowserTab, BrowserTab) {
  tabs = ["touched", "clicked"].map(browser => {
    open_game(window: (390, 1300), has_touch: true, browser: browser)
  })

  for _ in 0..2 {
    for key in ["up", "down"] {
      for tab in tabs { tab.press(key) }
      wait(100ms)
    }

    wait(2s)
  }

  expect tabs[0].count(css("button")) == button_count
  (tabs[0], tabs[1])
}

test "however the fingers overlap, a tap on any button does just what one click would" {
  set_time_limit(3m)
  order = each(orders)
  (touched, clicked) = open_twins()
  for index in 1..=button_count {
    button = nth_button(index)
    for touch in order {
      match touch {
        :thumb_down => {
          touched.finger_down(steering, 130.0, 30.0)
          clicked.press("right")
        }
        :thumb_up => touched.finger_up()
        :finger_down => touched.finger_down(button, 20.0, 12.0, finger: 2)
        :finger_up => {
          touched.finger_up(finger: 2)
          clicked.click(button)
        }
      }
    }

    expect (index, touched.screen()) == (index, clicked.screen())
    if clicked.count(css("dialog")) == 1 {
      touched.tap("Close")
      clicked.click("Close")
    }
  }

  expect shown_tally(touched) == "0 skids" and touched.attribute("Sound", "aria-pressed") == "false"
}

test "a finger that slides, is interrupted or is on a disabled button presses nothing" {
  set_time_limit(120s)
  tab = open_game(window: (390, 1300), has_touch: true)
  skid(tab)
  is_held = each(false, true)
  if is_held { tab.finger_down(steering, 130.0, 30.0) }
  tab.press("2")
  before = tab.screen()

  // A step can't name a disabled button. A press of this one would end the look.
  (tools, hop_back) = (tab.bounding_box(css(".tools")), tab.bounding_box("Hop back"))
  tab.finger_down(css(".tools"), hop_back.x - tools.x + 20.0, 15.0, finger: 2)
  tab.finger_up(finger: 2)
  expect tab.is_disabled("Hop back") and tab.screen() == before

  // It slides to the next button, along this one, and off and back.
  slides: List<List<(F64, F64)>> = [[(-30.0, 15.0)], [(50.0, 15.0)], [(20.0, 80.0), (20.0, 15.0)]]
  for slide in slides {
    tab.finger_down("Start afresh", 20.0, 15.0, finger: 2)
    for (x, y) in slide { tab.finger_move("Start afresh", x, y, finger: 2) }
    tab.finger_up(finger: 2)
    expect (slide, tab.screen()) == (slide, before)
  }

  // It only just slips over the edge.
  tab.finger_down("Start afresh", 20.0, 3.0, finger: 2)
  tab.finger_move("Start afresh", 20.0, -7.0, finger: 2)
  tab.finger_up(finger: 2)
  expect tab.screen() == before

  tab.finger_down("Start afresh", 20.0, 15.0, finger: 2)
  tab.cancel_touch()
  expect tab.screen() == before
}
