// Steps that the page tests share.
import test_tabs { BrowserTab, TestColor, css, open_blank_tab, wait }
import ./grid { width }
import ./routes { Key, Step }

// Opens the page, and lets the hare settle on its line. Few frames make a long test quick.
pub fn open_game() -> BrowserTab {
  tab = open_blank_tab()
  tab.set_frame_rate(10)
  tab.visit("/")
  wait(500ms)
  tab
}

pub fn hold_key(tab: BrowserTab, key: Str, time: Duration) {
  tab.key_down(key)
  wait(time)
  tab.key_up(key)
}

// Runs right for half a second, which is some 50 spots, and skids.
pub fn run_and_skid(tab: BrowserTab) {
  hold_key(tab, "right", 500ms)
  tab.press("down")
  wait(1500ms)
}

// The color at a point of the page, when the canvas shows all of it.
pub fn color_at(tab: BrowserTab, x: F64, y: F64) -> TestColor {
  scale = tab.bounding_box(css("#stage")).width / F64(width)
  tab.color_at(css("#stage"), x * scale, y * scale)
}

pub fn color_of_spot(tab: BrowserTab, x: Int, y: Int) -> TestColor {
  color_at(tab, F64(x) + 0.5, F64(y) + 0.5)
}

pub fn shown_advice(tab: BrowserTab) -> Text { tab.texts(css(".advice")).join("") }

pub fn shown_tally(tab: BrowserTab) -> Text { tab.texts(css(".tally")).join("") }

pub fn press_keys(tab: BrowserTab, steps: [Step]) {
  var down = List<Key>()
  for step in steps {
    for key in down.filter(key => key == :down or not step.keys.has(key)) { tab.key_up(key.name) }
    for key in step.keys.filter(key => key == :down or not down.has(key)) { tab.key_down(key.name) }
    down = step.keys
    wait(100ms * step.tenths)
  }

  for key in down { tab.key_up(key.name) }
}
