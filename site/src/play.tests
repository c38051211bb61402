// Steps that the page tests share.
import test_tabs { BrowserTab, TestColor, css, open_blank_tab, wait }
import ./book { Folio }
import ./grid { Area, width }
import ./routes { Key, Step, steps_of }

// Opens the page, and lets the hare settle on its line. Few frames make a long test quick.
pub fn open_game() -> BrowserTab {
  tab = open_blank_tab()
  tab.set_frame_rate(10)
  tab.visit("/")
  wait(500ms)
  tab
}

// A small canvas is quick to draw.
pub fn open_small() -> BrowserTab {
  tab = open_game()
  tab.resize(320, 320)
  tab
}

// Skids in a leap, which is allowed anywhere, and waits until that has to have been stored.
pub fn skid(tab: BrowserTab) { press_keys(tab, steps_of("^ v .30")) }

pub fn choose(tab: BrowserTab, folio: Folio) {
  tab.click("Contents")
  tab.click(css("#leaf-{folio.name}"))
}

// The letters of the leaves that the contents mark as won.
pub fn won_letters(tab: BrowserTab) -> List<Text> {
  tab.click("Contents")
  letters = tab.texts(css(".contents .won .letter"))
  tab.press("escape")
  letters
}

// Turns to a leaf, and lets the hare settle there too.
pub fn open_leaf(folio: Folio) -> BrowserTab {
  tab = open_small()
  if folio != :wheel {
    choose(tab, folio)
    wait(500ms)
  }

  tab
}

pub fn reopen(tab: BrowserTab) {
  tab.reload()
  wait(500ms)
}

pub fn hold_key(tab: BrowserTab, key: Str, time: Duration) {
  tab.key_down(key)
  wait(time)
  tab.key_up(key)
}

// Runs right for half a second, which is some 50 spots, and skids.
pub fn run_and_skid(tab: BrowserTab) {
  hold_key(tab, "right", 500ms)
  tab.press("down")
  wait(1500ms)
}

// This and the next are for when the canvas shows the whole page.
pub fn pixels_per_spot(tab: BrowserTab) -> F64 {
  tab.bounding_box(css("#stage")).width / F64(width)
}

pub fn color_of_spot(tab: BrowserTab, x: Int, y: Int) -> TestColor {
  scale = pixels_per_spot(tab)
  tab.color_at(css("#stage"), (F64(x) + 0.5) * scale, (F64(y) + 0.5) * scale)
}

pub fn shows_color(tab: BrowserTab, area: Area, color: TestColor) -> Bool {
  any y in area.top..area.bottom {
    any x in area.left..area.right { color_of_spot(tab, x, y) == color }
  }
}

pub fn shown_advice(tab: BrowserTab) -> Text { tab.texts(css(".advice")).join("") }

pub fn shown_tally(tab: BrowserTab) -> Text { tab.texts(css(".tally")).join("") }

pub fn press_keys(tab: BrowserTab, steps: [Step]) {
  var down = List<Key>()
  for step in steps {
    for key in down.filter(key => key == :down or not step.keys.has(key)) { tab.key_up(key.name) }
    for key in step.keys.filter(key => key == :down or not down.has(key)) { tab.key_down(key.name) }
    down = step.keys
    wait(100ms * step.tenths)
  }

  for key in down { tab.key_up(key.name) }
}
