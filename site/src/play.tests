// Steps that the page tests share: opening the game, playing it, and reading what it says or
// stores.
import test_tabs { BrowserTab, becomes_true, css, open_blank_tab, wait }
import ./book { Folio }
import ./game { Snapshot }
import ./packing { unpack }
import ./solutions { Key, Step, steps_of }

// Opens the page on a leaf, and lets the hare settle on its line.
pub fn open_game(
  folio: Folio = :wheel,
  window: (Int, Int)? = none,
  has_touch: Bool = false,
  browser: Str = "tab",
) -> BrowserTab {
  tab = open_blank_tab(browser: browser)
  if has_touch { tab.add_touch_screen() }
  if window is some((across, down)) { tab.resize(across, down) }

  // Few frames make a long test quick.
  tab.set_frame_rate(10)
  tab.visit("/")
  wait(500ms)
  if folio != :wheel { settle_on(tab, folio) }
  tab
}

// A small canvas is quick to draw.
pub fn open_small(folio: Folio = :wheel) -> BrowserTab {
  open_game(folio: folio, window: (320, 320))
}

pub fn open_with_two_skids() -> BrowserTab {
  tab = open_small()
  skid(tab)
  skid(tab)
  expect shown_tally(tab) == "2 skids"
  tab
}

pub fn reopen(tab: BrowserTab) {
  tab.reload()
  wait(500ms)
}

pub fn choose(tab: BrowserTab, folio: Folio) {
  tab.click("Contents")
  tab.click(css("#leaf-{folio.name}"))
}

// Chooses a leaf, and lets the hare settle there.
pub fn settle_on(tab: BrowserTab, folio: Folio) {
  choose(tab, folio)
  wait(500ms)
}

pub fn press_keys(tab: BrowserTab, steps: [Step]) {
  var down = List<Key>()
  for step in steps {
    for key in down.filter(key => key == :down or not step.keys.has(key)) { tab.key_up(key.name) }
    for key in step.keys.filter(key => key == :down or not down.has(key)) { tab.key_down(key.name) }
    down = step.keys
    wait(100ms * step.tenths)
  }

  for key in down { tab.key_up(key.name) }
}

pub fn hold_key(tab: BrowserTab, key: Str, time: Duration) {
  tab.key_down(key)
  wait(time)
  tab.key_up(key)
}

// Skids in a leap, which is allowed anywhere, and waits until that has to have been stored.
pub fn skid(tab: BrowserTab) { press_keys(tab, steps_of("^ v .30")) }

// Runs right for half a second, which is some 50 spots, and skids.
pub fn run_and_skid(tab: BrowserTab) {
  hold_key(tab, "right", 500ms)
  tab.press("down")
  wait(1500ms)
}

pub fn wait_for_stop(tab: BrowserTab) {
  expect becomes_true(60s, () => shown_advice(tab).contains("Press Guide"))
}

pub fn is_guided(tab: BrowserTab) -> Bool { tab.is_visible("Back to my run") }

pub fn shown_advice(tab: BrowserTab) -> Text { tab.texts(css(".advice")).join("") }

pub fn shown_tally(tab: BrowserTab) -> Text { tab.texts(css(".tally")).join("") }

pub fn shown_title(tab: BrowserTab) -> Text { tab.texts(css("#leaf-title")).join("") }

pub fn colors_gathered(tab: BrowserTab) -> Int { tab.count(css(".layer.gathered")) }

// What the contents say under a leaf's title.
pub fn standing(tab: BrowserTab, folio: Folio) -> Text {
  tab.click("Contents")
  words = tab.texts(css("#leaf-{folio.name} small")).join("")
  tab.press("escape")
  words
}

// The letters of the leaves that the contents mark as won.
pub fn won_letters(tab: BrowserTab) -> List<Text> {
  tab.click("Contents")
  letters = tab.texts(css(".contents .won .letter"))
  tab.press("escape")
  letters
}

pub fn stored_run(tab: BrowserTab, folio: Folio) -> Snapshot? {
  unpack(folio, (try tab.stored_file("run/{folio.name}")).body)
}

const blank_page: [u8] = embed "golden/blank.png"

// Gives the album a picture of each of these leaves, as another tab would.
pub fn fill_album(tab: BrowserTab, folios: [Folio]) {
  for folio in folios {
    tab.store_file("picture/{Int(folio)}/{folio.name}/12", blank_page)
  }
}

pub fn wait_for_album(tab: BrowserTab, pictures: Int) {
  expect becomes_true(2s, () => tab.is_visible("Album ({pictures})"))
}
