import test_tabs { BoundingBox, BrowserTab, becomes_true, css, role, wait }
import ./book { Folio }
import ./play { fill_album, open_game, wait_for_album, won_letters }

with test_tabs

const older = "picture/900/wheel/14"
const newer = "picture/1000/orchard/1"

fn open_album() -> BrowserTab {
  tab = open_game()
  for key in [older, newer, "picture/2000/moon/3"] { tab.store_file(key, key.bytes) }
  wait_for_album(tab, 2)
  tab.click("Album (2)")
  tab
}

test "an empty album says how to fill it" {
  tab = open_game()
  tab.click("Album (0)")
  expect tab.has_text(role(:dialog), "Nothing here yet.")
  tab.press("escape")
  expect tab.count(role(:dialog)) == 0 and tab.is_focused(css("#stage"))
}

test "the album lists the newest first, and the leaves that were won are marked" {
  tab = open_album()
  expect tab.texts(css(".gallery li"))
    == ["The Two Trees, in 1 skid", "The Wheel of the Heavens, in 14 skids"]
  tab.click("The Wheel of the Heavens, in 14 skids")
  tab.click("Download")
  expect tab.downloads().map(file => file.body) == [older.bytes.list()]
  tab.click("Back")
  tab.click("Close")
  expect won_letters(tab) == ["H", "R"]
}

test "a picture is thrown away only after a yes" {
  tab = open_album()
  tab.click("The Two Trees, in 1 skid")
  tab.click("Throw away")
  tab.click("Cancel")
  expect tab.stored_file(newer) is not none
  tab.click("Throw away")
  tab.click("Yes, throw it away")
  wait(500ms)
  expect tab.stored_file(newer) is none and tab.stored_file(older) is not none
  expect tab.texts(css(".gallery li")) == ["The Wheel of the Heavens, in 14 skids"]
}

test "a picture closes when another tab throws it away" {
  tab = open_album()
  tab.click("The Two Trees, in 1 skid")
  expect tab.count(css(".framed")) == 1
  tab.store_file(newer, none)
  expect becomes_true(2s, () => tab.count(css(".framed")) == 0)
}

fn holds(outer: BoundingBox, inner: BoundingBox) -> Bool {
  outer.x <= inner.x
    and inner.x + inner.width <= outer.x + outer.width
    and outer.y <= inner.y
    and inner.y + inner.height <= outer.y + outer.height
}

// Whether it's whole, within the window and the dialog, and not under the dialog's foot.
fn is_in_view(tab: BrowserTab, target: Str, height: Int) -> Bool {
  (box, dialog) = (tab.bounding_box(target), tab.bounding_box(css(".gallery")))
  is_covered = target != "Close" and box.overlaps(tab.bounding_box(css(".gallery footer")))
  0.0 <= dialog.y
    and dialog.y + dialog.height <= F64(height)
    and holds(dialog, box)
    and not is_covered
}

const newest = css(".gallery li:first-child button")
const oldest = css(".gallery li:last-child button")

fn expect_to_open_at_top(tab: BrowserTab, count: Int, width: Int, height: Int) {
  wait_for_album(tab, count)
  tab.resize(width, height)
  tab.click("Album ({count})")
  wait(500ms)
  hidden = [css(".gallery h2"), newest, "Close"].filter(it => not is_in_view(tab, it, height))
  expect (count, width, height, hidden) == (count, width, height, [])
}

test "the album opens at its top, and keeps its place while a picture is looked at" {
  set_time_limit(3m)
  tab = open_game()
  (width, height) = each((1280, 800), (390, 844), (320, 568))
  for count in [3, 6, 16, 26] {
    fill_album(tab, Folio.all[..count])
    expect_to_open_at_top(tab, count, width, height)
    tab.scroll_by(newest, 0.0, 20_000.0)
    place = tab.bounding_box(oldest)
    tab.click(oldest)
    tab.click("Back")
    wait(500ms)
    expect tab.bounding_box(oldest) == place and is_in_view(tab, oldest, height)
    tab.click("Close")
    expect_to_open_at_top(tab, count, width, height)
    tab.click("Close")
  }
}

test "in any window, a short or a long album opens with its title, newest picture and Close in view" {
  set_time_limit(3m)
  tab = open_game()
  count = each(1, 26)
  fill_album(tab, Folio.all[..count])
  for height in [320, 390, 568, 1000] {
    for width in [320, 480, 560, 844, 1280] {
      expect_to_open_at_top(tab, count, width, height)
      tab.press("escape")
    }
  }
}

test "Tab brings each picture into view, and never leaves one under the album's foot" {
  set_time_limit(120s)
  tab = open_game()
  fill_album(tab, Folio.all[..6])
  expect_to_open_at_top(tab, 6, 390, 844)
  for i in reverse 1..=6 {
    tab.press("shift+tab")
    picture = css(".gallery li:nth-child({i}) button")
    expect tab.is_focused(picture) and is_in_view(tab, picture, 844)
  }

  for i in 2..=6 {
    tab.press("tab")
    expect is_in_view(tab, css(".gallery li:nth-child({i}) button"), 844)
  }
}

test "coming back from a picture that was half out of sight doesn't move the list" {
  tab = open_game()
  fill_album(tab, Folio.all[..16])
  expect_to_open_at_top(tab, 16, 1280, 800)
  tab.scroll_by(newest, 0.0, 160.0)
  place = tab.bounding_box(newest)

  // A step that named the picture would first scroll it into view.
  tab.point_at(css(".gallery"), 80.0, 60.0)
  tab.pointer_down()
  tab.pointer_up()
  tab.click("Back")
  wait(500ms)
  expect tab.bounding_box(newest) == place and not is_in_view(tab, newest, 800)
}
