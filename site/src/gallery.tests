import test_tabs { BrowserTab, becomes_true, css, role, wait }
import ./play { open_game, won_letters }

with test_tabs

const older = "picture/900/wheel/14"
const newer = "picture/1000/orchard/1"

fn open_album() -> BrowserTab {
  tab = open_game()
  for key in [older, newer, "picture/2000/moon/3"] { tab.store_file(key, key.bytes) }
  expect becomes_true(2s, () => tab.is_visible("Album (2)"))
  tab.click("Album (2)")
  tab
}

test "an empty album says how to fill it" {
  tab = open_game()
  tab.click("Album (0)")
  expect tab.has_text(role(:dialog), "Nothing here yet.")
  tab.press("escape")
  expect tab.count(role(:dialog)) == 0 and tab.is_focused(css("#stage"))
}

test "the album lists the newest first, and the leaves that were won are marked" {
  tab = open_album()
  expect tab.texts(css(".gallery li"))
    == ["The Two Trees, in 1 skid", "The Wheel of the Heavens, in 14 skids"]
  tab.click("The Wheel of the Heavens, in 14 skids")
  tab.click("Download")
  expect tab.downloads().map(file => file.body) == [older.bytes.list()]
  tab.click("Back")
  tab.click("Close")
  expect won_letters(tab) == ["H", "R"]
}

test "a picture is thrown away only after a yes" {
  tab = open_album()
  tab.click("The Two Trees, in 1 skid")
  tab.click("Throw away")
  tab.click("Cancel")
  expect tab.stored_file(newer) is not none
  tab.click("Throw away")
  tab.click("Yes, throw it away")
  wait(500ms)
  expect tab.stored_file(newer) is none and tab.stored_file(older) is not none
  expect tab.texts(css(".gallery li")) == ["The Wheel of the Heavens, in 14 skids"]
}

test "a picture closes when another tab throws it away" {
  tab = open_album()
  tab.click("The Two Trees, in 1 skid")
  expect tab.count(css(".framed")) == 1
  tab.store_file(newer, none)
  expect becomes_true(2s, () => tab.count(css(".framed")) == 0)
}
