import test_tabs { css, wait }
import ./play { color_of_spot, hold_key, open_game, run_and_skid, shown_advice, shown_tally }

with test_tabs

test "a skid scrapes the page where the hare ran, and is counted" {
  tab = open_game()
  expect color_of_spot(tab, 100, 225).b < 165 and shown_tally(tab) == "0 skids"
  expect shown_advice(tab) == "Run along the line, then press ↓ to skid and scrape it away."
  run_and_skid(tab)
  expect color_of_spot(tab, 100, 225).b > 165 and shown_tally(tab) == "1 skid"
}

test "gathering the gold marks it in the list, and gilds the initial's frame" {
  tab = open_game()
  expect tab.texts(css(".layer small"))
    == ["Gold leaf: in sight", "Vermilion: buried", "Lapis: buried"]
  expect color_of_spot(tab, 25, 44).b > 100

  // Off the end of the first line, and along the second.
  hold_key(tab, "left", 300ms)
  wait(150ms)
  hold_key(tab, "right", 5s)
  expect tab.texts(css(".layer small"))
    == ["Gold leaf: gathered", "Vermilion: buried", "Lapis: buried"]
  expect color_of_spot(tab, 25, 44).b < 100
}

test "Undo takes back one skid at a time, and puts the ink back" {
  tab = open_game()
  expect tab.is_disabled("Undo")
  run_and_skid(tab)
  tab.press("up")
  wait(100ms)
  tab.press("down")
  wait(1s)
  expect shown_tally(tab) == "2 skids"
  tab.press("z")
  expect shown_tally(tab) == "1 skid"
  tab.click("Undo")
  wait(100ms)
  expect shown_tally(tab) == "0 skids" and tab.is_disabled("Undo")
  expect color_of_spot(tab, 110, 222).b < 165
}

test "a skid from standing still is explained for a while, and leaves nothing to undo" {
  tab = open_game()
  tab.press("down")
  wait(500ms)
  expect shown_tally(tab) == "0 skids" and tab.is_disabled("Undo")
  expect shown_advice(tab) == "A skid needs speed. Take a run-up, or jump first."
  wait(3s)
  expect shown_advice(tab).starts_with("Run along the line")
}

test "starting afresh twice by mistake can be undone, and Space then jumps" {
  tab = open_game()
  run_and_skid(tab)
  tab.click("Start afresh")
  tab.press("r")
  wait(100ms)
  expect shown_tally(tab) == "0 skids" and color_of_spot(tab, 110, 222).b < 165
  tab.click("Undo")
  tab.press("space")
  wait(100ms)
  tab.press("down")
  wait(100ms)
  expect shown_tally(tab) == "2 skids"
}

test "a layer can be studied by itself, until the hare is moved" {
  tab = open_game()
  tab.press("3")
  wait(100ms)
  expect shown_advice(tab) == "This is the oldest layer by itself. Move to go back to the hare."
  expect tab.attribute(css("#study-oldest"), "aria-pressed") == "true"

  // This is the middle of a sun, which is buried on the page itself.
  expect color_of_spot(tab, 470, 60).b > 120 and color_of_spot(tab, 470, 60).r < 60
  tab.press("left")
  wait(100ms)
  expect tab.attribute(css("#study-oldest"), "aria-pressed") == "false"
  expect color_of_spot(tab, 470, 60).b < color_of_spot(tab, 470, 60).r
}

test "each leaf keeps its own run, and Undo doesn't cross between them" {
  tab = open_game()
  run_and_skid(tab)
  tab.click("The Labyrinth")
  wait(100ms)
  expect tab.texts(css("#leaf-title")) == ["The Labyrinth"]
  expect shown_tally(tab) == "0 skids" and tab.is_disabled("Undo")
  tab.click("The Wheel of the Heavens")
  wait(100ms)
  expect shown_tally(tab) == "1 skid" and color_of_spot(tab, 110, 222).b > 165
}

test "turning the sound off is remembered" {
  tab = open_game()
  expect tab.attribute("Sound", "aria-pressed") == "true"
  tab.press("m")
  tab.reload()
  expect tab.attribute("Sound", "aria-pressed") == "false"
}
