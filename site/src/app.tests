import test_tabs { css, wait }
import ./play { color_of_spot, hold_key, open_game, run_and_skid, shown_advice, shown_tally }

with test_tabs

test "a skid scrapes the page where the hare ran, and is counted" {
  tab = open_game()
  expect color_of_spot(tab, 100, 225).b < 165 and shown_tally(tab) == "0 skids"
  expect shown_advice(tab) == "Run along the line, then press ↓ to skid and scrape it away."
  run_and_skid(tab)
  expect color_of_spot(tab, 100, 225).b > 165 and shown_tally(tab) == "1 skid"
}

test "gathering the gold marks it in the list, and gilds the initial's frame" {
  tab = open_game()
  expect tab.texts(css(".layer small"))
    == ["Gold leaf: in sight", "Vermilion: buried", "Lapis: buried"]
  expect color_of_spot(tab, 25, 44).b > 100

  // Off the end of the first line, and along the second.
  hold_key(tab, "left", 300ms)
  wait(150ms)
  hold_key(tab, "right", 5s)
  expect tab.texts(css(".layer small"))
    == ["Gold leaf: gathered", "Vermilion: buried", "Lapis: buried"]
  expect color_of_spot(tab, 25, 44).b < 100
}
