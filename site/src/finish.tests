import test_tabs { css, role, wait }
import ./play { open_game, shown_advice, shown_tally, win }

test "winning shows the worn page, which can be downloaded, and leads to the next leaf"
    with test_tabs {
  set_time_limit(120s)
  tab = open_game()
  win(tab, :wheel)
  expect shown_advice(tab) == "The initial is painted, and the page remembers the way."
  wait(3s)
  expect tab.is_visible("It took 6 skids, as few as any hare is known to.")
  tab.click("Download")
  expect tab.downloads().map(file => file.name) == ["The Wheel of the Heavens.png"]
  tab.click("Turn the leaf")
  wait(100ms)
  expect tab.count(role(:dialog)) == 0 and shown_tally(tab) == "0 skids"
  expect tab.texts(css("#leaf-title")) == ["The Geometer's Proof"] and tab.is_focused(css("#stage"))
}
