// The guide as a player meets it.
import test_tabs { css, role, wait }
import ./book { Folio }
import ./play {
  choose, colors_gathered, is_guided, open_small, open_with_two_skids, press_keys, reopen,
  shown_advice, shown_tally, shown_title, wait_for_stop,
}
import ./solutions { solution, steps_of }

with test_tabs

test "the guide stops at each color and at the initial, and then gives the run back" {
  set_time_limit(3m)
  tab = open_with_two_skids()
  mine = (shown_advice(tab), tab.texts(css(".layer small")), tab.stored_file("run/wheel"))
  tab.press("g")
  expect shown_tally(tab) == "0 skids" and colors_gathered(tab) == 0
  for i, color in ["vermilion", "gold", "lapis"] {
    wait_for_stop(tab)
    expect shown_advice(tab)
      == "The guide has the {color}. Press Guide to go on, or “Back to my run” to leave."
    if i == 0 { wait(10s) }
    expect colors_gathered(tab) == i + 1
    tab.click("Guide")
  }

  wait_for_stop(tab)
  expect shown_advice(tab) == "The guide is at the initial. Press Guide to go back to your run."
  wait(5s)
  expect shown_tally(tab) == "6 skids" and tab.count(role(:dialog)) == 0
  expect tab.is_visible("Album (0)") and is_guided(tab)
  tab.press("g")
  expect shown_tally(tab) == "2 skids" and not is_guided(tab)
  expect (shown_advice(tab), tab.texts(css(".layer small")), tab.stored_file("run/wheel")) == mine
  tab.click("Undo")
  expect shown_tally(tab) == "1 skid"
}

test "Escape, Back to my run, Undo and Start afresh each end it, and do nothing else" {
  set_time_limit(120s)
  tab = open_with_two_skids()
  for way in ["escape", "z", "r", "Back to my run", "Undo", "Start afresh", "space"] {
    tab.press("g")
    wait(1s)
    expect is_guided(tab) and shown_tally(tab) == "0 skids"
    match way {
      "escape" | "z" | "r" => tab.press(way)
      "space" => tab.press_in("Back to my run", way)
      else => tab.click(way)
    }

    wait(100ms)
    expect not is_guided(tab) and shown_tally(tab) == "2 skids" and tab.is_focused(css("#stage"))
  }

  // Only a hare that had jumped could skid now.
  press_keys(tab, steps_of("v"))
  expect shown_tally(tab) == "2 skids"
  for tally in ["1 skid", "0 skids"] {
    tab.press("z")
    expect shown_tally(tab) == tally
  }

  expect tab.is_disabled("Undo")
  tab.press("g")
  tab.click("Undo")
  expect not is_guided(tab) and tab.is_disabled("Undo")
}

test "moving, looking at a layer or turning to a leaf ends it, and then acts as usual" {
  set_time_limit(120s)
  tab = open_with_two_skids()
  tab.press("g")
  press_keys(tab, steps_of("^ v .20"))
  expect not is_guided(tab) and shown_tally(tab) == "3 skids"
  for key in ["2", "g", "m"] { tab.press(key) }
  expect is_guided(tab) and tab.attribute(css("#study-middle"), "aria-pressed") == "false"
  tab.press("2")
  expect not is_guided(tab) and shown_advice(tab).starts_with("This is the middle layer")
  for (folio, tally) in [(Folio.wheel, "3 skids"), (:orchard, "0 skids"), (:wheel, "3 skids")] {
    tab.press("g")
    choose(tab, folio)
    expect not is_guided(tab) and shown_tally(tab) == tally
    expect shown_title(tab) == folio.title
  }
}

test "a reload while the guide is stopped asks nothing, and opens the player's run" {
  set_time_limit(120s)
  tab = open_with_two_skids()
  tab.set_storage_full(each(false, true))
  tab.press("g")
  wait_for_stop(tab)
  wait(3s)
  reopen(tab)
  expect tab.browser_messages().is_empty() and not is_guided(tab)
  expect shown_tally(tab) == "2 skids" and colors_gathered(tab) == 0
}

test "a leap waits for the guide, and its skid is stored though the guide comes at once" {
  set_time_limit(120s)
  tab = open_small()
  press_keys(tab, steps_of("^"))
  tab.press("g")
  wait(3s)
  press_keys(tab, steps_of("v"))
  expect shown_tally(tab) == "1 skid"
  tab.press("g")
  wait_for_stop(tab)
  reopen(tab)
  expect shown_tally(tab) == "1 skid" and colors_gathered(tab) == 0
}

test "a guide that's called just after a win isn't interrupted, and the picture is kept" {
  set_time_limit(120s)
  tab = open_small()
  press_keys(tab, solution(:wheel))
  tab.press("g")
  wait(4s)
  expect tab.count(role(:dialog)) == 0 and tab.is_visible("Album (1)") and is_guided(tab)
  tab.press("escape")
  expect shown_advice(tab)
    == "The initial is painted. Look at the blue diagrams to see what lay beneath."
}
