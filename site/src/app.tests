import random
import test_tabs { BrowserTab, css, wait }
import ./book { Folio }
import ./canvas { color_of_spot }
import ./play {
  choose, hold_key, open_game, open_small, press_keys, run_and_skid, shown_advice, shown_tally,
  shown_title,
}
import ./solutions { steps_of }

with test_tabs

test "a skid scrapes the page where the hare ran, and is counted" {
  tab = open_game()
  expect color_of_spot(tab, 100, 225).b < 165 and shown_tally(tab) == "0 skids"
  expect shown_advice(tab) == "Run along the line, then press ↓ to skid and scrape it away."
  run_and_skid(tab)
  expect color_of_spot(tab, 100, 225).b > 165 and shown_tally(tab) == "1 skid"
}

test "gathering the gold marks it in the list, and gilds the initial's frame" {
  tab = open_game()
  expect tab.texts(css(".layer small"))
    == ["Gold leaf: in sight", "Vermilion: buried", "Lapis: buried"]
  expect color_of_spot(tab, 25, 44).b > 100

  // Off the end of the first line, and along the second.
  hold_key(tab, "left", 300ms)
  wait(150ms)
  hold_key(tab, "right", 5s)
  expect tab.texts(css(".layer small"))
    == ["Gold leaf: gathered", "Vermilion: buried", "Lapis: buried"]
  expect color_of_spot(tab, 25, 44).b < 100
}

test "Undo takes back one skid at a time, and puts the ink back" {
  tab = open_game()
  expect tab.is_disabled("Undo")
  run_and_skid(tab)
  tab.press("up")
  wait(100ms)
  tab.press("down")
  wait(1s)
  expect shown_tally(tab) == "2 skids"
  tab.press("z")
  expect shown_tally(tab) == "1 skid"
  tab.click("Undo")
  wait(100ms)
  expect shown_tally(tab) == "0 skids" and tab.is_disabled("Undo")
  expect color_of_spot(tab, 110, 222).b < 165
}

test "a skid from standing still is explained for a while, and leaves nothing to undo" {
  tab = open_game()
  tab.press("down")
  wait(500ms)
  expect shown_tally(tab) == "0 skids" and tab.is_disabled("Undo")
  expect shown_advice(tab) == "A skid needs speed. Take a run-up, or jump first."
  wait(3s)
  expect shown_advice(tab).starts_with("Run along the line")
}

test "starting afresh twice by mistake can be undone, and Space then jumps" {
  tab = open_game()
  run_and_skid(tab)
  tab.click("Start afresh")
  tab.press("r")
  wait(100ms)
  expect shown_tally(tab) == "0 skids" and color_of_spot(tab, 110, 222).b < 165
  tab.click("Undo")
  tab.press("space")
  wait(100ms)
  tab.press("down")
  wait(100ms)
  expect shown_tally(tab) == "2 skids"
}

test "a layer can be studied by itself, until the hare is moved" {
  tab = open_game()
  tab.press("3")
  wait(100ms)
  expect shown_advice(tab) == "This is the oldest layer by itself. Move to go back to the hare."
  expect tab.attribute(css("#study-oldest"), "aria-pressed") == "true"

  // This is the middle of a sun, which is buried on the page itself.
  expect color_of_spot(tab, 470, 60).b > 120 and color_of_spot(tab, 470, 60).r < 60
  tab.press("left")
  wait(100ms)
  expect tab.attribute(css("#study-oldest"), "aria-pressed") == "false"
  expect color_of_spot(tab, 470, 60).b < color_of_spot(tab, 470, 60).r
}

test "each leaf keeps its own run, and Undo doesn't cross between them" {
  tab = open_game()
  run_and_skid(tab)
  choose(tab, :labyrinth)
  wait(100ms)
  expect shown_title(tab) == "The Labyrinth"
  expect shown_tally(tab) == "0 skids" and tab.is_disabled("Undo")
  choose(tab, :wheel)
  wait(100ms)
  expect shown_tally(tab) == "1 skid" and color_of_spot(tab, 110, 222).b > 165
}

test "a fresh start can still be undone after a look at another leaf" {
  tab = open_game()
  run_and_skid(tab)
  tab.press("r")
  choose(tab, :labyrinth)
  choose(tab, :wheel)
  tab.press("z")
  expect shown_tally(tab) == "1 skid"
}

// The count of skids on a leaf, and the counts that Undo would go back to.
data Tally { skids: Int = 0, earlier: List<Int> = [] }

test "however the leaves are turned, each keeps its skids, and the latest four keep their Undo" {
  set_time_limit(3m)
  var rng = random.new(each(0..3)), tallies = List.filled(Folio.all.size, Tally {}), open = 0
  var opened: List<Int> = [0]
  tab = open_small()
  for _ in 0..30 {
    if rng.chance(0.5) {
      // With so few leaves, most are turned back to.
      open = rng.below(6)
      choose(tab, Folio.all[open])
      opened = [open] + opened.filter(other => other != open)
      for long_closed in opened[min(4, opened.size)..] { tallies[long_closed].earlier.clear() }
    }

    wait(1500ms)
    edit tally = tallies[open]
    match rng.below(5) {
      0 => {
        tab.press("r")
        if tally.skids > 0 { tally.earlier.push(tally.skids) }
        tally.skids = 0
      }
      1 | 2 => {
        tab.press("z")
        tally.skids = tally.earlier.pop() else tally.skids
      }
      else => {
        press_keys(tab, steps_of("^ v"))
        tally.earlier.push(tally.skids)
        tally.skids += 1
      }
    }

    expect shown_tally(tab) == tally.skids.with_noun("skid", "skids")
    expect tab.is_disabled("Undo") == tally.earlier.is_empty()
  }
}

test "the browser asks before a reload just when a run couldn't be stored, on whichever leaf" {
  set_time_limit(120s)
  tab = open_game()
  is_full = each(false, true)
  tab.set_storage_full(is_full)
  run_and_skid(tab)
  if each(false, true) { choose(tab, :labyrinth) }
  tab.reload()
  expect tab.browser_messages() == if is_full { ["Leave site?"] } else { [] }
}

test "it doesn't ask about a run that has no skid and no color" {
  set_time_limit(120s)
  tab = open_game()
  tab.set_storage_full(each(false, true))
  run_and_skid(tab)
  tab.press(each("r", "z"))
  hold_key(tab, "right", 300ms)
  wait(500ms)
  tab.reload()
  expect tab.browser_messages().is_empty()
}

test "turning the sound off is remembered" {
  tab = open_game()
  expect tab.attribute("Sound", "aria-pressed") == "true"
  tab.press("m")
  tab.reload()
  expect tab.attribute("Sound", "aria-pressed") == "false"
}

// A skid from the ground is refused unless the hare is running.
fn is_running(tab: BrowserTab) -> Bool {
  wait(500ms)
  tab.press("down")
  wait(100ms)
  shown_tally(tab) != "0 skids"
}

test "a key that's let go while the album is open doesn't stay down" {
  tab = open_game()
  tab.key_down("right")
  tab.click("Album (0)")
  tab.key_up("right")
  tab.click("Close")
  expect not is_running(tab)
}

test "a key that's down when Command is pressed is let go" {
  tab = open_game()
  tab.key_down("right")
  uses_command = each(false, true)
  if uses_command { tab.press("meta") }
  expect is_running(tab) != uses_command
}

test "Ctrl+Z undoes, and Ctrl+S isn't a skid" {
  tab = open_game()
  run_and_skid(tab)
  tab.press("ctrl+z")
  expect shown_tally(tab) == "0 skids"
  wait(500ms)
  tab.press("w")
  wait(100ms)
  tab.press("ctrl+s")
  wait(100ms)
  expect shown_tally(tab) == "0 skids"
}

test "Space presses a button that has been reached by Tab" {
  tab = open_game()
  tab.press_in(css("#study-middle"), "space")
  expect shown_advice(tab) == "This is the middle layer by itself. Move to go back to the hare."
  tab.press(each("escape", "2"))
  expect shown_advice(tab).starts_with("Run along the line")
}

test "nothing that's done at random breaks the page" {
  set_time_limit(120s)
  tab = open_game()
  tab.run_random_steps(30)
  expect tab.count(css("#stage")) == 1
}

test "a leap waits while a layer is studied, and undoing its skid puts the hare back on the ground" {
  tab = open_game()
  hold_key(tab, "up", 200ms)
  tab.press("2")
  wait(2s)
  tab.press("down")
  wait(100ms)
  expect shown_tally(tab) == "1 skid"
  tab.press("z")
  tab.press("down")
  wait(100ms)
  expect shown_advice(tab) == "A skid needs speed. Take a run-up, or jump first."
}
