import test_tabs { becomes_true, css, role, wait }
import ./packing { unpack }
import ./play {
  choose, hold_key, is_guided, open_game, open_small, press_keys, reopen, settle_on, shown_advice,
  shown_tally, shown_title, skid, standing, wait_for_stop,
}
import ./solutions { nearly_winning, play_steps, solution, steps_of }

with test_tabs

test "in a new browser all 26 leaves are listed in order, and none is won or under way" {
  tab = open_small()
  tab.click("Contents")
  expect tab.texts(css(".contents .letter")).join("") == "HAREBCDFGIJKLMNOPQSTUVWXYZ"
  titles = tab.texts(css(".contents b"))
  expect titles == Folio.all.map(folio => Text(folio.title)) and Set.of(titles).size == 26
  notes = tab.texts(css(".contents small"))
  expect notes[..4] == ["Par 6", "Par 4", "Par 9", "Par 4"]
  expect notes == Folio.all.map(folio => "Par {folio.par}")
}

test "on a phone 320 pixels wide, Z can be reached and chosen, and nothing scrolls sideways" {
  set_time_limit(120s)
  tab = open_game(window: (320, 568), has_touch: true)
  tab.tap("Contents")
  wait(500ms)
  expect not tab.overflows_horizontally(css("html, dialog, dialog ol, button"))
  tab.tap(css("#leaf-ziggurat"))
  expect shown_title(tab) == "The Ziggurat"
  expect not tab.overflows_horizontally(css("html"))
}

// An early version of the game wrote this, with no field for a bookmark or for hops.
const older_run: [u8] = embed "golden/labyrinth.run"

test "a picture and a run that an early version stored are still there" {
  set_time_limit(120s)
  tab = open_small()
  tab.store_file("picture/900/orchard/14", "old picture".bytes)
  tab.store_file("run/labyrinth", older_run)
  tab.store_file("run/open-leaf", "labyrinth".bytes)
  reopen(tab)
  expect shown_title(tab) == "The Labyrinth" and shown_tally(tab) == "2 skids"
  expect tab.is_disabled("Hop back")
  expect standing(tab, :orchard) == "Par 9 · won in 14 skids"
  expect standing(tab, :labyrinth) == "Par 4 · under way"
  expect unpack(:labyrinth, older_run)
    == play_steps(:labyrinth, steps_of("<8 v .20 ^ v .30")).snapshot()
}

test "a leaf shows its fewest skids and that it's under way, whichever leaf the game opens on" {
  set_time_limit(3m)
  tab = open_small()
  choose(tab, :compasses)

  // The second win wastes a skid on its last run to the initial.
  for steps in [solution(:compasses), nearly_winning(:compasses) + steps_of(">14 ^ v .10 >20")] {
    wait(500ms)
    press_keys(tab, steps)
    wait(3s)
    tab.click("Close")
    expect standing(tab, :compasses) == "Par 4 · won in 4 skids"
    tab.press("r")
  }

  wait(500ms)
  skid(tab)
  for opening in [Folio.compasses, :orchard] {
    choose(tab, opening)
    expect standing(tab, :compasses) == "Par 4 · won in 4 skids · under way"
    reopen(tab)
    expect shown_title(tab) == opening.title
    expect standing(tab, :compasses) == "Par 4 · won in 4 skids · under way"
  }

  tab.click("Album (2)")
  for button in ["The Geometer's Proof, in 4 skids", "Throw away", "Yes, throw it away"] {
    tab.click(button)
  }

  expect becomes_true(2s, () => tab.count(css(".gallery li")) == 1)
  tab.click("Close")
  expect standing(tab, :compasses) == "Par 4 · won in 5 skids · under way"
}

test "a leaf is under way for a color alone, but not for a mere stroll or a skid that's undone" {
  set_time_limit(120s)
  (keys, undoes, said) =
    each(("<3 .2 >50", false, "Par 6 · under way"), (">5", false, "Par 6"), ("^ v", true, "Par 6"))

  tab = open_small()
  press_keys(tab, steps_of("{keys} .10"))
  if undoes { tab.press("z") }
  wait(2s)
  expect standing(tab, :wheel) == said
  choose(tab, :orchard)
  expect standing(tab, :wheel) == said
  reopen(tab)
  expect standing(tab, :wheel) == said
}

test "a leaf whose stored run is damaged isn't under way, and one that another tab plays on is" {
  set_time_limit(120s)
  (tab, other) = (open_small(), open_small())
  tab.store_file("run/orchard", "damaged".bytes)
  settle_on(other, :labyrinth)
  skid(other)
  expect standing(tab, :orchard) == "Par 9" and standing(tab, :labyrinth) == "Par 4 · under way"
}

test "a leaf whose guide has been watched to its end is neither won nor under way" {
  set_time_limit(120s)
  tab = open_small()
  choose(tab, :compasses)
  for _ in 0..4 {
    tab.press("g")
    wait_for_stop(tab)
    expect standing(tab, :compasses) == "Par 4" and is_guided(tab)
  }

  expect shown_advice(tab).starts_with("The guide is at the initial.")
  wait(3s)
  expect tab.stored_file("run/compasses") is none
  reopen(tab)
  expect standing(tab, :compasses) == "Par 4" and tab.is_visible("Album (0)")
}

test "a leap waits while the list is open, and no key reaches the game" {
  set_time_limit(120s)
  tab = open_small()
  hold_key(tab, "up", 200ms)
  tab.click("Contents")
  for key in ["g", "down", "2"] { tab.press(key) }
  wait(3s)
  tab.click("Close")
  expect tab.is_focused(css("#stage")) and shown_advice(tab).starts_with("Run along the line")
  press_keys(tab, steps_of("v"))
  expect shown_tally(tab) == "1 skid"
}

test "the keyboard begins at the open leaf, and can choose any other" {
  set_time_limit(120s)
  tab = open_small()
  choose(tab, :compasses)
  for (keys, chosen) in [
    (["down", "enter"], Folio.orchard),
    (["tab", "space"], :labyrinth),
    (["end", "enter"], Folio.all[Folio.all.size - 1]),
    (["down", "enter"], :wheel),
  ] {
    tab.press_in("Contents", "space")
    for key in keys { tab.press(key) }
    expect shown_title(tab) == chosen.title
    expect tab.count(role(:dialog)) == 0 and tab.is_focused(css("#stage"))
  }
}
