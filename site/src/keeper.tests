// Runs that outlast their tab.
import test_tabs { BrowserTab, becomes_true, wait }
import ./canvas { enlarge, expect_changes_to, expect_shows, has_hare }
import ./game { Game }
import ./play {
  choose, colors_gathered, hold_key, open_small, press_keys, reopen, settle_on, shown_tally,
  shown_title, skid,
}
import ./solutions { nearly_winning, play_steps, steps_of }

with test_tabs

// The leaf that's open, and its count of skids.
fn shown(tab: BrowserTab) -> Text { "{shown_title(tab)}: {shown_tally(tab)}" }

fn expect_run(tab: BrowserTab, folio: Folio, game: Game) {
  expect shown(tab) == "{folio.title}: {game.page.skids.with_noun("skid", "skids")}"
  expect colors_gathered(tab) == game.gathered.size
  expect_shows(tab, game)
  expect_changes_to(tab, game, from: folio.leaf().new_game())
  expect has_hare(tab, game.hare.place)
}

test "a reload brings back the open leaf, and each leaf's wear, colors and hare" {
  set_time_limit(5m)
  (on_wheel, on_labyrinth) = (steps_of("<3 .2 >50 .5 <5 v .15 ^ v .30"), steps_of("<8 v .30"))
  wheel = play_steps(:wheel, on_wheel)
  labyrinth = play_steps(:labyrinth, on_labyrinth)
  expect (wheel.page.skids, labyrinth.page.skids) == (2, 1) and wheel.gathered == [:newest]

  tab = open_small()
  press_keys(tab, on_wheel)
  settle_on(tab, :labyrinth)
  press_keys(tab, on_labyrinth)
  reopen(tab)
  expect tab.browser_messages().is_empty()
  enlarge(tab)
  expect_run(tab, :labyrinth, labyrinth)
  settle_on(tab, :wheel)
  expect_run(tab, :wheel, wheel)
  expect tab.is_disabled("Undo")
}

test "an Undo, a fresh start and the Undo of that are each remembered" {
  set_time_limit(120s)
  (keys, tally) = each((["z"], "1 skid"), (["r"], "0 skids"), (["r", "z"], "2 skids"))
  tab = open_small()
  skid(tab)
  reopen(tab)
  skid(tab)
  for key in keys {
    tab.press(key)
    wait(2s)
  }

  reopen(tab)
  expect shown_tally(tab) == tally
}

test "a skid is stored within two seconds, though the player runs on or turns the leaf" {
  set_time_limit(120s)
  tab = open_small()
  press_keys(tab, steps_of(">20 v"))
  turns = each(false, true)
  if turns { choose(tab, :orchard) }
  hold_key(tab, "left", 1900ms)
  tab.close()
  later = open_small()
  if turns {
    expect shown(later) == "The Two Trees: 0 skids"
    settle_on(later, :wheel)
  }

  expect shown(later) == "The Wheel of the Heavens: 1 skid"
}

test "however soon a win is followed by a reload, there's the picture or the run" {
  set_time_limit(5m)
  tab = open_small()
  press_keys(tab, nearly_winning(:wheel, tenths_short: 5))
  tab.key_down("left")
  expect becomes_true(2s, () => tab.is_disabled("Undo"))
  wait(each(0s, 500ms))
  reopen(tab)
  expect tab.is_visible("Album (1)") or shown_tally(tab) == "6 skids"
}

test "a damaged run opens fresh, and the other runs and the album are as they were" {
  set_time_limit(120s)
  tab = open_small()
  tab.store_file("picture/900/wheel/14", "old picture".bytes)
  settle_on(tab, :labyrinth)
  skid(tab)
  settle_on(tab, :wheel)
  skid(tab)
  whole = (try tab.stored_file("run/wheel")).body
  other = (try tab.stored_file("run/labyrinth")).body
  tab.store_file("run/wheel", each(whole[..whole.size / 2].list(), other))
  reopen(tab)
  expect shown(tab) == "The Wheel of the Heavens: 0 skids"
  skid(tab)
  reopen(tab)
  expect shown(tab) == "The Wheel of the Heavens: 1 skid"
  settle_on(tab, :labyrinth)
  expect shown(tab) == "The Labyrinth: 1 skid" and tab.is_visible("Album (1)")
  expect tab.stored_file("picture/900/wheel/14")?.text() == "old picture"
}

test "the game opens on the first leaf if it can't tell which was open" {
  tab = open_small()
  tab.store_file("run/open-leaf", "labyri".bytes)
  reopen(tab)
  expect shown(tab) == "The Wheel of the Heavens: 0 skids"
}

test "with the storage full, play goes on, and the run is stored as soon as there's room" {
  set_time_limit(120s)
  tab = open_small()
  skid(tab)
  tab.set_storage_full(true)
  skid(tab)
  skid(tab)
  expect shown_tally(tab) == "3 skids"
  finds_room = each(false, true)
  tab.set_storage_full(not finds_room)
  wait(2s)
  reopen(tab)
  expect tab.browser_messages() == if finds_room { [] } else { ["Leave site?"] }
  expect shown_tally(tab) == if finds_room { "3 skids" } else { "1 skid" }
}

test "a fresh start is remembered even with the storage full" {
  set_time_limit(120s)
  tab = open_small()
  skid(tab)
  tab.set_storage_full(true)
  tab.press("r")
  wait(2s)
  reopen(tab)
  expect shown_tally(tab) == "0 skids" and tab.browser_messages().is_empty()
}

// What a new tab finds on each leaf, and which it opens on.
fn stored_tallies() -> (Text, List<Text>) {
  tab = open_small()
  open = shown_title(tab)
  tallies = [Folio.wheel, Folio.labyrinth].map(folio => {
    settle_on(tab, folio)
    shown_tally(tab)
  })

  (open, tallies)
}

test "a tab that's merely open overwrites nothing, whatever is looked at in it" {
  set_time_limit(3m)
  (idle, busy) = (open_small(), open_small())

  // Its hare hasn't dropped to its line yet, and only does so once the other tab has played.
  choose(idle, :labyrinth)
  idle.hide()
  skid(busy)
  settle_on(busy, :labyrinth)
  skid(busy)
  skid(busy)
  idle.show()
  wait(2s)
  for key in ["2", "z", "m"] { idle.press(key) }
  settle_on(idle, :wheel)
  wait(2s)
  idle.hide()
  wait(1s)
  idle.close()
  expect stored_tallies().1 == ["1 skid", "2 skids"]
}

test "two tabs that play at once each keep their leaf, and a leaf opens as the other left it" {
  set_time_limit(3m)
  (first, second) = (open_small(), open_small())
  settle_on(second, :labyrinth)
  for key in ["up", "down"] {
    for tab in [first, second] { tab.press(key) }
    wait(100ms)
  }

  wait(2s)
  skid(first)
  expect stored_tallies() == (Folio.wheel.title, ["2 skids", "1 skid"])
  settle_on(first, :labyrinth)
  expect shown_tally(first) == "1 skid"
}

test "a leaf keeps its latest change, though an earlier one in another tab ends later" {
  set_time_limit(3m)
  (first, second) = (open_small(), open_small())
  skid(first)

  // The first tab is hidden in the middle of a second skid, which ends when it's shown again.
  press_keys(first, steps_of("^ v"))
  first.hide()
  wait(100ms)
  starts_afresh = each(false, true)
  if starts_afresh { second.press("r") } else { press_keys(second, steps_of("^ v")) }
  wait(2s)
  first.show()
  wait(3s)
  expect shown_tally(first) == "2 skids"
  expect stored_tallies().1[0] == if starts_afresh { "0 skids" } else { "1 skid" }
  skid(first)
  expect stored_tallies().1[0] == "3 skids"
}
