// The bookmark as a player meets it. Its places come from games that are played by the rules alone.
import test_tabs { BrowserTab, wait }
import ./book { Folio }
import ./canvas { has_hare, has_ribbon }
import ./game { Game }
import ./grid { Spot }
import ./play {
  choose, colors_gathered, is_guided, open_game, open_small, press_keys, reopen, settle_on,
  shown_advice, shown_tally, skid, standing, stored_run,
}
import ./solutions { play_steps, solution, steps_of }

with test_tabs

const needs_ink = "Stand on ink to lay the bookmark."

fn played(folio: Folio, words: Str) -> Game { play_steps(folio, steps_of(words)) }

fn start_of(folio: Folio) -> Spot { played(folio, "").hare.place }

// Presses a key, and lets the canvas catch up.
fn press(tab: BrowserTab, key: Str) {
  tab.press(key)
  wait(500ms)
}

test "the hare hops back to the ribbon with its gold, and both outlast a reload and a turn" {
  set_time_limit(3m)
  start = start_of(:bell_tower)
  tab = open_game()
  choose(tab, :bell_tower)
  press(tab, "h")
  expect tab.is_disabled("Hop back") and has_hare(tab, start) and not has_ribbon(tab, start)
  wait(2s)
  expect stored_run(tab, :bell_tower) is none
  press(tab, "b")
  expect has_ribbon(tab, start) and not tab.is_disabled("Hop back")
  for _ in 0..2 {
    press_keys(tab, steps_of(">15"))
    expect not has_hare(tab, start)
    press(tab, "h")
    expect has_hare(tab, start) and has_ribbon(tab, start) and colors_gathered(tab) == 1
    expect shown_tally(tab) == "0 skids" and tab.is_disabled("Undo")
  }

  wait(3s)
  reopen(tab)
  expect has_hare(tab, start) and has_ribbon(tab, start) and colors_gathered(tab) == 1
  settle_on(tab, :castle)
  expect tab.is_disabled("Hop back") and not has_ribbon(tab, start)
  settle_on(tab, :bell_tower)
  expect has_ribbon(tab, start) and not tab.is_disabled("Hop back")
}

test "the ribbon isn't moved in the air, and a hop in a skid scrapes no more" {
  set_time_limit(3m)
  start = start_of(:wheel)
  tab = open_game()
  tab.press("b")
  press_keys(tab, steps_of("^"))
  tab.press("b")
  wait(2900ms)
  expect shown_advice(tab) == needs_ink and has_ribbon(tab, start)
  wait(200ms)
  expect shown_advice(tab).starts_with("Run along the line")
  expect standing(tab, :wheel) == "Par 6" and tab.is_disabled("Undo")

  // A bookmark is stored though it's all that the run has.
  reopen(tab)
  press_keys(tab, steps_of(">20 v"))
  press(tab, "h")
  expect has_hare(tab, start) and shown_tally(tab) == "1 skid"
  wait(2s)
  (sliding, run) = (played(:wheel, ">20 v"), try stored_run(tab, :wheel))
  expect sliding.hare.stance == :skidding
  expect run.surface == sliding.page.surface and run.place == start
}

test "a fresh start clears the ribbon, and each Undo puts it back where it was" {
  set_time_limit(3m)
  start = start_of(:wheel)
  second = played(:wheel, ">20 v .15 >10 .10").hare.place
  tab = open_game()
  tab.press("b")
  press_keys(tab, steps_of(">20 v .15 >10 .10"))
  press(tab, "b")
  expect has_ribbon(tab, second) and not has_ribbon(tab, start)
  press(tab, "r")
  expect not has_ribbon(tab, second) and not has_ribbon(tab, start) and tab.is_disabled("Hop back")
  press(tab, "z")
  expect shown_tally(tab) == "1 skid" and has_ribbon(tab, second) and not has_ribbon(tab, start)
  press(tab, "z")
  expect shown_tally(tab) == "0 skids" and has_ribbon(tab, start) and not has_ribbon(tab, second)
  expect has_hare(tab, played(:wheel, ">20").last_footing.place) and tab.is_disabled("Undo")
}

test "both only end the guide, whose page has no ribbon, but end a look at a layer and then act" {
  set_time_limit(3m)
  (start, far) = (start_of(:wheel), played(:wheel, ">20 .10").hare.place)
  tab = open_game()
  tab.press("b")
  press_keys(tab, steps_of(">20 .10"))
  for way in ["h", "b", "Hop back", "Bookmark"] {
    press(tab, "g")
    expect is_guided(tab) and not has_ribbon(tab, start)
    if way.size == 1 { tab.press(way) } else { tab.click(way) }
    wait(500ms)
    expect not is_guided(tab) and has_hare(tab, far) and has_ribbon(tab, start)
    expect shown_advice(tab).starts_with("Run along the line")
  }

  tab.press("3")
  press(tab, "h")
  expect shown_advice(tab).starts_with("Run along the line") and has_hare(tab, start)
  press_keys(tab, steps_of(">20 .10"))
  tab.press("3")
  press(tab, "b")
  expect shown_advice(tab).starts_with("Run along the line") and not has_ribbon(tab, start)
  expect has_ribbon(tab, far)
}

test "with no bookmark, H still ends the guide or a look at a layer" {
  tab = open_small()
  tab.press("g")
  expect tab.is_enabled("Hop back")
  tab.press("h")
  expect not is_guided(tab) and tab.is_disabled("Hop back")
  tab.press("3")
  expect shown_advice(tab).starts_with("This is the oldest layer") and tab.is_disabled("Hop back")
  tab.press("h")
  expect shown_advice(tab) == "Run along the line, then press ↓ to skid and scrape it away."
  expect tab.is_disabled("Hop back")
}

test "a fresh start that clears only a bookmark can't be undone, and is remembered" {
  set_time_limit(120s)
  tab = open_small()
  tab.press("b")
  expect tab.is_enabled("Hop back")
  wait(each(0s, 2s))
  tab.press("r")
  expect tab.is_disabled("Hop back") and tab.is_disabled("Undo")
  wait(2s)
  reopen(tab)
  expect tab.is_disabled("Hop back") and tab.is_disabled("Undo")
}

test "after a win neither key changes anything, and no note hides the advice" {
  set_time_limit(3m)
  won = play_steps(:bell_tower, solution(:bell_tower))
  tab = open_game(folio: :bell_tower)
  tab.press("b")
  press_keys(tab, steps_of(">10 <14 >21 >^29 > <^3 > >v >2 >^v <23 <^ >v"))
  tab.press("b")
  expect shown_advice(tab) == needs_ink
  press_keys(tab, steps_of("<7 <^2"))
  expect shown_advice(tab).starts_with("The initial is painted.")
  wait(3s)
  tab.click("Close")
  expect tab.is_disabled("Bookmark") and tab.is_disabled("Hop back")
  for key in ["b", "h", "3", "b", "h"] { tab.press(key) }
  expect shown_advice(tab).starts_with("This is the oldest layer")
  press(tab, "3")
  expect shown_advice(tab).starts_with("The initial is painted.")
  expect has_hare(tab, won.hare.place) and not has_ribbon(tab, won.hare.place)
  expect tab.stored_file("run/bell_tower")?.body == []
}

test "the latest note shows, and each goes as soon as its own press works" {
  tab = open_small()
  press_keys(tab, steps_of("v ^"))
  expect shown_advice(tab).starts_with("A skid needs speed.")
  tab.press("b")
  press_keys(tab, steps_of("v .15"))
  expect shown_tally(tab) == "1 skid" and shown_advice(tab) == needs_ink
  tab.press("b")
  expect shown_advice(tab).starts_with("Push against a red column")
}

test "a tab in which both keys have done nothing overwrites no other tab's run" {
  set_time_limit(120s)
  (idle, busy) = (open_small(), open_small())
  busy.press("b")
  skid(busy)
  for key in ["h", "g", "b", "g", "h"] { idle.press(key) }
  wait(2s)
  run = try stored_run(idle, :wheel)
  expect run.skids == 1 and run.bookmark == start_of(:wheel)
}
