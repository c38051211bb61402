import test_tabs { becomes_true, css, role, wait }
import ./canvas { enlarge, expect_studied, has_dot }
import ./play {
  choose, colors_gathered, fill_album, hold_key, open_game, open_small, press_keys, reopen,
  settle_on, shown_advice, shown_tally, shown_title, standing, wait_for_album, won_letters,
}
import ./solutions { Step, nearly_winning, play_steps, solution, shorter_solution, steps_of }

test "winning shows the worn page, which can be downloaded, and leads to the next leaf"
    with test_tabs {
  set_time_limit(120s)
  tab = open_game()
  press_keys(tab, solution(:wheel))
  expect shown_advice(tab)
    == "The initial is painted. Look at the blue diagrams to see what lay beneath."
  expect tab.is_disabled("Undo")
  wait(3s)
  expect tab.is_visible("It took 6 skids, which is par. The page is kept in your album.")
  tab.click("Download")
  expect tab.downloads().map(file => file.name) == ["The Wheel of the Heavens, in 6 skids.png"]
  png = tab.downloads()[0].body
  expect png[1..4] == "PNG".bytes and (png.be32(16), png.be32(20)) == (some(1620), some(1080))
  tab.click("Turn the leaf")
  wait(100ms)
  expect tab.count(role(:dialog)) == 0 and shown_tally(tab) == "0 skids"
  expect shown_title(tab) == "The Geometer's Proof" and tab.is_focused(css("#stage"))
  tab.reload()
  expect tab.browser_messages().is_empty()
  wait_for_album(tab, 1)
  expect won_letters(tab) == ["H"]
}

// It wastes a skid on its last run to the initial.
fn wheel_in_seven() -> List<Step> { nearly_winning(:wheel) + steps_of("<5 ^ v .10 <20") }

test "a win is judged against par, and then the blue figure can be seen whole" with test_tabs {
  set_time_limit(3m)
  (folio, steps, verdict) = each(
    (Folio.wheel, solution(:wheel), "It took 6 skids, which is par."),
    (Folio.wheel, wheel_in_seven(), "It took 7 skids. It can be done in 6."),
    (Folio.orchard, steps_of(shorter_solution(:orchard)), "It took 3 skids, under par!"),
  )

  tab = open_small(folio: folio)
  press_keys(tab, steps)
  expect shown_advice(tab)
    == "The initial is painted. Look at the blue diagrams to see what lay beneath."
  wait(3s)
  expect tab.is_visible("{verdict} The page is kept in your album.")
  tab.click("Close")
  expect standing(tab, :orchard).starts_with("Par 9")
  tab.press("3")
  enlarge(tab)
  expect_studied(tab, play_steps(folio, steps), :oldest)
}

test "undoing a fresh start brings back the won page, and doesn't win it again" with test_tabs {
  set_time_limit(5m)
  won = play_steps(:bell_tower, solution(:bell_tower))

  // The hare is drawn over the last few dots.
  dotted = List.filled_by(won.route.size / 20, i => won.route[20 * i])
  tab = open_small(folio: :bell_tower)
  press_keys(tab, solution(:bell_tower))
  wait(3s)
  tab.click("Close")
  tab.press("r")
  enlarge(tab)
  expect shown_tally(tab) == "0 skids" and not dotted.any(place => has_dot(tab, place))

  tab.press("z")
  wait(3s)
  expect shown_tally(tab) == "3 skids" and dotted.all(place => has_dot(tab, place))
  expect ["Bookmark", "Hop back", "Undo"].all(button => tab.is_disabled(button))
  expect tab.count(role(:dialog)) == 0 and tab.is_visible("Album (1)")
  reopen(tab)
  expect shown_title(tab) == "The Bell Tower" and shown_tally(tab) == "0 skids"
  expect colors_gathered(tab) == 0 and tab.is_visible("Album (1)")
}

test "a picture that can't be kept is still offered, even to a player who has moved on"
    with test_tabs {
  set_time_limit(120s)
  tab = open_game()
  tab.set_storage_full(true)
  press_keys(tab, solution(:wheel))
  tab.press("r")
  wait(3s)
  expect tab.has_text(role(:dialog), "This browser couldn't keep the page, so download it now.")
  tab.click("Download")
  expect tab.downloads().size == 1
  tab.click("Close")
  tab.click("Album (1)")
  expect tab.has_text(css(".gallery li"), "so download it before you leave.")
  tab.reload()
  expect tab.browser_messages() == ["Leave site?"]
  wait(1s)
  expect tab.is_visible("Album (0)")
}

test "a picture that can't be kept isn't lost by a jump, just as its dialog opens" with test_tabs {
  set_time_limit(120s)
  tab = open_game()
  tab.set_storage_full(true)
  press_keys(tab, solution(:wheel))
  tab.press("r")
  expect becomes_true(3s, () => tab.count(role(:dialog)) == 1)
  tab.press("space")
  wait(100ms)
  expect tab.count(role(:dialog)) == 0 and tab.is_visible("Album (1)")
}

// The solutions of these two leaves end with a run to the left.
const two_leaves = [Folio.wheel, Folio.labyrinth]

fn caption_at_par(folio: Folio) -> Text { "{folio.title}, in {folio.par} skids" }

test "every win can be downloaded from the album, whichever of them the browser had room for"
    with test_tabs {
  set_time_limit(5m)
  tab = open_small()
  press_keys(tab, nearly_winning(:wheel, tenths_short: 5) + steps_of(".5"))
  settle_on(tab, :labyrinth)
  press_keys(tab, nearly_winning(:labyrinth, tenths_short: 5) + steps_of(".5"))

  // The second win comes before the first one's dialog, and no dialog is read.
  has_room = each([false, false], [false, true], [true, false])
  for i, folio in two_leaves {
    choose(tab, folio)
    tab.set_storage_full(not has_room[i])
    hold_key(tab, "left", 1s)
  }

  wait(3s)
  while tab.count(role(:dialog)) > 0 { tab.press("escape") }
  expect won_letters(tab) == ["H", "E"]
  tab.click("Album (2)")
  for i, folio in two_leaves {
    tab.click(css(".gallery li button", showing: folio.title))
    expect tab.has_text(css(".framed"), "This browser couldn't keep") != has_room[i]
    tab.click("Download")
    tab.click("Back")
  }

  names = two_leaves.map(folio => "{caption_at_par(folio)}.png")
  expect tab.downloads().map(file => file.name) == names

  // Kept or not, a picture can be thrown away.
  tab.click(css(".gallery li button", showing: Folio.wheel.title))
  tab.click("Throw away")
  tab.click("Yes, throw it away")
  expect becomes_true(2s, () => tab.count(css(".gallery li")) == 1)
  expect tab.has_text(css(".gallery li"), caption_at_par(:labyrinth))
}

test "the closing title comes with the win that completes all 26, on whichever leaf"
    with test_tabs {
  set_time_limit(120s)
  others = Folio.all.filter(folio => folio != :compasses)
  (won, title) = each(
    ([Folio.wheel, :orchard, :labyrinth].list(), "The initial is painted"),
    (others[..24].list(), "The initial is painted"),
    (others, "From A to Z, every initial is painted"),
  )

  tab = open_small(folio: :compasses)
  press_keys(tab, solution(:compasses))
  fill_album(tab, won)
  wait(3s)
  expect tab.texts(css(".framed h2")) == [title]
}
