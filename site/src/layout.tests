// The page in windows of many sizes.
import test_tabs { BoundingBox, BrowserTab, becomes_true, css, wait }
import ./book { Folio }
import ./game { Game, Snapshot }
import ./packing { pack }
import ./play {
  fill_album, open_game, press_keys, reopen, shown_advice, shown_tally, stored_run, wait_for_album,
  wait_for_stop,
}
import ./solutions { Step, nearly_winning, play_steps, solution, steps_of }

with test_tabs

fn expect_to_fit(tab: BrowserTab, width: Int, height: Int) {
  tab.resize(width, height)
  expect not tab.overflows_horizontally(css("html"))
  expect not tab.overflows_horizontally(css("button, dialog, .panel"))
  buttons = tab.bounding_boxes(css("button, .rocker"))
  expect buttons.size >= 11
  for button in buttons {
    expect 0.0 <= button.x and button.x + button.width <= F64(width)
  }
}

test "in a narrow window the page doesn't scroll sideways, and every button is whole" {
  has_touch = each(false, true)
  tab = open_game(has_touch: has_touch)
  expect_to_fit(tab, each(320, 390, 420), 800)
  expect tab.is_visible(css("#steering")) == has_touch
}

test "on a touch screen 320 pixels wide, a tap lays the bookmark and another hops back" {
  tab = open_game(window: (320, 568), has_touch: true)
  tab.tap("Bookmark")
  press_keys(tab, steps_of(">10"))
  tab.tap("Hop back")
  wait(2s)
  run = try stored_run(tab, :wheel)
  expect run.bookmark == run.place and run.hops.size == 1 and run.route.size > 20
  expect_to_fit(tab, 320, 568)
}

// The narrow widths are close together, and 860 and 861 are either side of the change of layout.
const widths = List.filled_by(12, i => 320 + 15 * i) + [540, 700, 860, 861, 1280, 2560]

fn expect_to_fit_every_window(tab: BrowserTab) {
  for height in [400, 800] {
    for width in widths { expect_to_fit(tab, width, height) }
  }
}

test "every button of the page, the contents and the album is whole at any width from 320 up" {
  set_time_limit(120s)
  tab = open_game(has_touch: each(false, true))
  fill_album(tab, Folio.all[..10])
  wait_for_album(tab, 10)
  expect_to_fit_every_window(tab)
  tab.click("Contents")
  wait(500ms)
  expect_to_fit_every_window(tab)
  tab.click("Close")
  for button in ["Album (10)", "The Inkwell and the Quill, in 12 skids", "Throw away"] {
    tab.click(button)
    wait(500ms)
    expect_to_fit_every_window(tab)
  }
}

test "every button that's shown after a win is whole at any width from 320 up" {
  set_time_limit(120s)
  tab = open_game(has_touch: each(false, true))
  press_keys(tab, solution(:wheel))
  expect becomes_true(5s, () => tab.is_visible("Turn the leaf"))
  expect_to_fit_every_window(tab)
}

test "on any touch screen there's room to see round the hare, and both rockers are in reach" {
  set_time_limit(120s)
  tab = open_game(has_touch: true)
  for height in [320, 400, 520, 521, 800] {
    for width in widths {
      tab.resize(width, height)
      stage = tab.bounding_box(css("#stage"))
      expect min(stage.width, stage.height) >= 150.0
      for rocker in tab.bounding_boxes(css(".rocker")) {
        expect rocker.y + rocker.height <= F64(height) and not rocker.overlaps(stage)
      }
    }
  }
}

fn reopen_with(tab: BrowserTab, game: Game, skids: Int) {
  tab.store_file("run/wheel", pack(:wheel, Snapshot { ..game.snapshot(), skids }))
  reopen(tab)
}

fn page_and_rockers(tab: BrowserTab) -> List<BoundingBox> {
  tab.bounding_boxes(css("#stage, .rocker, .panel"))
}

// No word of the advice is outside the room that's left for it, under the page and over the
// rockers.
fn expect_whole_advice(tab: BrowserTab) {
  (words, room) = (tab.bounding_box(css(".advice span")), tab.bounding_box(css(".caption")))
  expect not tab.overflows_horizontally(css("html, .advice span"))
  expect words.y + words.height <= room.y + room.height + 0.5
  expect page_and_rockers(tab).all(box => not box.overlaps(words))
}

test "the twelfth skid adds a warning, which is whole on a narrow phone, and Undo takes it away" {
  set_time_limit(120s)
  tab = open_game(window: (320, 568), has_touch: true)
  reopen_with(tab, play_steps(:wheel, []), 11)
  before = page_and_rockers(tab)
  expect shown_advice(tab) == "The gold lies loose. Go and fetch it."
  press_keys(tab, steps_of("^ v .10"))
  expect shown_tally(tab) == "12 skids"
  expect shown_advice(tab)
    == "The gold lies loose. Go and fetch it. If there's no way up left, undo or start afresh."
  expect page_and_rockers(tab) == before
  expect_whole_advice(tab)
  tab.press("z")
  expect shown_advice(tab) == "The gold lies loose. Go and fetch it."
}

const windows = [320, 400, 520, 521, 800].flat_map(height => widths.map(width => (width, height)))

// The solution has its shortest advice at the start, and its longest before the last step.
test "in any window the warning is whole, and moves neither the page nor the rockers" {
  set_time_limit(5m)
  (has_touch, is_nearly_won) = each((true, false), (true, true), (false, false))
  tab = open_game(has_touch: has_touch)
  steps: List<Step> = if is_nearly_won { nearly_winning(:wheel) } else { [] }
  game = play_steps(:wheel, steps + steps_of(".20"))
  reopen_with(tab, game, 11)
  before = windows.map(((width, height)) => {
    tab.resize(width, height)
    page_and_rockers(tab)
  })

  reopen_with(tab, game, 12)
  expect shown_advice(tab).ends_with("undo or start afresh.")
  for i, (width, height) in windows {
    tab.resize(width, height)
    expect (width, height, page_and_rockers(tab)) == (width, height, before[i])
    expect_whole_advice(tab)
  }
}

// The advice after one skid is the longest, and a count of 100 is much wider than the guide's.
test "in any window the guide's keys and advice are whole, and move nothing" {
  set_time_limit(5m)
  (has_touch, skids) = each((true, 1), (true, 100), (false, 1))
  tab = open_game(has_touch: has_touch)
  reopen_with(tab, play_steps(:wheel, []), skids)
  before = windows.map(((width, height)) => {
    tab.resize(width, height)
    page_and_rockers(tab)
  })

  tab.resize(320, 320)
  tab.press("g")
  wait_for_stop(tab)
  for i, (width, height) in windows {
    tab.resize(width, height)
    expect (width, height, page_and_rockers(tab)) == (width, height, before[i])
    expect_whole_advice(tab)
    bar = tab.bounding_box(css(".guide-bar"))
    expect 0.0 <= bar.x and bar.x + bar.width <= F64(width) and bar.y + bar.height <= F64(height)
    others = tab.bounding_boxes(css(".rocker, .advice span, .tally span"))
    expect (width, height, others.any(box => box.overlaps(bar))) == (width, height, false)
  }
}
