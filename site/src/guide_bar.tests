// What's seen of the guide, compared with a guide that's played by the rules alone.
import test_tabs { BrowserTab, css, wait }
import ./canvas { enlarge, expect_changes_to, has_dot, has_hare }
import ./guide { stops_on }
import ./paint { guide_fur }
import ./play { open_small, open_with_two_skids, shown_advice, wait_for_stop }
import ./solutions { play_steps, solution, settling, steps_of }

with test_tabs

fn shown_keys(tab: BrowserTab) -> List<Key> {
  caps = tab.texts(css(".guide-keys .held"))
  [(Key.left, "←"), (:right, "→"), (:up, "↑"), (:down, "↓")]
    .filter(((_, cap)) => caps.has(cap))
    .map(((key, _)) => key)
}

test "the keys that show are the solution's, at normal speed, however often Guide is pressed" {
  set_time_limit(120s)
  tab = open_small()
  expected = ([settling] + solution(:wheel)).flat_map(step => List.filled(step.tenths, step.keys))

  // This guide is left at its first color, and the next begins from the start.
  tab.press("g")
  wait_for_stop(tab)
  tab.press("escape")
  tab.press("g")
  var shown = List<List<Key>>()
  while shown_advice(tab).starts_with("The guide is showing the way.") {
    shown.push(shown_keys(tab))
    if shown.size % 3 == 0 { tab.press("g") }
    wait(100ms)
  }

  expect shown.size > 20 and shown == expected[..shown.size].list()
  expect shown_advice(tab).starts_with("The guide has the vermilion.")
}

test "the guide has its own page, coat and dots, and the player's page and hare come back" {
  set_time_limit(5m)
  mine = play_steps(:wheel, steps_of("^ v .30 ^ v .30"))
  stops = stops_on(:wheel)
  guide = stops[0].game
  tab = open_with_two_skids()
  tab.press("g")
  wait_for_stop(tab)
  enlarge(tab)
  wait(2s)
  expect has_hare(tab, guide.hare.place, coat: guide_fur)
  expect not has_hare(tab, mine.hare.place)
  expect_changes_to(tab, guide, from: mine, is_dotted: true)
  behind = List.filled_by(6, i => guide.route[15 * i])
  expect behind.all(place => has_dot(tab, place))
  expect not has_dot(tab, stops[1].game.hare.place)

  tab.press("escape")
  wait(100ms)
  expect has_hare(tab, mine.hare.place)
  expect_changes_to(tab, mine, from: guide)
  expect not behind.any(place => has_dot(tab, place))
}

test "a narrow window follows the guide" {
  set_time_limit(120s)
  tab = open_small()
  tab.press("g")
  wait_for_stop(tab)
  wait(2s)

  // It's far from the page's edges there, so it's in the very middle.
  stage = tab.bounding_box(css("#stage"))
  expect any up in 0..16 {
    tab.color_at(css("#stage"), stage.width / 2.0, stage.height / 2.0 - F64(up)) == guide_fur
  }
}
