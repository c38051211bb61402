// These read the canvas back, and compare it with a game that's played by the rules alone.
import test_tabs { BrowserTab, TestColor, css, wait }
import ./book { Folio }
import ./canvas {
  enlarge, expect_changes_to, expect_shows, expect_studied, has_dot_in, shown_scale,
}
import ./game { Game }
import ./grid { Area, Spot, spot_count }
import ./hare { Input }
import ./paint { all_spots, is_covered }
import ./parchment { Layer }
import ./play { choose, open_game, open_small, press_keys }
import ./solutions { Step, nearly_winning, play_steps, solution, steps_of, watch_steps }

with test_tabs

// Lets a second pass, with no key down, in the tab and in the game that it's compared with.
fn settle(take game: Game) -> Game {
  wait(1s)
  for _ in 0..60 { game.tick(Input {}) }
  game
}

// The dust has time to settle after these.
fn wearing(folio: Folio) -> List<Step> { nearly_winning(folio) + steps_of(".20") }

fn open_worn_leaf(folio: Folio) -> BrowserTab {
  tab = open_small(folio: folio)
  press_keys(tab, wearing(folio))
  enlarge(tab)
  tab
}

test "on a worn leaf, each spot is painted as its layer, and is inked just where it's solid" {
  set_time_limit(5m)
  folio = each(Folio.all)
  worn = play_steps(folio, wearing(folio))
  expect worn.has_every_color() and not worn.is_won
  tab = open_worn_leaf(folio)
  expect_shows(tab, worn)

  // It's the same after turning to another leaf, which has none of this one's wear, and back.
  other = folio.next() else :wheel
  choose(tab, other)
  expect_shows(tab, settle(other.leaf().new_game()))
  choose(tab, folio)
  expect_shows(tab, settle(worn))
  expect_changes_to(tab, worn, from: folio.leaf().new_game())
}

test "the paint follows a fresh start, its Undo, and the Undo of each skid" {
  set_time_limit(5m)
  folio = each(Folio.all)
  fresh = folio.leaf().new_game()
  var before_skids = List<Game>(), latest = copy fresh
  worn = watch_steps(folio, wearing(folio), now => {
    if now.page.skids > latest.page.skids { before_skids.push(latest) }
    latest = now
  })

  tab = open_worn_leaf(folio)
  tab.press("r")
  expect_changes_to(tab, settle(fresh), from: worn)
  tab.press("z")
  expect_changes_to(tab, settle(worn), from: fresh)

  var shown = copy worn
  while before_skids.pop() is some(before) {
    var undone = copy before
    undone.return_to_footing()
    tab.press("z")
    undone = settle(undone)
    expect_changes_to(tab, undone, from: shown)
    shown = undone
  }

  expect tab.is_disabled("Undo")
  expect_shows(tab, shown)
}

// The spots on both sides of the edge of what's been scraped.
fn torn_edge(fresh: Game, worn: Game) -> List<Spot> {
  is_scraped = List.filled_by(spot_count, i => fresh.page.surface[i] != worn.page.surface[i])
  all_spots().filter(spot => {
    spot.neighbors(1).any(side => {
      side.is_on_page() and is_scraped[side.index()] != is_scraped[spot.index()]
    })
  })
}

// This reads the top of each spot unless it's told otherwise. A torn edge casts its shadow there.
fn colors_of(tab: BrowserTab, spots: [Spot], down: F64 = 0.25) -> List<TestColor> {
  scale = shown_scale(tab)
  spots.map(spot => {
    tab.color_at(css("#stage"), (F64(spot.x) + 0.5) * scale, (F64(spot.y) + down) * scale)
  })
}

// Only the part that has changed is painted again, so a slip would show at its very edge.
test "a page that's painted bit by bit is just the color of one that's painted all at once" {
  set_time_limit(5m)
  steps = steps_of(">12 v .20")
  fresh = play_steps(:wheel, [])
  worn = play_steps(:wheel, steps)
  edge = torn_edge(fresh, worn).filter(spot => not is_covered(worn, spot))
  expect edge.size > 300

  tab = open_game()
  enlarge(tab)
  unscraped = colors_of(tab, edge)
  press_keys(tab, steps)
  scraped = colors_of(tab, edge)
  expect scraped != unscraped

  tab.press("r")
  wait(1s)
  expect colors_of(tab, edge) == unscraped
  tab.press("z")
  wait(1s)
  expect colors_of(tab, edge) == scraped
  choose(tab, :labyrinth)
  wait(1s)
  choose(tab, :wheel)
  wait(1s)
  expect colors_of(tab, edge) == scraped
}

// The other tests can't tell a layer by its color here. This reads the foot of each spot, clear of
// any shadow, on a canvas that has just one pixel for each of the painting's.
test "at a torn edge, each spot is the very color that it has in its own layer" {
  set_time_limit(5m)
  steps = steps_of(">12 v .20")
  worn = play_steps(:wheel, steps)
  edge = all_spots().filter(spot => {
    not is_covered(worn, spot) and spot.neighbors(1).any(side => {
      side.is_on_page() and worn.page.layer_at(side) != worn.page.layer_at(spot)
    })
  })

  tab = open_game()
  press_keys(tab, steps)
  tab.resize(2464, 1600)
  wait(3s)
  expect shown_scale(tab) == 4.0
  for layer in Layer.all {
    spots = edge.filter(spot => worn.page.layer_at(spot) == layer and (spot.x + spot.y) % 3 == 0)
    expect spots.size > 50
    shown = colors_of(tab, spots, down: 0.875)
    tab.press("{layer.depth + 1}")
    wait(100ms)
    expect colors_of(tab, spots, down: 0.875) == shown
    tab.press("escape")
    wait(100ms)
  }
}

test "a layer that's studied is painted as it would be solid if it showed everywhere" {
  set_time_limit(5m)
  folio = each(Folio.all)
  tab = open_small(folio: folio)
  game = play_steps(folio, [])
  enlarge(tab)
  for layer in Layer.all {
    tab.press("{layer.depth + 1}")
    wait(100ms)
    expect_studied(tab, game, layer)
  }
}

// The hare fetches the gold along the last line but one, and never runs the last.
test "the route is dotted where the hare ran, and only once the leaf is won" {
  set_time_limit(120s)
  run_line = Area.around(Spot { x: 383, y: 268 }, 3)
  last_line = Area.around(Spot { x: 383, y: 302 }, 3)
  tab = open_game()
  press_keys(tab, nearly_winning(:wheel))
  expect not has_dot_in(tab, run_line)
  press_keys(tab, [try solution(:wheel).last()])
  wait(2s)
  expect has_dot_in(tab, run_line) and not has_dot_in(tab, last_line)
}
