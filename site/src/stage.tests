// These read the canvas back, and compare it with a game that's played by the rules alone.
import test_tabs { BrowserTab, TestColor, wait }
import ./body { body_at }
import ./game { Game }
import ./grid { Area, Spot }
import ./parchment { Layer }
import ./play { color_at, color_of_spot, open_game, press_keys }
import ./routes { Step, play_steps, route }

with test_tabs

// The layer that a color belongs to, and whether it's that layer's ink or its skin.
fn identify(color: TestColor) -> (Layer, Bool) {
  if color.b > color.r + 40 { return (:oldest, true) }
  if color.r > color.g + 70 { return (:middle, true) }
  if color.r < 130 { return (:newest, true) }

  // Stains and scratches change how dark a skin is, but hardly how yellow.
  yellowness = color.r - color.b
  (if yellowness > 62 { :newest } else if yellowness > 32 { :middle } else { :oldest }, false)
}

// A hairline is solid a little beyond its paint, so this looks for ink all round a spot's middle.
fn painted_as(tab: BrowserTab, spot: Spot) -> (Layer, Bool) {
  states = [(0.5, 0.5), (0.2, 0.5), (0.8, 0.5), (0.5, 0.2), (0.5, 0.8)].map(((dx, dy)) => {
    identify(color_at(tab, F64(spot.x) + dx, F64(spot.y) + dy))
  })

  states.first_where(((_, is_ink)) => is_ink) else states[0]
}

fn state_of(game: Game, spot: Spot) -> (Layer, Bool) {
  (game.page.layer_at(spot), game.page.is_solid(spot))
}

// Whether a spot is like those beside it, and has nothing drawn over it.
fn is_plain(game: Game, spot: Spot) -> Bool {
  near = Area.around(spot, 12)
  sides = [spot.shifted(1, 0), spot.shifted(-1, 0), spot.shifted(0, 1), spot.shifted(0, -1)]
  sides.all(side => state_of(game, side) == state_of(game, spot))
    and not near.overlaps(body_at(game.hare.place))
    and not near.overlaps(game.course.initial)
}

// Up to 25 spots in this state, from all over the page but its stained edges.
fn samples(game: Game, state: (Layer, Bool)) -> List<Spot> {
  var spots = List<Spot>()
  for y in 24..336 {
    for x in 24..516 {
      spot = Spot { x, y }
      if state_of(game, spot) == state and is_plain(game, spot) { spots.push(spot) }
    }
  }

  spots.chunks(spots.size / 25 + 1).list().map(chunk => chunk[0])
}

test "on a worn page, each spot is painted as its layer, and is inked just where it's solid" {
  set_time_limit(5m)
  winning = route(:wheel)
  steps = winning[..winning.size - 1].list() + [Step { keys: [], tenths: 20 }]
  game = play_steps(:wheel, steps, _ => {})
  expect game.has_every_piece() and not game.is_won

  tab = open_game()
  tab.resize(2000, 1300)
  press_keys(tab, steps)
  for layer in Layer.all {
    for is_solid in [false, true] {
      spots = samples(game, (layer, is_solid))
      expect not spots.is_empty()
      for spot in spots { expect painted_as(tab, spot) == (layer, is_solid) }
    }
  }
}

// Counts the green spots in a small box round this height, on the right of the page.
fn dots_near(tab: BrowserTab, y: Int) -> Int {
  colors = List.filled_by(49, i => color_of_spot(tab, 380 + i % 7, y - 3 + i / 7))
  colors.count(color => color.g > color.r + 30)
}

// The route fetches the gold along the last line but one, and never runs the last.
test "the route is dotted where the hare ran, and only once the leaf is won" {
  set_time_limit(120s)
  tab = open_game()
  winning = route(:wheel)

  press_keys(tab, winning[..winning.size - 1])
  expect dots_near(tab, 268) == 0
  press_keys(tab, winning[winning.size - 1..])
  wait(2s)
  expect dots_near(tab, 268) > 0 and dots_near(tab, 302) == 0
}
