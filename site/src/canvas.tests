// Reads the canvas back, for the page tests. These all need it to show the whole page.
import test_tabs { BrowserTab, TestColor, css, wait }
import ./body { body_at }
import ./game { Game }
import ./grid { Area, Spot, spot_count, width }
import ./paint { fur, is_covered, is_dot, painted_as, plain_spots, route_mask, silk, state_of }
import ./parchment { Layer, Parchment }

// How many of the window's pixels a spot takes.
pub fn shown_scale(tab: BrowserTab) -> F64 { tab.bounding_box(css("#stage")).width / F64(width) }

// Makes a spot three pixels wide, and gives the camera time to stop.
pub fn enlarge(tab: BrowserTab) {
  tab.resize(1924, 1300)
  wait(3s)
  expect shown_scale(tab) == 3.0
}

pub fn color_of_spot(tab: BrowserTab, x: Int, y: Int) -> TestColor {
  scale = shown_scale(tab)
  tab.color_at(css("#stage"), (F64(x) + 0.5) * scale, (F64(y) + 0.5) * scale)
}

fn shows(tab: BrowserTab, area: Area, is_wanted: fn(TestColor) -> Bool) -> Bool {
  any y in area.top..area.bottom {
    any x in area.left..area.right { is_wanted(color_of_spot(tab, x, y)) }
  }
}

pub fn has_hare(tab: BrowserTab, place: Spot, coat: TestColor = fur) -> Bool {
  shows(tab, body_at(place), color => color == coat)
}

// This reads the ribbon's tail, which no hare hides.
pub fn has_ribbon(tab: BrowserTab, place: Spot) -> Bool {
  color_of_spot(tab, place.x + 6, place.y + 14) == silk
}

pub fn has_dot_in(tab: BrowserTab, area: Area) -> Bool { shows(tab, area, is_dot) }

// Whether there's a dot where the middle of a hare at this place would be.
pub fn has_dot(tab: BrowserTab, place: Spot) -> Bool {
  has_dot_in(tab, Area.around(body_at(place).center(), 2))
}

// Reads up to `count` of these spots for each layer's ink and each layer's skin, and returns how
// many of those six it found.
fn expect_painted(tab: BrowserTab, page: Parchment, spots: [Spot], count: Int) -> Int {
  scale = shown_scale(tab)
  var kinds = 0
  for layer in Layer.all {
    for is_solid in [false, true] {
      alike = spots.filter(spot => state_of(page, spot) == (layer, is_solid))
      if not alike.is_empty() { kinds += 1 }
      for i in 0..alike.size by alike.size / count + 1 {
        painted = painted_as(alike[i], (x, y) => tab.color_at(css("#stage"), x * scale, y * scale))
        expect (alike[i], painted) == (alike[i], (layer, is_solid))
      }
    }
  }

  kinds
}

pub fn expect_shows(tab: BrowserTab, game: Game) {
  spots = plain_spots(game.page).filter(spot => not is_covered(game, spot))
  expect expect_painted(tab, game.page, spots, 25) == 6
}

// This looks only where the page that was shown before differs, so none of that can be left.
pub fn expect_changes_to(tab: BrowserTab, game: Game, from: Game, is_dotted: Bool = false) {
  var spots = plain_spots(game.page).filter(spot => {
    game.page.layer_at(spot) != from.page.layer_at(spot) and not is_covered(game, spot)
  })

  if is_dotted {
    on_route = route_mask(game)
    spots.retain(spot => not on_route[spot.index()])
  }

  expect expect_painted(tab, game.page, spots, 10) > 0
}

// This leaves out the spots under the dotted route of a leaf that's won.
pub fn expect_studied(tab: BrowserTab, game: Game, layer: Layer) {
  page = Parchment(game.page.writing, List.filled(spot_count, layer))
  var spots = plain_spots(page).filter(spot => not is_covered(game, spot))
  if game.is_won {
    on_route = route_mask(game)
    spots.retain(spot => not on_route[spot.index()])
  }

  expect expect_painted(tab, page, spots, 25) == 2
}
