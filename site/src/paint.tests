// What the tests that read back a picture share: what a color means, and where it's safe to look.
import test_tabs { TestColor }
import ./body { body_at }
import ./game { Game }
import ./grid { Area, Spot, height, spot_count, width }
import ./parchment { Layer, Parchment }
import ./pen { Stroke, at, mask_of }

pub const fur = TestColor { r: 201, g: 130, b: 63, a: 255 }
pub const guide_fur = TestColor { r: 53, g: 201, b: 176, a: 255 }
pub const silk = TestColor { r: 164, g: 43, b: 181, a: 255 }

// A dot is greener than any ink or skin.
pub fn is_dot(color: TestColor) -> Bool { color.g > color.r + 30 and color.g > color.b + 20 }

// The layer that a spot is painted as, and whether that's its ink or its skin. A hairline is solid
// a little beyond its paint, so this looks for ink all round the spot's middle.
pub fn painted_as(spot: Spot, color_at: fn(F64, F64) -> TestColor) -> (Layer, Bool) {
  colors = [(0.5, 0.5), (0.2, 0.5), (0.8, 0.5), (0.5, 0.2), (0.5, 0.8)].map(((dx, dy)) => {
    color_at(F64(spot.x) + dx, F64(spot.y) + dy)
  })

  darkest = colors.min_by(color => color.g) else panic("there are five")
  if darkest.g < 157 { (layer_of_ink(darkest), true) } else { (layer_of_skin(colors[0]), false) }
}

fn layer_of_ink(color: TestColor) -> Layer {
  if color.b > color.r { :oldest } else if color.r > color.g + 45 { :middle } else { :newest }
}

// Stains and scratches change how dark a skin is, but hardly how yellow.
fn layer_of_skin(color: TestColor) -> Layer {
  yellowness = color.r - color.b
  if yellowness > 62 { :newest } else if yellowness > 25 { :middle } else { :oldest }
}

pub fn state_of(page: Parchment, spot: Spot) -> (Layer, Bool) {
  (page.layer_at(spot), page.is_solid(spot))
}

// Whether the hare, the initial or a color that's still to be gathered may be drawn over a spot.
pub fn is_covered(game: Game, spot: Spot) -> Bool {
  near = Area.around(spot, 12)
  near.overlaps(body_at(game.hare.place))
    or near.overlaps(game.course.initial)
    or Layer.all.any(layer => {
      not game.gathered.has(layer) and Area.around(game.course.color_spot(layer), 18).has(spot)
    })
}

// Each spot that's within reach of a dot, on the lines that the middle of the hare followed between
// its hops.
pub fn route_mask(game: Game) -> List<Bool> {
  points = game.route.map(place => at(F64(place.x) + 5.5, F64(place.y) + 5.5))
  ends = [0] + game.hops.keys().sorted() + [points.size]
  mask_of(List.filled_by(ends.size - 1, i => Stroke {
    points: points[ends[i]..ends[i + 1]],
    width: 5.0,
  }))
}

// The spots whose color can be told for sure. That's all ink, however thin, and the skin that isn't
// beside ink or in the stained margin, but neither of them at the torn edge of a layer.
pub fn plain_spots(page: Parchment) -> List<Spot> {
  unstained = Area { left: 24, top: 24, right: width - 24, bottom: height - 24 }
  all_spots().filter(spot => {
    is_open_skin = unstained.has(spot) and not page.has_solid_in(Area.around(spot, 1))
    (is_open_skin or page.is_solid(spot)) and spot.neighbors(1).all(side => {
      side.is_on_page() and page.layer_at(side) == page.layer_at(spot)
    })
  })
}

pub fn all_spots() -> List<Spot> {
  List.filled_by(spot_count, i => Spot { x: i % width, y: i / width })
}
