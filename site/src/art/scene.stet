// All that's on the canvas for one leaf, with what it has to remember from frame to frame.
import browser
import ../book { Folio }
import ../color { Color, color_of }
import ../game { Game }
import ../grid { height, width }
import ../happening { Happening }
import ../leaf { Leaf }
import ../parchment { Layer }
import ../pen { at }
import ./colors { draw_colors }
import ./creature { Coat, draw_hare }
import ./dust { Dust, Spray }
import ./easel { Brush }
import ./initial { draw_initial }
import ./pose { Pose }
import ./ribbon { draw_ribbon }
import ./route { Tracing, draw_route }
import ./sheet { Sheet }

const shavings: List<Str> = ["#fffaf0", "#b8935a", "#fffaf0", "#3a2412"]
const shavings_a_second = 240.0
const seconds_to_trace_route = 1.8

// Whose hare is on the page. A guide that's waiting at a color holds still, even in mid-leap.
pub table Actor | coat: Coat {
  player        | :tawny
  guide         | :verdigris
  waiting_guide | :verdigris
}

pub type Scene {
  pub readonly sheet: Sheet,
  pub readonly pose: Pose,
  actor: Actor = :player,
  dust: Dust = Dust(),
  seconds: F64 = 0.0,
  seconds_since_win: F64 = 0.0,
  // The player's route, while it's their won page that shows.
  tracing: Tracing? = none,
}

pub fn Scene.new(folio: Folio, leaf: Leaf, game: Game) -> Scene {
  Scene { sheet: Sheet(folio, leaf, game.page.surface), pose: Pose(game.hare) }
}

// Paints again whatever a reset of the browser's graphics has wiped.
pub fn Scene.mend(edit self, leaf: Leaf) {
  if @sheet.is_wiped() { @sheet.renew(leaf) }
  if @tracing?.is_wiped() == true { @tracing = none }
}

// One hare doesn't glide into the other's place, or leave its dust on the other's page.
pub fn Scene.cast(edit self, actor: Actor, game: Game) {
  if actor.coat != @actor.coat {
    @pose = Pose(game.hare)
    @dust = Dust()
  }

  @actor = actor
}

pub fn Scene.follow(edit self, game: Game, seconds: F64) {
  @seconds += seconds
  @seconds_since_win = if game.is_won { @seconds_since_win + seconds } else { 0.0 }
  @sheet.show(game.page.surface)
  @trace_route(game)
  @dust.settle(seconds)
  if @actor == :waiting_guide {
    @pose.hold(game.hare)
    return
  }

  @pose.follow(game.hare, game.is_won, seconds)
  if game.hare.stance == :skidding and not game.is_won {
    count = (shavings_a_second * seconds).ceil().to_int_clamped(0, 99)
    degrees = -90.0 + 35.0 * @pose.facing
    @dust.throw(@pose.feet, Spray { count, speed: 130.0, degrees, spread: 70.0 }, shavings)
  }
}

fn Scene.trace_route(edit self, game: Game) {
  if @actor != :player or not game.is_won {
    @tracing = none
    return
  }

  if @tracing is none { @tracing = Tracing(game) }
  if edit @tracing is some(tracing) {
    tracing.extend_to(@seconds_since_win / seconds_to_trace_route)
  }
}

pub fn Scene.show(edit self, happening: Happening, game: Game) {
  match happening {
    :landed | :too_slow_to_skid => {
      @dust.throw(@pose.feet, Spray { count: 6, speed: 45.0, spread: 85.0 }, shavings[..2])
    }
    :gathered(layer) => {
      @dust.throw(@pose.feet, Spray { count: 60, speed: 130.0 }, [color_of(layer).paint, "#fff"])
    }
    :won => {
      center = game.course.initial.center()
      paints = Color.all.map(color => Str(color.paint))
      @dust.throw(at(F64(center.x), F64(center.y)), Spray { count: 240, speed: 260.0 }, paints)
    }
    :jumped | :skidded => {}
  }
}

pub fn Scene.draw(self, brush: Brush, game: Game, studied: Layer?) {
  picture = if studied is some(layer) { @sheet.layer(layer) } else { @sheet.worn() }
  brush.draw_image(picture, 0, 0, width, height)
  draw_initial(brush, @sheet.folio, game.course.initial, game.gathered)
  if game.bookmark is some(place) { draw_ribbon(brush, place) }
  draw_colors(brush, game, @seconds)
  @draw_dots(brush, game)
  if studied is none { @dust.draw(brush) }
  brush.global_alpha = if studied is none { 1.0 } else { 0.45 }
  draw_hare(brush, @pose, @actor.coat)
  brush.global_alpha = 1
}

// The guide's route grows as it goes, but only for a minute, so each frame can draw it whole. The
// player's may be hours long, but shows only once it's finished, so its dots are kept in a tracing.
fn Scene.draw_dots(self, brush: Brush, game: Game) {
  if @actor != :player {
    draw_route(brush, game)
  } else if @tracing is some(tracing) {
    tracing.draw(brush)
  }
}
