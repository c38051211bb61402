// All that's on the canvas for one leaf, with what it has to remember from frame to frame.
import browser
import ../book { Folio }
import ../game { Game }
import ../grid { height, width }
import ../leaf { Leaf }
import ../parchment { Layer }
import ./creature { draw_hare }
import ./easel { Brush }
import ./initial { draw_initial }
import ./pieces { draw_pieces }
import ./portrait { draw_trail, paint_portrait }
import ./pose { Pose }
import ./sheet { Sheet }

const seconds_to_trace_route = 1.8

pub type Scene {
  pub readonly folio: Folio,
  sheet: Sheet,
  pub readonly pose: Pose,
  seconds: F64 = 0.0,
  seconds_since_win: F64 = 0.0,
}

pub fn Scene.new(folio: Folio, leaf: Leaf, game: Game) -> Scene {
  Scene { folio, sheet: Sheet(leaf, game.page.surface, Int(folio)), pose: Pose(game.hare) }
}

pub fn Scene.follow(edit self, game: Game, seconds: F64) {
  @seconds += seconds
  @seconds_since_win = if game.is_won { @seconds_since_win + seconds } else { 0.0 }
  @sheet.show(game.page.surface)
  @pose.follow(game.hare, seconds)
}

pub fn Scene.draw(self, brush: Brush, game: Game, studied: Layer?) {
  picture = if studied is some(layer) { @sheet.layer(layer) } else { @sheet.worn() }
  brush.draw_image(picture, 0, 0, width, height)
  draw_initial(brush, @folio, game.course.initial, game.gathered)
  draw_pieces(brush, game, @seconds)
  if game.is_won {
    traced = F64(game.trail.size) * @seconds_since_win / seconds_to_trace_route
    draw_trail(brush, game.trail[..traced.to_int_clamped(0, game.trail.size)])
  }

  brush.global_alpha = if studied is none { 1.0 } else { 0.45 }
  draw_hare(brush, @pose)
  brush.global_alpha = 1
}

pub fn Scene.portrait(self, game: Game) -> HTMLCanvasElement {
  paint_portrait(@sheet.worn(), @folio, game)
}
