// The colors that are still to be gathered.
import browser
import ../color { Color, color_of }
import ../game { Game, is_uncovered }
import ../parchment { Layer }
import ../pen { Point, at, paths_of }
import ./easel { Brush, fill_glow, trace_path }

const shard: List<Point> = paths_of("0,-6 4.4,-2 3.6,3.6 -0.8,5.6 -4.6,1.4 -3.4,-3.4 0,-6")[0]
const facet: List<Point> = paths_of("0,-6 0.4,-1 -4.6,1.4 -3.4,-3.4")[0]

pub fn draw_colors(brush: Brush, game: Game, seconds: F64) {
  for layer in Layer.all {
    if game.gathered.has(layer) { continue }
    spot = game.course.color_spot(layer)
    beat = (3.0 * seconds + 2.0 * F64(layer.depth)).sin()
    brush.save()
    brush.translate(F64(spot.x) + 0.5, F64(spot.y) + 0.5)
    if is_uncovered(game.page, game.course, layer) {
      draw_shard(brush, color_of(layer), beat)
    } else {
      draw_glint(brush, color_of(layer), beat, seconds)
    }

    brush.restore()
  }
}

fn draw_shard(brush: Brush, color: Color, beat: F64) {
  fill_glow(brush, 0.0, 0.0, 15.0 + 2.0 * beat, color.glow, 0.95)
  brush.translate(0, 0.8 * beat)
  trace_path(brush, shard)
  brush.fill_style = color.paint
  brush.fill()
  brush.stroke_style = "#33200f"
  brush.line_width = 0.7
  brush.stroke()
  trace_path(brush, facet)
  brush.fill_style = "rgb(255 255 255 / 0.45)"
  brush.fill()
}

// A buried color is marked by light, so that it can't be taken for ink.
fn draw_glint(brush: Brush, color: Color, beat: F64, seconds: F64) {
  fill_glow(brush, 0.0, 0.0, 13.0 + 2.0 * beat, color.glow, 0.9)
  rays = List.filled_by(8, i => {
    at(0.0, 0.0).orbit(if i % 2 == 0 { 5.6 + beat } else { 1.2 }, 45.0 * F64(i) + 14.0 * seconds)
  })

  trace_path(brush, rays)
  brush.fill_style = "#fff"
  brush.fill()
}
