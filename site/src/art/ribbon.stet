// The bookmark. It's a color that no ink has, and its tail hangs below the feet of a hare that's on
// it.
import browser
import ../body
import ../grid { Spot }
import ../pen { Point, paths_of }
import ./easel { Brush, trace_path }

// These are measured from the middle of the hare's feet.
const ribbon: List<Point> = paths_of("-2.6,-10 2.6,-10 2.6,10 0,6.8 -2.6,10 -2.6,-10")[0]
const sheen: List<Point> = paths_of("-1.8,-9.2 -1,-9.2 -1,6.8 -1.8,7.8")[0]

pub fn draw_ribbon(brush: Brush, place: Spot) {
  brush.save()
  brush.translate(F64(place.x) + F64(body.size) / 2.0, F64(place.y + body.size))
  trace_path(brush, ribbon)
  brush.stroke_style = "#fffaf0"
  brush.line_width = 1.4
  brush.stroke()
  brush.fill_style = "#a42bb5"
  brush.fill()
  trace_path(brush, sheen)
  brush.fill_style = "rgb(255 255 255 / 0.4)"
  brush.fill()
  brush.restore()
}
