// The decorated initial. It starts as a pen drawing with pale washes, and each color that's
// gathered is painted in.
import browser
import ../book { Folio }
import ../color { Color, color_of }
import ../grid { Area }
import ../parchment { Layer }
import ../pen { Point, at }
import ./easel { Brush, fill_disc, trace_path }
import ./letters { letter_parts }

// The initial is designed on a square of this size.
const side = 64.0

const outline = "#33200f"

table wash(color: Color) -> Str {
  :gold      => "#e6d09a"
  :vermilion => "#e9b79a"
  :lapis     => "#c3c5bb"
}

pub fn draw_initial(brush: Brush, folio: Folio, area: Area, gathered: [Layer]) {
  paints = Layer.all.map(layer => {
    Text(if gathered.has(layer) { color_of(layer).paint } else { wash(color_of(layer)) })
  })

  [gold, vermilion, lapis] = paints else panic("there are three layers")
  brush.save()
  brush.translate(area.left, area.top)
  brush.scale(F64(area.right - area.left) / side, F64(area.bottom - area.top) / side)
  brush.stroke_style = outline
  draw_frame(brush, gold, vermilion, lapis)
  draw_vines(brush, gold, if gathered.has(:oldest) { "#e9eefc" } else { "#6d6250" })
  draw_letter(brush, folio, gold, vermilion)
  brush.restore()
}

fn draw_panel(brush: Brush, x: F64, y: F64, size: F64, paint: Str) {
  brush.fill_style = paint
  brush.line_width = 0.6
  brush.fill_rect(x, y, size, size)
  brush.stroke_rect(x, y, size, size)
}

fn draw_frame(brush: Brush, gold: Str, vermilion: Str, lapis: Str) {
  draw_panel(brush, 1.0, 1.0, side - 2.0, gold)
  draw_panel(brush, 5.5, 5.5, side - 11.0, lapis)
  for i in 0..11 {
    along = 11.0 + 4.2 * F64(i)
    for edge in [3.25, side - 3.25] {
      fill_disc(brush, along, edge, 0.6, outline)
      fill_disc(brush, edge, along, 0.6, outline)
    }
  }

  for x in [0.0, side - 7.5] {
    for y in [0.0, side - 7.5] {
      draw_panel(brush, x, y, 7.5, vermilion)
      for petal in 0..4 {
        center = at(x + 3.75, y + 3.75).orbit(1.6, 90.0 * F64(petal))
        fill_disc(brush, center.x, center.y, 1.05, "#fff6dc")
      }
    }
  }
}

// A scroll of vine in each of nine squares, with a berry at its heart.
fn draw_vines(brush: Brush, berry: Str, paint: Str) {
  brush.stroke_style = paint
  brush.line_width = 0.45
  for i in 0..9 {
    center = at(15.0 + 17.0 * F64(i % 3), 15.0 + 17.0 * F64(i / 3))
    trace_path(brush, spiral(center, clockwise: i % 2 == 0))
    brush.stroke()
    fill_disc(brush, center.x, center.y, 1.5, berry)
    for leaf in 0..4 {
      tip = center.orbit(9.4, 45.0 + 90.0 * F64(leaf))
      fill_disc(brush, tip.x, tip.y, 0.7, paint)
    }
  }
}

fn spiral(center: Point, clockwise: Bool = true) -> List<Point> {
  turn = if clockwise { 18.0 } else { -18.0 }
  List.filled_by(46, i => center.orbit(1.2 + 0.16 * F64(i), turn * F64(i)))
}

fn draw_letter(brush: Brush, folio: Folio, gold: Str, vermilion: Str) {
  parts = letter_parts(folio).map(part => Path2D(part))
  for (paint, width) in [(outline, 3.0), (gold, 2.0), (outline, 0.7)] {
    brush.stroke_style = paint
    brush.line_width = width
    for part in parts { brush.stroke(part) }
  }

  brush.fill_style = vermilion
  for part in parts { brush.fill(part) }
}
