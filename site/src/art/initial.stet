// The decorated initial. It starts as a pen drawing with pale washes, and each piece that's
// gathered paints in one of its colors.
import browser
import ../book { Folio }
import ../grid { Area }
import ../parchment { Layer }
import ../pen { Point, at }
import ../pigment { Pigment, pigment_of }
import ./easel { Brush, fill_disc, trace_path }

// The initial is designed on a square of this size.
const side = 64.0

const outline = "#33200f"

table wash(pigment: Pigment) -> Str {
  :gold      => "#e6d09a"
  :vermilion => "#e9b79a"
  :lapis     => "#c3c5bb"
}

const stem = "v2 q-4,0 -4,5 v28 q0,5 4,5 v2 h-17 v-2 q4,0 4,-5 v-28 q0,-5 -4,-5 v-2 z"

// The parts of each letter, as SVG paths.
fn letter_parts(folio: Folio) -> List<Text> {
  match folio {
    :wheel => ["M28,11 {stem}", "M53,11 {stem}", "M22,30 q10,-3 20,0 v4 q-10,-3 -20,0 z"]
    :compasses => [
      "M51,11 {stem}",
      "M15,11 h24 v3 h-24 z",
      "M30,13 q-17,9 -16,27 q0,11 -4,11 v2 h10 q5,-6 3,-15 q-2,-16 11,-25 z",
      "M21,32 q10,-3 20,0 v4 q-10,-3 -20,0 z",
    ]
    :orchard => [
      "M29,11 {stem}",
      "M23,15 q13,-8 22,-2 q8,6 2,15 q-5,6 -14,6 h-10 v-2.5 q16,1 16,-10 q0,-12 -16,-3 z",
      "M30,33 l9,-3 q7,5 9,14 q2,8 6,7 v2 q-13,3 -15,-8 q-2,-9 -9,-12 z",
    ]
    :labyrinth => [
      "M50,15 q-10,-7 -21,-3 q-17,6 -17,20 q0,14 17,20 q11,4 21,-3 v-3 q-10,7 -19,3 q-9,-5 -9,-17 q0,-12 9,-17 q9,-4 19,3 z",
      "M20,30.5 h20 l8,-4 v11 l-8,-4 h-20 z",
      "M48.5,11 h2.5 v42 h-2.5 z",
    ]
  }
}

pub fn draw_initial(brush: Brush, folio: Folio, area: Area, gathered: [Layer]) {
  paints = Layer.all.map(layer => {
    Text(if gathered.has(layer) { pigment_of(layer).color } else { wash(pigment_of(layer)) })
  })

  [gold, vermilion, lapis] = paints else panic("there are three layers")
  brush.save()
  brush.translate(area.left, area.top)
  brush.scale(F64(area.right - area.left) / side, F64(area.bottom - area.top) / side)
  brush.stroke_style = outline
  draw_frame(brush, gold, vermilion, lapis)
  draw_vines(brush, gold, if gathered.has(:oldest) { "#e9eefc" } else { "#6d6250" })
  draw_letter(brush, folio, gold, vermilion)
  brush.restore()
}

fn draw_panel(brush: Brush, x: F64, y: F64, size: F64, color: Str) {
  brush.fill_style = color
  brush.line_width = 0.6
  brush.fill_rect(x, y, size, size)
  brush.stroke_rect(x, y, size, size)
}

fn draw_frame(brush: Brush, gold: Str, vermilion: Str, lapis: Str) {
  draw_panel(brush, 1.0, 1.0, side - 2.0, gold)
  draw_panel(brush, 5.5, 5.5, side - 11.0, lapis)
  for i in 0..11 {
    along = 11.0 + 4.2 * F64(i)
    for edge in [3.25, side - 3.25] {
      fill_disc(brush, along, edge, 0.6, outline)
      fill_disc(brush, edge, along, 0.6, outline)
    }
  }

  for x in [0.0, side - 7.5] {
    for y in [0.0, side - 7.5] {
      draw_panel(brush, x, y, 7.5, vermilion)
      for petal in 0..4 {
        center = at(x + 3.75, y + 3.75).orbit(1.6, 90.0 * F64(petal))
        fill_disc(brush, center.x, center.y, 1.05, "#fff6dc")
      }
    }
  }
}

// A scroll of vine in each of nine squares, with a berry at its heart.
fn draw_vines(brush: Brush, berry: Str, color: Str) {
  brush.stroke_style = color
  brush.line_width = 0.45
  for i in 0..9 {
    center = at(15.0 + 17.0 * F64(i % 3), 15.0 + 17.0 * F64(i / 3))
    trace_path(brush, spiral(center, clockwise: i % 2 == 0))
    brush.stroke()
    fill_disc(brush, center.x, center.y, 1.5, berry)
    for leaf in 0..4 {
      tip = center.orbit(9.4, 45.0 + 90.0 * F64(leaf))
      fill_disc(brush, tip.x, tip.y, 0.7, color)
    }
  }
}

fn spiral(center: Point, clockwise: Bool = true) -> List<Point> {
  turn = if clockwise { 18.0 } else { -18.0 }
  List.filled_by(46, i => center.orbit(1.2 + 0.16 * F64(i), turn * F64(i)))
}

fn draw_letter(brush: Brush, folio: Folio, gold: Str, vermilion: Str) {
  parts = letter_parts(folio).map(part => Path2D(part))
  for (color, width) in [(outline, 3.0), (gold, 2.0), (outline, 0.7)] {
    brush.stroke_style = color
    brush.line_width = width
    for part in parts { brush.stroke(part) }
  }

  brush.fill_style = vermilion
  for part in parts { brush.fill(part) }
}
