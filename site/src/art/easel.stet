// What all the drawings share. They measure in spots, and the brush's transform makes those pixels.
// A paint is a CSS color, since a color is what the hare gathers.
import browser
import math { tau }
import ../grid { height, width }
import ../pen { Point }

pub type Brush = CanvasRenderingContext2D

// The canvases that are out of sight, each of which holds one whole page.
// - The layers and the worn page are the finest, since a wide window shows them enlarged. The
//   picture that's kept is 1620 by 1080, and the route's dots need no more on the stage than there.
// - A slow GPU takes seconds over thousands of small marks, so only the worn page is left to it.
pub table Canvas | pixels_per_spot: Int | uses_gpu: Bool {
  layer          | 4                    | false
  worn_page      | 4                    | true
  portrait       | 3                    | false
  tracing        | 3                    | false
}

pub fn new_page_brush(kind: Canvas) -> Brush {
  scale = kind.pixels_per_spot
  canvas = document.create_element("canvas")
  canvas.width = width * scale
  canvas.height = height * scale
  brush = canvas.get_context("2d", will_read_frequently: not kind.uses_gpu)
    else panic("a new canvas has a 2D context")
  brush.scale(scale, scale)
  brush.line_cap = :round
  brush.line_join = :round
  brush
}

// A reset of the browser's graphics empties a canvas, and also sets its brush back to the defaults.
// So whatever keeps a brush from new_page_brush has to ask this before each frame.
pub fn is_wiped(brush: Brush) -> Bool { brush.line_cap != :round }

pub fn trace_path(brush: Brush, points: [Point]) {
  brush.begin_path()
  for point in points { brush.line_to(point.x, point.y) }
}

pub fn fill_disc(brush: Brush, x: F64, y: F64, radius: F64, paint: Str) {
  brush.fill_style = paint
  brush.begin_path()
  brush.arc(x, y, radius, 0, tau)
  brush.fill()
}

// A disc of a paint, given as "red green blue", that fades to nothing at its edge.
pub fn fill_glow(brush: Brush, x: F64, y: F64, radius: F64, rgb: Str, strength: F64) {
  glow = brush.create_radial_gradient(x, y, 0, x, y, radius)
  glow.add_color_stop(0, "rgb({rgb} / {strength})")
  glow.add_color_stop(1, "rgb({rgb} / 0)")
  brush.fill_style = glow
  brush.fill_rect(x - radius, y - radius, 2.0 * radius, 2.0 * radius)
}
