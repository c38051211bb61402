// Paints one layer as it would look if it showed everywhere: its skin, and then its ink.
import browser
import random { Rng }
import ../grid { height, width }
import ../parchment { Layer }
import ../pen { Stroke }
import ./easel { Brush, fill_disc, fill_glow, new_page_brush, trace_path }

pub data Rgb { red: F64, green: F64, blue: F64 }

fn rgb(red: F64, green: F64, blue: F64) -> Rgb { Rgb { red, green, blue } }

pub fn Rgb.css(self) -> Text { "rgb({@red} {@green} {@blue})" }

fn Rgb.toward(self, other: Rgb, share: F64) -> Rgb {
  rgb(
    @red + (other.red - @red) * share,
    @green + (other.green - @green) * share,
    @blue + (other.blue - @blue) * share,
  )
}

pub table skin_rgb(layer: Layer) -> Rgb {
  :newest => rgb(226.0, 202.0, 152.0)
  :middle => rgb(241.0, 223.0, 190.0)
  :oldest => rgb(241.0, 240.0, 230.0)
}

pub table ink_rgb(layer: Layer) -> Rgb {
  :newest => rgb(44.0, 28.0, 18.0)
  :middle => rgb(176.0, 42.0, 24.0)
  :oldest => rgb(30.0, 66.0, 146.0)
}

pub fn paint_layer(layer: Layer, strokes: [Stroke], seed: Int) -> Brush {
  brush = new_page_brush(:layer)
  var rng = random.stream(seed, layer.depth)
  brush.fill_style = skin_rgb(layer).css()
  brush.fill_rect(0, 0, width, height)
  brush.global_alpha = if layer == :newest { 1.0 } else { 0.5 }
  paint_stains(brush, edit rng)
  brush.global_alpha = 1
  paint_grain(brush, edit rng, is_scraped: layer != :newest)
  darken_edges(brush)
  for stroke in strokes {
    brush.stroke_style = skin_rgb(layer).toward(ink_rgb(layer), 0.5 + stroke.flow / 2.0).css()
    brush.line_width = stroke.width

    // A canvas leaves out a line of no length, so a dot needs a little.
    trace_path(brush, stroke.points + [stroke.points[stroke.points.size - 1].orbit(0.01, 0.0)])
    brush.stroke()
  }

  brush
}

fn anywhere(edit rng: Rng) -> (F64, F64) { (rng.float() * F64(width), rng.float() * F64(height)) }

fn paint_stains(brush: Brush, edit rng: Rng) {
  for i in 0..90 {
    (x, y) = anywhere(edit rng)
    paint = if i % 2 == 0 { "150 104 44" } else { "255 248 224" }
    fill_glow(brush, x, y, 8.0 + 70.0 * rng.float() * rng.float(), paint, 0.05 + 0.1 * rng.float())
  }
}

// Whole skin is dotted with pores, and scraped skin is scratched.
fn paint_grain(brush: Brush, edit rng: Rng, is_scraped: Bool = false) {
  brush.line_width = 0.3
  for i in 0..2400 {
    (x, y) = anywhere(edit rng)
    size = rng.float()
    if is_scraped {
      brush.stroke_style = if i % 2 == 0 {
        "rgb(130 92 48 / 0.13)"
      } else {
        "rgb(255 255 255 / 0.4)"
      }

      brush.begin_path()
      brush.move_to(x, y)
      brush.line_to(x + 4.0 + 16.0 * size, y + F64(i % 5 - 2) * size)
      brush.stroke()
    } else {
      fill_disc(brush, x, y, 0.15 + 0.35 * size * size, "rgb(110 72 28 / 0.16)")
    }
  }
}

fn darken_edges(brush: Brush) {
  brush.stroke_style = "rgb(104 62 20 / 0.022)"
  for step in 1..=16 {
    brush.line_width = 0.17 * F64(step * step)
    brush.stroke_rect(0, 0, width, height)
  }
}
