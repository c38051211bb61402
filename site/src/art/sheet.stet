// The picture of the worn page. Each spot is copied from the painting of the one layer that it
// shows, and only the spots that have changed are copied again.
import browser
import ../book { Folio }
import ../grid { Area, Spot, height, whole_page, width }
import ../leaf { Leaf }
import ../parchment { Layer, Surface }
import ./easel { Brush, is_wiped, new_page_brush }
import ./vellum { paint_layer }

pub type Sheet { pub readonly folio: Folio, layers: List<Brush>, brush: Brush, painted: Surface }

pub fn Sheet.new(folio: Folio, leaf: Leaf, take surface: Surface) -> Sheet {
  layers = Layer.all.map(layer => paint_layer(layer, leaf.strokes(layer), Int(folio)))
  sheet = Sheet { folio, layers, brush: new_page_brush(:worn_page), painted: surface }
  sheet.repaint(whole_page)
  sheet
}

// Paints the same page on new canvases, for when a reset of the browser's graphics has spoiled it.
pub fn Sheet.renew(edit self, leaf: Leaf) { self = Sheet(@folio, leaf, @painted) }

pub fn Sheet.worn(self) -> HTMLCanvasElement { @brush.canvas }

pub fn Sheet.layer(self, layer: Layer) -> HTMLCanvasElement { @layers[layer.depth].canvas }

pub fn Sheet.is_wiped(self) -> Bool { is_wiped(@brush) or @layers.any(brush => is_wiped(brush)) }

pub fn Sheet.show(edit self, surface: Surface) {
  changed = changed_area(@painted, surface) else return
  @painted = surface

  // A spot's shadow falls on the row below it.
  @repaint(Area { ..changed, bottom: changed.bottom + 1 }.clipped())
}

fn changed_area(before: Surface, after: Surface) -> Area? {
  var left = width, top = height, right = 0, bottom = 0
  for y in 0..height {
    for x in 0..width {
      if before[y * width + x] == after[y * width + x] { continue }
      (left, top) = (min(left, x), min(top, y))
      (right, bottom) = (max(right, x + 1), y + 1)
    }
  }

  if left < right { Area { left, top, right, bottom } } else { none }
}

fn Sheet.repaint(self, area: Area) {
  for layer in Layer.all {
    @brush.save()
    trace_spots(@brush, area, 1.0, spot => @painted[spot.index()] == layer)
    @brush.clip()
    @brush.draw_image(@layer(layer), 0, 0, width, height)
    @brush.restore()
  }

  // The torn edge of a layer casts a thin shadow on what's been uncovered.
  trace_spots(@brush, area, 0.5, spot => {
    spot.y > 0 and @painted[spot.index() - width].depth < @painted[spot.index()].depth
  })

  @brush.fill_style = "rgb(104 66 24 / 0.26)"
  @brush.fill()
}

// Makes a path of the chosen spots, with one rectangle for each run of them along a row.
fn trace_spots(brush: Brush, area: Area, thickness: F64, is_chosen: fn(Spot) -> Bool) {
  brush.begin_path()
  for y in area.top..area.bottom {
    var run = 0
    for x in area.left..=area.right {
      if x < area.right and is_chosen(Spot { x, y }) {
        run += 1
      } else if run > 0 {
        brush.rect(x - run, y, run, thickness)
        run = 0
      }
    }
  }
}
