// One leaf of the book as its three scribes left it, and how it becomes a page to play on.
import random { Rng }
import ./diagram
import ./game { Course, Game }
import ./grid { Area, Spot, spot_count }
import ./parchment { Layer, Parchment, Surface, Writing }
import ./pen { Point, Stroke, area_around, at, mask_of }
import ./script { write }
import ./swath { fray }

// Every scribe inked the same rule along the foot of the page, so there's always a floor.
const foot = 344.0

// A patch that was worn through to a layer before the hare came.
pub data Patch { center: Point, wide: F64, high: F64, layer: Layer }

pub data Leaf {
  course: Course,
  newest: List<Stroke>,
  middle: List<Stroke>,
  oldest: List<Stroke>,
  patches: List<Patch>,
}

pub fn Leaf.strokes(self, layer: Layer) -> List<Stroke> {
  foot_rule = [
    diagram.line(at(0.0, foot), at(540.0, foot), width: 2.0),
    diagram.line(at(0.0, foot + 3.0), at(540.0, foot + 3.0), width: 0.6),
  ]

  match layer {
    :newest => @newest + foot_rule
    :middle => @middle + foot_rule
    :oldest => @oldest + foot_rule
  }
}

pub fn Leaf.writing(self) -> Writing {
  Writing {
    newest: mask_of(@strokes(:newest)),
    middle: mask_of(@strokes(:middle)),
    oldest: mask_of(@strokes(:oldest)),
  }
}

pub fn Leaf.new_game(self) -> Game { Game(Parchment(@writing(), @surface()), @course) }

fn Leaf.surface(self) -> Surface {
  var surface = List.filled(spot_count, Layer.newest)
  for patch in @patches {
    area = area_around(patch.center, patch.center, max(patch.wide, patch.high))
    for y in area.top..area.bottom {
      for x in area.left..area.right {
        spot = Spot { x, y }
        if patch.covers(spot) and surface[spot.index()].depth < patch.layer.depth {
          surface[spot.index()] = patch.layer
        }
      }
    }
  }

  surface
}

fn Patch.covers(self, spot: Spot) -> Bool {
  (x, y) = (F64(spot.x), F64(spot.y))
  across = ((x - @center.x).abs() + F64(fray(spot.y)) + 3.0 * (y / 4.0).sin()) / (@wide / 2.0)
  down = (y - @center.y + 1.6 * (x / 7.0).sin() + 0.07 * (x - @center.x)) / (@high / 2.0)
  across.powi(4) + down.powi(4) <= 1.0
}

pub fn initial_at(left: Int, top: Int = 14) -> Area {
  Area { left, top, right: left + 64, bottom: top + 64 }
}

pub fn spot(x: Int, y: Int) -> Spot { Spot { x, y } }

pub fn worn_once(center: Point, wide: F64, high: F64) -> List<Patch> {
  [Patch { center, wide, high, layer: :middle }]
}

pub fn worn_twice(center: Point, wide: F64, high: F64) -> List<Patch> {
  worn_once(center, wide + 26.0, high + 16.0) + [Patch { center, wide, high, layer: :oldest }]
}

// Lines of the book hand, whose letters have their tops at these heights.
pub fn lines(tops: [F64], left: F64, right: F64, edit rng: Rng) -> List<Stroke> {
  tops.flat_map(y => write(:book, :straight(at(left, y), at(right, y)), edit rng))
}

// Columns of the column hand, whose spines are this far across the page.
pub fn columns(spines: [F64], top: F64, bottom: F64, edit rng: Rng) -> List<Stroke> {
  spines.flat_map(x => write(:column, :straight(at(x, top), at(x, bottom)), edit rng))
}

// So many evenly spaced positions.
pub fn spaced(first: F64, step: F64, count: Size) -> List<F64> {
  List.filled_by(count, i => first + step * F64(i))
}
