// Plain pages for tests, whose ink is made of rectangles.
import ./grid { Area, Spot, spot_count }
import ./parchment { Layer, Mask, Parchment, Writing }

pub fn block(left: Int, top: Int, right: Int, bottom: Int) -> Area {
  Area { left, top, right, bottom }
}

fn mask_of(blocks: [Area]) -> Mask {
  var mask = List.filled(spot_count, false)
  for area in blocks {
    for y in area.top..area.bottom {
      for x in area.left..area.right { mask[Spot { x, y }.index()] = true }
    }
  }

  mask
}

pub fn page_of(newest: [Area] = [], middle: [Area] = [], oldest: [Area] = []) -> Parchment {
  writing = Writing { newest: mask_of(newest), middle: mask_of(middle), oldest: mask_of(oldest) }
  Parchment(writing, List.filled(spot_count, Layer.newest))
}
