import ./body { fits, size }
import ./grid { height, spot_count, width }
import ./parchment { Layer, Parchment, Writing }
import ./refuge { is_free }

// A jump lifts the hare's head 48 spots above the ink that it leaves, or 50 off the top of a climb.
const beyond_a_jump = 51

fn row_has_ink(writing: Writing, layer: Layer, y: Int) -> Bool {
  any x in 0..width { writing.has_ink(layer, Spot { x, y }) }
}

test "the initial is out of reach without the ink of each older layer" {
  leaf = each(Folio.all).leaf()
  writing = leaf.writing()
  for needed in [Layer.middle, Layer.oldest] {
    others = Layer.all.filter(layer => layer != needed)
    var blank_rows = 0, tallest_band = 0
    for y in leaf.course.initial.bottom..leaf.course.home.y + size {
      blank_rows = if others.any(layer => row_has_ink(writing, layer, y)) {
        0
      } else {
        blank_rows + 1
      }

      tallest_band = max(tallest_band, blank_rows)
    }

    expect tallest_band >= beyond_a_jump
  }
}

test "the oldest ink, which can't be scraped, closes off no place where the hare could be left" {
  leaf = each(Folio.all).leaf()
  page = Parchment(leaf.writing(), List.filled(spot_count, Layer.oldest))
  var is_reached = List.filled(spot_count, false), waiting: List<Spot> = [leaf.course.home]
  while waiting.pop() is some(place) {
    if not fits(page, place) or is_reached[place.index()] { continue }
    is_reached[place.index()] = true
    waiting += [
      place.shifted(1, 0), place.shifted(-1, 0), place.shifted(0, 1), place.shifted(0, -1),
    ]
  }

  for y in 0..333 {
    for x in 0..width {
      place = Spot { x, y }
      if not is_reached[place.index()] and is_free(page, place) { panic("a cage at {x}, {y}") }
    }
  }

  expect is_reached[leaf.course.initial.center().index()]
}
