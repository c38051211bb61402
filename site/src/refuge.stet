// Where the hare goes when a skid uncovers ink on top of it, or closes ink in around it.
import ./body { body_at, fits, is_clear }
import ./grid { Spot }
import ./parchment { Layer, Parchment, Writing }

// A place is a trap unless the hare could get this many spots away from it.
const elbow_room = 12

const furthest_nudge = 60

// Whether no layer has ink here, so that the hare fits however much is scraped.
pub fn is_bare(writing: Writing, place: Spot) -> Bool {
  body = body_at(place)
  body.is_on_page() and every y in body.top..body.bottom {
    every x in body.left..body.right {
      Layer.all.all(layer => not writing.has_ink(layer, Spot { x, y }))
    }
  }
}

// The nearest place that's clear of ink and isn't a trap, or else `home`.
pub fn refuge(page: Parchment, place: Spot, home: Spot) -> Spot {
  proved require is_bare(page.writing, home)
  claim is_clear(page, result)
  claim is_free(page, result) or result == home
  claim if is_free(page, place) { result == place }

  if is_free(page, place) { return place }
  for distance in 1..=furthest_nudge {
    if ring(place, distance).first_where(spot => is_free(page, spot)) is some(spot) { return spot }
  }

  home
}

pub fn is_free(page: Parchment, place: Spot) -> Bool {
  fits(page, place) and has_way_out(page, place)
}

// The spots that are this many steps away, from the top down, so that ink lifts the hare before it
// drops it.
fn ring(center: Spot, distance: Int) -> List<Spot> {
  var spots = List<Spot>()
  for dy in -distance..=distance {
    dx = distance - dy.abs()
    spots.push(center.shifted(dx, dy))
    if dx > 0 { spots.push(center.shifted(-dx, dy)) }
  }

  spots
}

fn has_way_out(page: Parchment, place: Spot) -> Bool {
  var seen = Set.of([place]), waiting: List<Spot> = [place]
  while waiting.pop() is some(spot) {
    if max((spot.x - place.x).abs(), (spot.y - place.y).abs()) >= elbow_room { return true }
    for next in ring(spot, 1) {
      if not seen.has(next) and fits(page, next) {
        seen.add(next)
        waiting.push(next)
      }
    }
  }

  false
}
