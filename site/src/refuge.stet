// Where the hare goes when a skid uncovers ink on top of it, or closes ink in around it.
import ./body { body_at, fits, is_clear }
import ./enclosure {
  are_in_line, has_room, is_pocket, is_refuge, is_safe, leads_to, steps_apart, walks_to,
}
import ./grid { Spot }
import ./mainland { Mainland }
import ./parchment { Layer, Parchment, Writing }

// A place is a trap unless the hare could get this many spots away from it without scraping. It's
// also a trap, however roomy, if no scraping would open a way home.
const elbow_room = 12

const furthest_nudge = 60

// Whether no layer has ink here, so that the hare fits however much is scraped.
pub fn is_bare(writing: Writing, place: Spot) -> Bool {
  body = body_at(place)
  body.is_on_page() and every y in body.top..body.bottom {
    every x in body.left..body.right {
      Layer.all.all(layer => not writing.has_ink(layer, Spot { x, y }))
    }
  }
}

// The nearest place that's clear of ink and isn't a trap, or else home.
pub fn refuge(page: Parchment, place: Spot, mainland: Mainland) -> Spot {
  proved require identical(page.writing, mainland.writing) and is_bare(page.writing, mainland.home)
  claim is_clear(page, result) and leads_to(page, result, mainland.home)
  claim has_room(page, result) or result == mainland.home
  claim if has_room(page, place) and leads_to(page, place, mainland.home) { result == place }
  claim is_refuge(page, place, result, mainland.home)

  // A cage is searched once, however many of its places are near.
  var caged = Set<Spot>()
  for distance in 0..furthest_nudge + 1 {
    invariant every spot in caged { not leads_to(page, spot, mainland.home) }
    invariant every spot: Spot {
      if steps_apart(place, spot) < distance { not is_safe(page, spot, mainland.home) }
    }

    spots = ring(place, distance)
    for at, spot in spots {
      invariant every other in caged { not leads_to(page, other, mainland.home) }
      invariant every other in spots[..at] { not is_safe(page, other, mainland.home) }

      if caged.has(spot) or not is_free(page, spot) { continue }
      caged.add_all(mainland.cage_around(page, spot) else return spot)
    }
  }

  mainland.home
}

// Whether the hare fits here with elbow room, which it may have inside a larger cage.
pub fn is_free(page: Parchment, place: Spot) -> Bool {
  claim result == has_room(page, place)

  fits(page, place) and has_way_out(page, place)
}

// The spots that are this many steps away, from the top down, so that ink lifts the hare before it
// drops it.
fn ring(center: Spot, distance: Int) -> List<Spot> {
  claim every spot: Spot { result.has(spot) == (steps_apart(center, spot) == distance) }

  var spots = List<Spot>()
  for dy in -distance..distance + 1 {
    invariant every spot: Spot {
      spots.has(spot) == (steps_apart(center, spot) == distance and spot.y < center.y + dy)
    }

    dx = distance - dy.abs()
    spots.push(center.shifted(dx, dy))
    if dx > 0 { spots.push(center.shifted(-dx, dy)) }
  }

  spots
}

fn has_way_out(page: Parchment, place: Spot) -> Bool {
  proved require is_clear(page, place)
  claim result == has_room(page, place)

  var seen = Set.of([place]), waiting: List<Spot> = [place]
  while waiting.pop() is some(spot) {
    invariant seen.has(place)
    invariant every found in waiting { seen.has(found) }
    invariant every found in seen { walks_to(page, place, found) }
    invariant every found in seen { waiting.has(found) or is_searched(page, place, seen, found) }

    if max((spot.x - place.x).abs(), (spot.y - place.y).abs()) >= elbow_room { return true }
    fresh = spot.neighbors(1).filter(next => not seen.has(next) and fits(page, next))
    seen.extend(fresh)
    waiting += fresh
  }

  prove is_pocket(page, seen.keys())
  false
}

spec fn is_searched(page: Parchment, start: Spot, seen: Set<Spot>, spot: Spot) -> Bool {
  max((spot.x - start.x).abs(), (spot.y - start.y).abs()) < elbow_room and every next: Spot {
    if are_in_line(spot, next, 1) and is_clear(page, next) { seen.has(next) }
  }
}
