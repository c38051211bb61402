// What it is for the hare to be shut in by ink. These are words for claims to use, and none of them
// runs. They have their own numbers, so that a slip in the search's doesn't change them too.
import ./body { is_clear, size }
import ./grid { Spot, height, spot_count, width }
import ./parchment { Parchment }

// The hare is on the page here, and any ink that's in its way can be scraped off.
pub spec fn is_passable(page: Parchment, place: Spot) -> Bool {
  0 <= place.x <= width - size
    and 0 <= place.y <= height - size
    and every y in place.y..place.y + size {
      every x in place.x..place.x + size { not page.has_lasting_ink(x, y) }
    }
}

// Whether two places are in one row or one column, and no more than this far apart.
pub spec fn are_in_line(a: Spot, b: Spot, distance: Int) -> Bool {
  (a.x == b.x or a.y == b.y) and (a.x - b.x).abs() <= distance and (a.y - b.y).abs() <= distance
}

// A cage is any number of places that no step leads out of, whatever is scraped.
pub spec fn is_cage(page: Parchment, cage: [Spot]) -> Bool {
  every place in cage {
    every next: Spot {
      if are_in_line(place, next, 1) and is_passable(page, next) { cage.has(next) }
    }
  }
}

// No cage keeps a hare that's at `from` away from `to`.
pub spec fn leads_to(page: Parchment, from: Spot, to: Spot) -> Bool {
  every cage: List<Spot> {
    if is_cage(page, cage) and cage.has(from) { cage.has(to) }
  }
}

// A pocket is any number of places that no step leads out of, unless something is scraped.
pub spec fn is_pocket(page: Parchment, pocket: [Spot]) -> Bool {
  every place in pocket {
    every next: Spot {
      if are_in_line(place, next, 1) and is_clear(page, next) { pocket.has(next) }
    }
  }
}

// No pocket keeps a hare that's at `from` away from `to`.
pub spec fn walks_to(page: Parchment, from: Spot, to: Spot) -> Bool {
  every pocket: List<Spot> {
    if is_pocket(page, pocket) and pocket.has(from) { pocket.has(to) }
  }
}

// The hare fits here, and can get 12 spots away, across or down, without scraping.
pub spec fn has_room(page: Parchment, place: Spot) -> Bool {
  is_clear(page, place) and any far: Spot {
    max((far.x - place.x).abs(), (far.y - place.y).abs()) >= 12 and walks_to(page, place, far)
  }
}

// A place that's neither in ink nor a trap.
pub spec fn is_safe(page: Parchment, place: Spot, home: Spot) -> Bool {
  has_room(page, place) and leads_to(page, place, home)
}

pub spec fn steps_apart(a: Spot, b: Spot) -> Int { (a.x - b.x).abs() + (a.y - b.y).abs() }

// A hare that's at `from` belongs at the nearest safe place, or at home if there's none within 60
// steps. So one that's safe already stays where it is.
pub spec fn is_refuge(page: Parchment, from: Spot, to: Spot, home: Spot) -> Bool {
  if any spot: Spot { steps_apart(from, spot) <= 60 and is_safe(page, spot, home) } {
    is_safe(page, to, home) and every spot: Spot {
      if is_safe(page, spot, home) { steps_apart(from, to) <= steps_apart(from, spot) }
    }
  } else {
    to == home
  }
}

// A move that's no longer than the hare can't skip over any ink.
pub proof fn short_move_leads(page: Parchment, from: Spot, to: Spot) {
  require is_passable(page, from), is_passable(page, to), are_in_line(from, to, size)
  decreases (from.x - to.x).abs() + (from.y - to.y).abs()
  claim leads_to(page, from, to)

  if from != to {
    next = Spot { x: to.x.clamp(from.x - 1, from.x + 1), y: to.y.clamp(from.y - 1, from.y + 1) }
    short_move_leads(page, next, to)
  }
}

// The same, for ink that shows.
pub proof fn short_move_walks(page: Parchment, from: Spot, to: Spot) {
  require is_clear(page, from), is_clear(page, to), are_in_line(from, to, size)
  decreases steps_apart(from, to)
  claim walks_to(page, from, to)

  if from != to {
    next = Spot { x: to.x.clamp(from.x - 1, from.x + 1), y: to.y.clamp(from.y - 1, from.y + 1) }
    short_move_walks(page, next, to)
  }
}

// A rule that can't be scraped, from one edge to the other, shuts in all that's under it.
pub proof fn rule_shuts_in(page: Parchment, row: Int, from: Spot, to: Spot) {
  require every x in 0..width { page.has_lasting_ink(x, row) }
  require is_passable(page, from), leads_to(page, from, to), to.y <= row
  claim from.y + size <= row

  spots = List.filled_by(spot_count, i => Spot { x: i % width, y: i / width })
  under = spots.filter(spot => spot.y > row)
  prove every spot: Spot {
    if spot.is_on_page() { spots[spot.index()] == spot }
  }

  prove every spot: Spot { under.has(spot) == (spot.is_on_page() and spot.y > row) }
  prove is_cage(page, under)
}
