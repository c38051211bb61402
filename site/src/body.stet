// The space that the hare takes up, and where on a page it fits.
import ./grid { Area, Spot, height, width }
import ./parchment { Parchment }

// The hare is a square of this many spots a side. Its place is the square's top left spot.
pub const size = 11

pub fn body_at(place: Spot) -> Area {
  Area { left: place.x, top: place.y, right: place.x + size, bottom: place.y + size }
}

// Whether a spot is under a hare that's at this place, or within a margin round it.
pub spec fn is_near(place: Spot, spot: Spot, margin: Int) -> Bool {
  place.x - margin <= spot.x < place.x + size + margin
    and place.y - margin <= spot.y < place.y + size + margin
}

// The hare is on the page here, and no spot under it has ink in the layer that shows.
pub spec fn is_clear(page: Parchment, place: Spot) -> Bool {
  0 <= place.x <= width - size
    and 0 <= place.y <= height - size
    and every y in place.y..place.y + size {
      every x in place.x..place.x + size { not page.shows_ink(x, y) }
    }
}

pub fn fits(page: Parchment, place: Spot) -> Bool {
  claim result == is_clear(page, place)

  body_at(place).is_on_page() and not page.has_solid_in(body_at(place))
}
