// The patch of the page that a skidding hare scrapes in one tick.
import ./grid { Area, Spot }

const radius = 23
const raggedness = 3

// No spot is scraped that's further than this from the middle of the hare, across or down.
pub const reach = radius + raggedness

// A disc whose rows are frayed, so that a skid leaves claw marks at its ends.
pub fn spots_around(center: Spot) -> List<Spot> {
  claim result.all(spot => spot.is_on_page())
  claim result.all(
    spot => (spot.x - center.x).abs() <= reach and (spot.y - center.y).abs() <= reach
  )

  claim every spot: Spot {
    if spot.is_on_page() and is_in_core(center, spot) { result.has(spot) }
  }

  area = Area.around(center, reach).clipped()
  var spots = List<Spot>()
  for y in area.top..area.bottom {
    for x in area.left..area.right {
      invariant every spot: Spot {
        if spot.is_on_page() and is_in_core(center, spot) and (spot.y, spot.x) < (y, x) {
          spots.has(spot)
        }
      }

      across = max((x - center.x).abs() - fray(y), 0)
      down = (y - center.y).abs() + fray(x / 7) / 2
      if across * across + down * down < radius * radius { spots.push(Spot { x, y }) }
    }
  }

  spots
}

// However the edge frays, it never reaches this square.
spec fn is_in_core(center: Spot, spot: Spot) -> Bool {
  (spot.x - center.x).abs() <= 15 and (spot.y - center.y).abs() <= 15
}

// A number from 0 to `raggedness` that looks random, but is always the same for one row or column.
pub fn fray(line: Int) -> Int { (line * line * 31 + line * 17) % 101 % (raggedness + 1) }
