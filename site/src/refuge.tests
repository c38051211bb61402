import random { Rng }
import ./grid { Area, height, spot_count, width }
import ./samples { block, page_of }

const home = Spot { x: 0, y: 0 }
const place = Spot { x: 100, y: 100 }

// A square of wall, two spots thick, that leaves two spots round the hare.
const cage = [
  block(96, 96, 115, 98),
  block(96, 113, 115, 115),
  block(96, 96, 98, 115),
  block(113, 96, 115, 115),
]

fn refuge_from(page: Parchment, start: Spot) -> Spot {
  refuge(page, start, Mainland(page.writing, home))
}

test "a line through the middle of the hare lifts it" {
  page = page_of(newest: [block(0, 104, 540, 107)])
  expect refuge_from(page, place) == Spot { x: 100, y: 93 }
}

test "a column pushes the hare to its nearer side" {
  page = page_of(newest: [block(107, 0, 115, 360)])
  expect refuge_from(page, place) == Spot { x: 96, y: 100 }
}

test "a hare that's caged is let out, though no ink touches it" {
  page = page_of(newest: cage)
  expect fits(page, place)
  expect refuge_from(page, place) == Spot { x: 100, y: 85 }
}

test "a cage with a side missing is no trap" {
  page = page_of(newest: cage[..3])
  expect refuge_from(page, place) == place
}

test "a hare needs just 12 spots of room, in any one direction" {
  (dx, dy) = each((1, 0), (-1, 0), (0, 1), (0, -1))
  spare = each(11, 12)
  (near, far) = (body_at(place), body_at(place.shifted(dx * spare, dy * spare)))
  (left, top) = (min(near.left, far.left), min(near.top, far.top))
  (right, bottom) = (max(near.right, far.right), max(near.bottom, far.bottom))
  page = page_of(newest: [
    block(left - 1, top - 1, right + 1, top),
    block(left - 1, bottom, right + 1, bottom + 1),
    block(left - 1, top, left, bottom),
    block(right, top, right + 1, bottom),
  ])

  expect (refuge_from(page, place) == place) == (spare == 12)
}

test "a hare is never pushed into a cage, though that's nearer" {
  page = page_of(newest: cage + [block(96, 115, 115, 140)])
  expect refuge_from(page, Spot { x: 100, y: 105 }) == Spot { x: 115, y: 105 }
}

test "a hare that's deep in a blot goes home" {
  page = page_of(newest: [block(20, 20, 300, 300)])
  expect refuge_from(page, place) == home
}

test "a roomy cage is a trap only once its ink can't be scraped away" {
  walls = [
    block(70, 70, 150, 72), block(70, 148, 150, 150), block(70, 70, 72, 150),
    block(148, 70, 150, 150),
  ]
  var page = page_of(newest: walls, oldest: walls)
  for _ in 0..2 {
    expect refuge_from(page, place) == place
    wear(edit page, block(60, 60, 160, 160))
  }

  expect refuge_from(page, place) == Spot { x: 100, y: 59 }
}

fn spots_in(area: Area) -> List<Spot> {
  wide = area.right - area.left
  List.filled_by(wide * (area.bottom - area.top), i => Spot {
    x: area.left + i % wide,
    y: area.top + i / wide,
  })
}

fn wear(edit page: Parchment, area: Area) {
  page.begin_skid()
  page.scrape(spots_in(area))
}

// The drawn pages are solid ink, but for this corner.
const room = block(0, 0, 90, 90)

// A wall from one side of the room to the other, whose gate may be too narrow for the hare.
fn draw_wall(edit rng: Rng) -> List<Area> {
  (near, gate) = (rng.between(11, 80), rng.between(0, 75))
  (far, gate_end) = (near + rng.between(1, 8), gate + rng.between(6, 14))
  if rng.chance(0.5) {
    [block(near, 0, far, gate), block(near, gate_end, far, room.bottom)]
  } else {
    [block(0, near, gate, far), block(gate_end, near, room.right, far)]
  }
}

fn draw_page(edit rng: Rng) -> Parchment {
  beyond: List<Area> = [block(room.right, 0, width, height), block(0, room.bottom, width, height)]
  var inks = List.filled(3, beyond)
  for _ in 0..rng.between(1, 6) {
    wall = draw_wall(edit rng)
    for edit ink in inks {
      if rng.chance(0.7) { ink += wall }
    }
  }

  var page = page_of(newest: inks[0], middle: inks[1], oldest: inks[2])
  for _ in 0..rng.between(0, 4) {
    wear(edit page, block(rng.below(30), rng.below(30), 60 + rng.below(40), 60 + rng.below(40)))
  }

  page
}

// A slow model of where the hare can get to from home. It finds the ink that can't be scraped away
// by scraping.
fn places_joined_to_home(page: Parchment) -> Set<Spot> {
  var worn = copy page, lasting = spots_in(block(0, 0, 101, 101))
  for _ in Layer.all {
    lasting.retain(spot => worn.is_solid(spot))
    wear(edit worn, room)
  }

  walls = page_of(newest: lasting.map(spot => Area.around(spot, 0)))
  var joined = Set<Spot>(), waiting: List<Spot> = [home]
  while waiting.pop() is some(spot) {
    if fits(walls, spot) and joined.add(spot) {
      waiting += [spot.shifted(1, 0), spot.shifted(-1, 0), spot.shifted(0, 1), spot.shifted(0, -1)]
    }
  }

  joined
}

// A slow model of elbow room, which grows the places that the hare can walk to a ring at a time.
fn can_walk_away(page: Parchment, start: Spot) -> Bool {
  var reached = Set<Spot>(), edge: List<Spot> = [start]
  while not edge.is_empty() {
    edge.retain(spot => fits(page, spot) and reached.add(spot))
    if edge.any(spot => (spot.x - start.x).abs() == 12 or (spot.y - start.y).abs() == 12) {
      return true
    }

    edge = edge.flat_map(spot => {
      [spot.shifted(1, 0), spot.shifted(-1, 0), spot.shifted(0, 1), spot.shifted(0, -1)].list()
    })
  }

  false
}

fn steps_between(a: Spot, b: Spot) -> Int { (a.x - b.x).abs() + (a.y - b.y).abs() }

test "on any page, the hare goes to the nearest place that isn't a trap" (seed: u32) {
  set_time_limit(120s)
  var rng = random.new(seed)
  page = draw_page(edit rng)
  joined = places_joined_to_home(page).keys()
  for _ in 0..4 {
    start = Spot { x: rng.below(80), y: rng.below(80) }
    near = joined.filter(spot => steps_between(start, spot) <= 60)
    in_order = near.sorted_by(spot => (steps_between(start, spot), spot.y, -spot.x))
    nearest = in_order.first_where(spot => can_walk_away(page, spot))
    expect refuge_from(page, start) == (nearest else home)
  }
}
