import ./samples { block, page_of }

const home = Spot { x: 0, y: 0 }
const place = Spot { x: 100, y: 100 }

// A square of wall, two spots thick, that leaves two spots round the hare.
const cage = [
  block(96, 96, 115, 98),
  block(96, 113, 115, 115),
  block(96, 96, 98, 115),
  block(113, 96, 115, 115),
]

test "a line through the middle of the hare lifts it" {
  page = page_of(newest: [block(0, 104, 540, 107)])
  expect refuge(page, place, home) == Spot { x: 100, y: 93 }
}

test "a column pushes the hare to its nearer side" {
  page = page_of(newest: [block(107, 0, 115, 360)])
  expect refuge(page, place, home) == Spot { x: 96, y: 100 }
}

test "a hare that's caged is let out, though no ink touches it" {
  page = page_of(newest: cage)
  expect fits(page, place)
  expect refuge(page, place, home) == Spot { x: 100, y: 85 }
}

test "a cage with a side missing is no trap" {
  expect refuge(page_of(newest: cage[..3]), place, home) == place
}

test "a hare is never pushed into a cage, though that's nearer" {
  page = page_of(newest: cage + [block(96, 115, 115, 140)])
  expect refuge(page, Spot { x: 100, y: 105 }, home) == Spot { x: 115, y: 105 }
}

test "a hare that's deep in a blot goes home" {
  expect refuge(page_of(newest: [block(20, 20, 300, 300)]), place, home) == home
}
