import random { Rng }
import ./grid { spot_count }
import ./parchment { Layer, Writing }
import ./samples { block, page_of }

const ground = block(0, 200, 540, 210)
const on_ground = Spot { x: 100, y: 189 }
const run_right = Input { steer: :right }

fn hold(edit hare: Hare, page: Parchment, input: Input, ticks: Int) {
  for _ in 0..ticks { hare.advance(page, input) }
}

// Jumps from the ground, holding the key for so many ticks, and gives the height reached.
fn jump_height(held_ticks: Int) -> Int {
  page = page_of(newest: [ground])
  var hare = Hare(on_ground), highest = on_ground.y
  hare.advance(page, Input {})
  for tick in 0..60 {
    hare.advance(page, Input { presses_jump: tick == 0, holds_jump: tick < held_ticks })
    highest = min(highest, hare.place.y)
  }

  expect hare.place == on_ground and hare.stance == :standing
  on_ground.y - highest
}

test "a held jump goes higher than a tapped one" {
  expect jump_height(held_ticks: 60) == 37
  expect jump_height(held_ticks: 1) == 20
}

test "the hare stands on ink that shows, and falls through ink that's buried" {
  page = page_of(newest: [ground], middle: [block(0, 100, 540, 110)])
  var hare = Hare(Spot { x: 100, y: 20 })
  hold(edit hare, page, Input {}, 90)
  expect hare.place == on_ground
}

test "the hare runs over the tips of letters and the gaps between words without slowing" {
  flat = page_of(newest: [ground])
  bumpy =
    page_of(newest: [block(0, 200, 130, 210), block(138, 200, 540, 210), block(160, 197, 162, 200)])
  var first = Hare(on_ground), second = Hare(on_ground)
  hold(edit first, flat, run_right, 60)
  hold(edit second, bumpy, run_right, 60)
  expect first.place == Spot { x: 206, y: 189 } and second.place == first.place
}

test "the hare climbs a jagged column that it pushes against, and steps onto the top" {
  teeth = List.filled_by(6, i => block(127, 105 + 15 * i, 130, 107 + 15 * i))
  page = page_of(newest: teeth + [ground, block(130, 100, 540, 200)])
  var hare = Hare(on_ground)
  hold(edit hare, page, run_right, 60)
  expect hare.stance == :climbing
  hold(edit hare, page, run_right, 100)
  expect hare.stance == :standing and hare.place.y == 89
}

test "the edge of the page stops the hare, but can't be climbed" {
  page = page_of(newest: [ground])
  var hare = Hare(on_ground)
  hold(edit hare, page, Input { steer: :left }, 120)
  expect hare.place == Spot { x: 0, y: 189 }
}

test "a jump counts just after running off a ledge, and not later" {
  page = page_of(newest: [block(0, 200, 120, 210)])
  (ticks_late, jumps) = each((3, true), (12, false))
  var hare = Hare(on_ground)
  while hare.stance == :standing { hare.advance(page, run_right) }
  hold(edit hare, page, run_right, ticks_late)
  hare.advance(page, Input { presses_jump: true })
  expect (hare.speed_y < 0) == jumps
}

test "a thin line stops the fastest fall, and a jump from below" {
  page = page_of(newest: [block(0, 300, 540, 301), block(0, 280, 50, 281)])
  var hare = Hare(Spot { x: 60, y: 0 })
  hold(edit hare, page, Input {}, 120)
  hold(edit hare, page, Input { steer: :left }, 60)
  hare.advance(page, Input { presses_jump: true })
  hold(edit hare, page, Input { holds_jump: true }, 60)
  expect hare.place == Spot { x: 0, y: 289 }
}

test "a skid needs a run-up, and slides to a stop whatever is held" {
  page = page_of(newest: [ground])
  var hare = Hare(on_ground)
  expect not hare.can_skid()
  hold(edit hare, page, run_right, 30)
  expect hare.can_skid()
  start = hare.place.x
  hare.begin_skid()
  hold(edit hare, page, run_right, 39)
  expect hare.stance == :skidding and not hare.can_skid()
  hare.advance(page, run_right)
  expect hare.speed_x == 0 and hare.place.x - start == 39 and hare.stance != :skidding
}

test "a leap has one skid in it, which gains no height" {
  page = page_of(newest: [ground])
  var hare = Hare(on_ground)
  hare.advance(page, Input {})
  hare.advance(page, Input { presses_jump: true, holds_jump: true })
  expect hare.can_skid()
  hare.begin_skid()
  while hare.stance != :standing {
    expect not hare.can_skid() and on_ground.y - hare.place.y <= 37
    hare.advance(page, Input { presses_jump: hare.stance == :skidding, holds_jump: true })
  }

  hare.advance(page, Input { presses_jump: true })
  expect hare.can_skid()
}

test "the hare doesn't squeeze between two corners that are too close for it" {
  page = page_of(newest: [ground, block(60, 100, 101, 189), block(111, 197, 540, 200)])
  var hare = Hare(on_ground)
  hold(edit hare, page, run_right, 60)
  expect hare.place == on_ground
}

test "buried ink doesn't shorten a skid" {
  buried: List<Area> = each([], [block(0, 180, 540, 200)])
  page = page_of(newest: [ground], oldest: buried)
  var hare = Hare(on_ground)
  hold(edit hare, page, run_right, 30)
  start = hare.place.x
  hare.begin_skid()
  while hare.stance == :skidding { hare.advance(page, Input {}) }
  expect hare.place.x - start == 39
}

test "buried ink doesn't lengthen a climb" {
  buried: List<Area> = each([], [block(130, 100, 140, 200)])
  page = page_of(newest: [ground, block(130, 170, 140, 200)], oldest: buried)
  var hare = Hare(on_ground), highest = on_ground.y
  for _ in 0..150 {
    hare.advance(page, run_right)
    highest = min(highest, hare.place.y)
  }

  expect highest == 157
}

// Shows the same ink as a page that's unworn. Each spot shows any layer, over and under any ink.
fn disguised(page: Parchment, edit rng: Rng) -> Parchment {
  surface = List.filled_by(spot_count, _ => Layer.all[rng.below(3)])
  masks = Layer.all.map(layer => {
    List.filled_by(spot_count, i => {
      if surface[i] == layer { page.writing.newest[i] } else { rng.chance(0.5) }
    })
  })

  Parchment(Writing { newest: masks[0], middle: masks[1], oldest: masks[2] }, surface)
}

test "whatever is hidden in two pages that show the same ink, the hare moves alike on them" {
  var rng = random.new(each(0..4))
  blots = List.filled_by(40, _ => {
    (x, y) = (rng.between(120, 500), rng.between(40, 190))
    block(x, y, x + rng.between(1, 30), y + rng.between(1, 40))
  })

  plain = page_of(newest: blots + [ground])
  other = disguised(plain, edit rng)
  var hare = Hare(on_ground), twin = Hare(on_ground), stances = Set<Stance>()
  for _ in 0..300 {
    (steer, holds_jump) = (rng.choice(Side.all), rng.chance(0.5))
    if rng.chance(0.3) and hare.can_skid() {
      hare.begin_skid()
      twin.begin_skid()
    }

    for tick in 0..rng.between(1, 60) {
      input = Input { steer, presses_jump: holds_jump and tick == 0, holds_jump }
      hare.advance(plain, input)
      twin.advance(other, input)
      expect twin == hare
      stances.add(hare.stance)
    }
  }

  expect stances.size == Stance.all.size
}
