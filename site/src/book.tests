import crc
import ./body { fits, size }
import ./game { Course }
import ./grid { Area, Spot, height, spot_count, width }
import ./hare { Hare, Input, Side }
import ./mainland { Mainland }
import ./parchment { Layer, Parchment, Writing }
import ./pen { mask_of }
import ./refuge { is_free, refuge }
import ./samples { block, page_of }
import ./solutions { play_steps, shorter_solution, solution, steps_of, watch_steps }

// This leaves two spots to spare, for a luckier jump than the test below tries.
const beyond_a_jump = 53

// The hare is still rising as it comes over the top, and a jump counts for a moment longer.
test "a jump off the top of a climb, which is the highest, lifts the hare's head 51 spots" {
  top = 185
  page = page_of(newest: [block(0, 230, 540, 240), block(110, top, 113, 230)])
  var highest = 0
  for let_go_at in 40..56 {
    for jump_at in 0..60 {
      var hare = Hare(Spot { x: 99, y: 219 })
      for tick in 0..jump_at + 25 {
        steer: Side? = if tick < let_go_at { :right } else { none }
        hare.advance(page, Input { steer, presses_jump: tick == jump_at, holds_jump: true })
        highest = max(highest, top - hare.place.y)
      }
    }
  }

  expect highest == beyond_a_jump - 2
}

fn row_has_ink(writing: Writing, layer: Layer, y: Int) -> Bool {
  any x in 0..width { writing.has_ink(layer, Spot { x, y }) }
}

test "the initial is out of reach without the ink of each older layer" {
  leaf = each(Folio.all).leaf()
  writing = leaf.writing()
  for needed in [Layer.middle, Layer.oldest] {
    others = Layer.all.filter(layer => layer != needed)
    var blank_rows = 0, tallest_band = 0
    for y in leaf.course.initial.bottom..leaf.course.home.y + size {
      blank_rows = if others.any(layer => row_has_ink(writing, layer, y)) {
        0
      } else {
        blank_rows + 1
      }

      tallest_band = max(tallest_band, blank_rows)
    }

    expect tallest_band >= beyond_a_jump
  }
}

test "the oldest ink, which can't be scraped, closes off no place where the hare could be left" {
  leaf = each(Folio.all).leaf()
  page = Parchment(leaf.writing(), List.filled(spot_count, Layer.oldest))
  mainland = Mainland(page.writing, leaf.course.home)
  var is_reached = List.filled(spot_count, false), waiting: List<Spot> = [leaf.course.home]
  while waiting.pop() is some(place) {
    if not fits(page, place) or is_reached[place.index()] { continue }
    is_reached[place.index()] = true
    waiting += [
      place.shifted(1, 0), place.shifted(-1, 0), place.shifted(0, 1), place.shifted(0, -1),
    ]
  }

  for y in 0..height {
    for x in 0..width {
      place = Spot { x, y }
      if is_reached[place.index()] or not is_free(page, place) { continue }

      // The only cage is the strip under the rule, and a hare would be let out of that.
      expect y >= 333 and is_reached[refuge(page, place, mainland).index()]
    }
  }

  expect is_reached[leaf.course.initial.center().index()]
}

fn layers_touching(page: Parchment, place: Spot) -> List<Layer> {
  edges = List.filled_by(size, i => i).flat_map(i => {
    [place.shifted(i, size), place.shifted(-1, i), place.shifted(size, i)].list()
  })

  edges.filter(edge => page.is_solid(edge)).map(edge => page.layer_at(edge))
}

test "each leaf can be won at par, on the ink of all three layers" {
  folio = each(Folio.all)
  var trodden = Set<Layer>()
  game = watch_steps(folio, solution(folio), now => {
    if now.hare.stance is :standing | :climbing {
      for layer in layers_touching(now.page, now.hare.place) { trodden.add(layer) }
    }
  })

  expect game.is_won and game.page.skids == folio.par and trodden.size == 3
}

// The start is where the hare goes when nowhere else will do, so no search has looked at it.
test "the start has elbow room, whichever layers show round it" {
  leaf = each(Folio.all).leaf()
  all_ink = mask_of(Layer.all.flat_map(layer => leaf.strokes(layer)))
  writing = Writing { newest: all_ink, middle: all_ink, oldest: all_ink }
  expect is_free(Parchment(writing, List.filled(spot_count, Layer.newest)), leaf.course.home)
}

test "no ink is hidden behind an initial" {
  leaf = each(Folio.all).leaf()
  page = Parchment(leaf.writing(), List.filled(spot_count, each(Layer.all)))
  expect not page.has_solid_in(leaf.course.initial)
}

fn ink_checksum(leaf: Leaf) -> u32 {
  strokes = Layer.all.flat_map(layer => leaf.strokes(layer))
  inked = strokes.map(it => "{it.width} {it.flow} {it.points.map(p => "{p.x},{p.y}").join(" ")}")
  crc.crc32(crc.crc32(0, inked.join("|")), leaf.new_game().page.surface.map(it => u8(it.depth)))
}

fn course_checksum(course: Course) -> u32 {
  spots = ([course.home] + course.color_spots.list()).map(spot => "{spot.x},{spot.y}").join(" ")
  Area { left, top, right, bottom } = course.initial
  crc.crc32(0, "{spots} {left},{top},{right},{bottom}")
}

// These are of each leaf's ink and of its course.
table checksums(folio: Folio) -> (u32, u32) {
  :wheel      => (2193448048, 2471226438)
  :compasses  => (1137231272, 2066801573)
  :orchard    => (4035897907, 51971787)
  :labyrinth  => (1137262140, 1255474918)
  :bell_tower => (2522288717, 2683983884)
  :castle     => (3438169828, 1496892376)
  :dragon     => (2075619990, 3398312070)
  :fish       => (3856515597, 3839722619)
  :galleon    => (3799112331, 2610951969)
  :inkwell    => (1233713960, 3989139213)
  :jug        => (810476446, 1671332427)
  :key        => (1482932792, 3582118027)
  :lute       => (2646803810, 1301628116)
  :mill       => (3486071276, 1391714113)
  :anchor     => (1430125580, 2238699922)
  :owl        => (2650819816, 4159702037)
  :peacock    => (3045772778, 3129690304)
  :crown      => (1070482156, 666763831)
  :snail      => (3769783423, 1338997150)
  :tent       => (3850058145, 2953341001)
  :unicorn    => (226884230, 4115356847)
  :viaduct    => (2431137257, 1794447779)
  :well       => (192119896, 2356283496)
  :swords     => (904808464, 239178530)
  :bow        => (1423971461, 1864810456)
  :ziggurat   => (1121744042, 1707106964)
}

// A stored run has only its wear, and is laid over the leaf's ink again.
test "each leaf has the strokes, patches, start, colors and initial that its stored runs had" {
  set_time_limit(120s)
  folio = each(Folio.all)
  leaf = folio.leaf()
  expect (ink_checksum(leaf), course_checksum(leaf.course)) == checksums(folio)
}

test "the leaves turn from H, A, R and E through the rest of the alphabet, and end at Z" {
  var letters = "", open: Folio? = Folio.all[0]
  while open is some(folio) {
    letters.add(folio.letter)
    open = folio.next()
  }

  expect letters == "HAREBCDFGIJKLMNOPQSTUVWXYZ"
}

test "after H, A, R and E the pars run from 3 to 10, and the gentlest leaves come first" {
  pars = Folio.all[4..].map(folio => folio.par)
  expect pars.min() == 3 and pars.max() == 10
  expect pars[4..].all(par => pars[..4].all(early => early < par))
}

// A shift or a mirror would keep how far each color and the initial are from the start.
test "no two leaves have the same start, or their colors and initial at the same distances" {
  set_time_limit(120s)
  courses = Folio.all.map(folio => folio.leaf().course)
  expect Set.of(courses.map(course => course.home)).size == 26
  distances = courses.map(course => {
    (course.color_spots.list() + [course.initial.center()]).map(spot => {
      ((spot.x - course.home.x).abs(), (spot.y - course.home.y).abs())
    })
  })

  expect Set.of(distances).size == 26
}

test "H, A and R can each be won in 3 skids, which is under their pars" {
  folio = each(Folio.all[..3].list())
  game = play_steps(folio, steps_of(shorter_solution(folio)))
  expect game.is_won and game.page.skids == 3 and folio.par > 3
}
