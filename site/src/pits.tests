// The proof about cages ignores gravity, so these look for pits: places where the hare could come
// to rest, but from which no keys get it to either end of the floor.
import random { Rng }
import ./body { fits, size }
import ./book { Folio }
import ./game { Course, Game, dropped_at }
import ./grid { Spot, height, spot_count, width }
import ./hare { Hare, Input, Side }
import ./parchment { Layer, Parchment }
import ./refuge { is_free }
import ./samples { block, page_of }
import ./solutions { play_steps, solution }

// Under a gable, a hare that's steered either way climbs back to the top. So it may let go.
fn random_move(hare: Hare, edit rng: Rng, skids: Bool = false) -> List<Input> {
  if hare.stance == :climbing and not skids and rng.chance(0.25) {
    return List.filled(40, Input {})
  }

  (steer, jumps) = (rng.choice(Side.all), rng.chance(0.4))
  ticks = rng.between(4, 30)
  skid_at = if skids { rng.below(ticks) } else { -1 }
  List.filled_by(ticks, tick => Input {
    steer,
    presses_jump: jumps and tick == 0,
    holds_jump: jumps,
    presses_skid: tick == skid_at,
  })
}

fn make_move(edit hare: Hare, page: Parchment, edit rng: Rng) {
  for input in random_move(hare, edit rng) { hare.advance(page, input) }
}

fn worn_through(folio: Folio) -> Parchment {
  Parchment(folio.leaf().writing(), List.filled(spot_count, Layer.oldest))
}

test "a hare that wanders at random gets out of every diagram, down to the floor" {
  set_time_limit(120s)
  page = worn_through(each(Folio.all))
  var rng = random.new(1)
  for y in 0..330 by 15 {
    for x in 0..530 by 15 {
      if not is_free(page, Spot { x, y }) { continue }
      var hare = Hare(Spot { x, y }), moves = 0
      while hare.place.y < 330 and moves < 2000 {
        make_move(edit hare, page, edit rng)
        moves += 1
      }

      expect hare.place.y >= 330
    }
  }
}

// A stretch of the floor can lie inside a diagram, but its ends don't.
test "a hare that wanders at random gets from anywhere on the floor to one of its ends" {
  set_time_limit(120s)
  page = worn_through(each(Folio.all))
  var rng = random.new(1)
  for x in 0..530 by 5 {
    if not is_free(page, Spot { x, y: 332 }) { continue }
    var hare = Hare(Spot { x, y: 332 }), moves = 0
    while 40 < hare.place.x < 490 and moves < 2000 {
      make_move(edit hare, page, edit rng)
      moves += 1
    }

    expect not (40 < hare.place.x < 490)
  }
}

fn is_out(hare: Hare) -> Bool { hare.place.y >= 330 and not (40 < hare.place.x < 490) }

// The lowest come first, since the way out from the others leads over them.
fn resting_places(page: Parchment) -> List<Spot> {
  var places = List<Spot>()
  for y in reverse 0..height {
    for x in 0..width {
      if not page.has_solid_in(block(x, y + size, x + size, y + size + 1)) { continue }
      if fits(page, Spot { x, y }) { places.push(Spot { x, y }) }
    }
  }

  places
}

// Wanders without a skid, until the hare is out or stands where one has already got out from. If it
// gets there, it has got out from all the places where it stood on the way.
fn wanders_out(page: Parchment, start: Spot, edit escaped: Set<Spot>, edit rng: Rng) -> Bool {
  var hare = Hare(start), stood = List<Spot>()
  for _ in 0..60 {
    for input in random_move(hare, edit rng) {
      if is_out(hare) or (hare.stance == :standing and escaped.has(hare.place)) {
        escaped.extend(stood)
        return true
      }

      if hare.stance == :standing { stood.push(hare.place) }
      hare.advance(page, input)
    }
  }

  false
}

// A skid changes the page, so after one, no other hare's way out can be relied on.
fn skids_out(take game: Game, edit rng: Rng) -> Bool {
  for _ in 0..3000 {
    for input in random_move(game.hare, edit rng, skids: rng.chance(0.1)) {
      if is_out(game.hare) { return true }
      game.tick(input)
    }
  }

  false
}

// Tries every resting place, but for the traps that a skid or an Undo would move the hare out of.
fn first_pit(game: Game, edit rng: Rng) -> Spot? {
  var escaped = Set<Spot>()
  for place in resting_places(game.page) {
    if escaped.has(place) or not is_free(game.page, place) { continue }
    if wanders_out(game.page, place, edit escaped, edit rng) { continue }
    dropped = dropped_at(game, place)
    if dropped.hare.place != place { continue }
    if not skids_out(dropped, edit rng) { return place }
    escaped.add(place)
  }

  none
}

// A win would stop the hare, so the initial is taken off the page.
fn endless_game(page: Parchment, home: Spot) -> Game {
  Game(page, Course { home, initial: block(-9, -9, -8, -8), color_spots: [home; 3] })
}

// The hare is put down in so many places, and skids a few times at each.
fn worn_by_play(folio: Folio, visits: Int, edit rng: Rng) -> Game {
  fresh = folio.leaf().new_game()
  var game = endless_game(fresh.page, fresh.course.home)
  for _ in 0..visits {
    game = dropped_at(game, Spot { x: rng.below(width), y: rng.below(height) })
    for _ in 0..4 {
      for input in random_move(game.hare, edit rng, skids: true) { game.tick(input) }
    }
  }

  game
}

test "a page that's partly worn by random skids has no pit" {
  set_time_limit(3m)
  (folio, visits) = (each(Folio.all), each(20, 80))
  var rng = random.new(visits)
  game = worn_by_play(folio, visits, edit rng)
  expect Layer.all.all(layer => game.page.surface.count(it => it == layer) > spot_count / 20)
  expect first_pit(game, edit rng) == none
}

test "nor has the page that a leaf's solution leaves, or one that's worn right through" {
  set_time_limit(3m)
  folio = each(Folio.all)
  won = play_steps(folio, solution(folio))
  page = if each(false, true) { worn_through(folio) } else { won.page }
  var rng = random.new(1)
  expect first_pit(endless_game(page, won.course.home), edit rng) == none
}

// Its neck is too high to jump to, and too far from its walls.
const bottle = [
  block(150, 100, 153, 203),
  block(387, 100, 390, 203),
  block(150, 200, 390, 203),
  block(150, 100, 260, 103),
  block(280, 100, 390, 103),
]

test "the search does find a pit, unless the hare can scrape its way out" {
  set_time_limit(3m)
  floor = [block(0, 343, 540, 346)].list()
  is_lasting = each(false, true)
  buried = if is_lasting { floor + bottle } else { floor }
  page = page_of(newest: floor + bottle, middle: buried, oldest: buried)
  var rng = random.new(1)
  pit = first_pit(endless_game(page, Spot { x: 20, y: 332 }), edit rng)
  expect pit == if is_lasting { some(Spot { x: 153, y: 189 }) } else { none }
}
