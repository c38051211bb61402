import ./hare { Side, Stance }
import ./samples { block, page_of }

const line = block(0, 200, 540, 210)
const floor = block(0, 300, 540, 310)
const run_right = Input { steer: :right }

// The colors lie along the floor, and then comes the initial.
const course = Course {
  home: Spot { x: 20, y: 189 },
  initial: block(400, 270, 430, 300),
  color_spots: [Spot { x: 100, y: 295 }, Spot { x: 200, y: 295 }, Spot { x: 300, y: 295 }],
}

fn hold(edit game: Game, input: Input, ticks: Int) {
  for _ in 0..ticks { game.tick(input) }
}

fn skid_from(edit game: Game, x: Int) {
  side: Side = if game.hare.place.x < x { :right } else { :left }
  while (x - game.hare.place.x) * side.sign > 0 { game.tick(Input { steer: side }) }
  game.tick(Input { steer: side, presses_skid: true })
  hold(edit game, Input {}, 90)
}

fn on_floor() -> Game {
  page = page_of(newest: [floor], middle: [floor], oldest: [floor])
  Game(page, Course { ..course, home: Spot { x: 20, y: 289 } })
}

test "a skid opens a hole in the line, and the hare drops through it" {
  var game = Game(page_of(newest: [line, floor]), course)
  skid_from(edit game, 100)
  expect game.hare.place.y == 289 and game.page.skids == 1
  expect not game.page.has_solid_in(block(97, 200, 157, 210))
  expect game.page.is_solid(Spot { x: 80, y: 200 }) and game.page.is_solid(Spot { x: 175, y: 200 })
  expect not game.page.surface.has(:oldest)
}

test "pressing skid while standing still does nothing" {
  var game = Game(page_of(newest: [line]), course)
  hold(edit game, Input { presses_skid: true }, 10)
  expect game.page.skids == 0 and game.page.surface.all(layer => layer == :newest)
}

test "pressing again in the middle of a skid doesn't scrape deeper" {
  var game = on_floor()
  hold(edit game, run_right, 30)
  hold(edit game, Input { presses_skid: true }, 38)
  expect game.page.skids == 1 and not game.page.surface.has(:oldest)
}

test "a skid still works just after the run key is let go" {
  (pause, skids) = each((10, 1), (30, 0))
  var game = on_floor()
  hold(edit game, run_right, 30)
  hold(edit game, Input {}, pause)
  game.tick(Input { presses_skid: true })
  expect game.page.skids == skids
}

test "jumping out of a skid ends it before another can begin" {
  var game = on_floor()
  hold(edit game, run_right, 30)
  game.tick(Input { presses_skid: true })
  game.tick(Input { presses_skid: true, presses_jump: true })
  expect game.page.skids == 1 and game.hare.stance == :airborne
}

test "ink that appears where the hare is lifts it on top" {
  var game = Game(page_of(newest: [line], middle: [block(60, 192, 540, 198)]), course)
  skid_from(edit game, 100)
  expect game.hare.place == Spot { x: 141, y: 181 } and game.hare.stance == :standing
}

test "the initial stays shut until each layer has given its color" {
  var game = on_floor()
  hold(edit game, run_right, 200)
  expect game.is_at_initial() and game.gathered == [:newest] and not game.is_won
  skid_from(edit game, 320)
  expect game.gathered == [:newest]
  skid_from(edit game, 220)
  expect game.gathered == [:newest, :middle]
  skid_from(edit game, 280)
  expect game.gathered == [:newest, :middle, :oldest] and not game.is_won
  hold(edit game, run_right, 200)
  expect game.is_won and game.is_at_initial()
}

test "the hare goes back to where it last stood" {
  var game = on_floor()
  hold(edit game, Input {}, 1)
  hold(edit game, Input { steer: :right, presses_jump: true, holds_jump: true }, 20)
  game.return_to_footing()
  expect game.hare == Hare(Spot { x: 20, y: 289 })
}

test "a run is resumed from where the hare last stood, with the wear, colors and route it had" {
  var game = on_floor()
  skid_from(edit game, 180)
  standing = copy game
  expect standing.gathered == [:newest, :middle]
  hold(edit game, Input { steer: :right, presses_jump: true, holds_jump: true }, 20)
  back = try on_floor().resumed(game.snapshot())
  expect back.page.surface == standing.page.surface and back.page.skids == 1
  expect back.gathered == standing.gathered and back.route == standing.route
  expect back.hare == Hare(standing.hare.place)
}

test "a snapshot that breaks a rule isn't resumed" {
  good = on_floor().snapshot()
  far = Spot { x: Int.max_value(), y: -Int.max_value() }
  expect on_floor().resumed(good) is not none
  bad = each(
    Snapshot { ..good, gathered: [:oldest] },
    Snapshot { ..good, route: [] },
    Snapshot { ..good, route: [good.place.shifted(1, 0)] },
    Snapshot { ..good, route: [good.place, far, good.place] },
    Snapshot { ..good, place: good.place.shifted(3, 0) },
    Snapshot { ..good, place: far },
    Snapshot { ..good, bookmark: far },
    Snapshot { ..good, hops: Set.of([0]) },
    Snapshot { ..good, hops: Set.of([1]) },
  )

  expect on_floor().resumed(bad) is none
}

test "a snapshot whose hare is in ink is resumed with the hare on top of it" {
  good = on_floor().snapshot()
  place = Spot { x: 60, y: 293 }
  back = try on_floor().resumed(Snapshot { ..good, route: good.route + [place], place })
  expect back.hare == Hare(Spot { x: 60, y: 289 })
}

type Blot { layer: Layer, x: u8, y: u8, wide: u8, high: u8 }

fn blots_of(blots: [Blot], layer: Layer) -> List<Area> {
  blots.filter(blot => blot.layer == layer).map(blot => {
    (x, y) = (35 + Int(blot.x), 150 + Int(blot.y) % 50)
    block(x, y, x + Int(blot.wide) % 40 + 1, y + Int(blot.high) % 40 + 1)
  })
}

// This watches from outside, by the hare's stance, and not by the page's own record of a skid.
test "no skid takes two layers from a spot" (blots: [Blot], inputs: [Input]) {
  page = page_of(
    newest: blots_of(blots, :newest) + [line],
    middle: blots_of(blots, :middle),
    oldest: blots_of(blots, :oldest),
  )

  var game = Game(page, course), before = page.surface
  hold(edit game, run_right, 15)
  for input in inputs[..min(inputs.size, 12)] {
    for _ in 0..12 {
      if game.hare.stance != :skidding { before = game.page.surface }
      game.tick(input)
    }

    expect every i in 0..spot_count { 0 <= game.page.surface[i].depth - before[i].depth <= 1 }
  }
}

// The same run, with the hare at rest as near to this place as an Undo would put it.
pub fn dropped_at(game: Game, place: Spot) -> Game {
  route = game.route + [place]
  footing = Footing { place, route_size: route.size, gathered_size: game.gathered.size }
  var dropped = Game { ..game, route, last_footing: footing }
  dropped.return_to_footing()
  dropped
}

fn laid_at(x: Int, page: Parchment) -> Game {
  var game = Game(page, course)
  while game.hare.place.x < x { game.tick(run_right) }
  expect game.lay_bookmark() and game.bookmark == game.hare.place
  game
}

type Doing = leaping | climbing | skidding

// Lays the bookmark at the start, and then gathers the gold on the way to doing this.
fn busy(doing: Doing) -> Game {
  page = page_of(newest: [floor, block(180, 100, 190, 300)], middle: [floor], oldest: [floor])
  var game = Game(page, on_floor().course)
  expect game.lay_bookmark()
  hold(edit game, run_right, 60)
  (input, ticks, stance) = match doing {
    :leaping => (Input { presses_jump: true, holds_jump: true }, 5, Stance.airborne)
    :climbing => (run_right, 60, Stance.climbing)
    :skidding => (Input { presses_skid: true }, 5, Stance.skidding)
  }

  hold(edit game, input, ticks)
  expect game.hare.stance == stance and game.gathered.has(:newest)
  game
}

test "the bookmark stays where it was in a leap, a climb or a skid" {
  var game = busy(each(Doing.all))
  expect not game.lay_bookmark() and game.bookmark == game.course.home
}

test "the bookmark isn't laid by a hare that has yet to drop to its line" {
  var game = Game(page_of(newest: [floor]), course)
  expect game.hare.stance == :standing and not game.lay_bookmark() and not game.hop_back()
}

test "a hop ends a leap, a climb or a skid, and the hare stays at rest" {
  var game = busy(each(Doing.all))
  before = copy game
  expect game.hop_back() and game.hare == Hare(game.course.home)
  hold(edit game, Input {}, 60)
  expect game.hare.place == game.course.home and game.gathered == before.gathered
  expect game.page.surface == before.page.surface and game.page.skids == before.page.skids
  expect game.route == before.route + [game.course.home]
    and game.hops == Set.of([before.route.size])
}

test "a hop lands on top of ink that a skid has uncovered at the bookmark" {
  var game = laid_at(120, page_of(newest: [line], middle: [block(60, 192, 540, 198)]))
  mark = copy game.hare.place
  skid_from(edit game, 125)
  expect not fits(game.page, mark)
  expect game.hop_back() and game.hare == Hare(Spot { x: mark.x, y: 181 }) and game.bookmark == mark
}

test "a hop to a bookmark whose ground is gone drops the hare, and it can't jump from there" {
  var game = laid_at(120, page_of(newest: [line, floor]))
  mark = copy game.hare.place
  skid_from(edit game, 125)
  expect game.hop_back() and game.hare == Hare(mark) and not game.lay_bookmark()
  for _ in 0..60 {
    game.tick(Input { presses_jump: game.hare.place.y < 220 })
    expect game.hare.place.y >= mark.y
  }

  expect game.hare.place == Spot { x: mark.x, y: 289 }
}

test "a hop with the last color to a bookmark at the initial wins, and then both do nothing" {
  var game = on_floor()
  while not game.is_at_initial() { game.tick(run_right) }
  expect game.lay_bookmark()
  for x in [320, 220, 280] { skid_from(edit game, x) }
  expect game.hop_back()
  game.tick(Input {})
  expect game.is_won and not game.lay_bookmark() and not game.hop_back()
}

test "a run is resumed with its bookmark and its hops, and the hare where it hopped to" {
  var game = busy(:leaping)
  expect game.hop_back()
  back = try on_floor().resumed(game.snapshot())
  expect back.bookmark == game.course.home and back.hare == Hare(game.course.home)
  expect back.route == game.route and back.hops == game.hops and back.hops.size == 1
}
