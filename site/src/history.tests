import random
import ./book { Folio }
import ./game { Course }
import ./grid { Spot }
import ./hare { Hare, Side }
import ./parchment { Layer }
import ./refuge { is_free }
import ./samples { block, page_of }

const floor = [block(0, 300, 540, 310)]

// The colors lie along the floor, and the initial is out of reach.
const course = Course {
  home: Spot { x: 20, y: 289 },
  initial: block(400, 20, 430, 50),
  color_spots: [Spot { x: 50, y: 295 }, Spot { x: 90, y: 295 }, Spot { x: 130, y: 295 }],
}

fn fresh_game() -> Game {
  Game(page_of(newest: floor, middle: floor, oldest: floor), course)
}

fn hold(edit history: History, edit game: Game, input: Input, ticks: Int) {
  for _ in 0..ticks { _ = history.play(edit game, input) }
}

// All that Undo has to bring back, but for the hare.
fn is_same_run(a: Game, b: Game) -> Bool {
  a.page.surface == b.page.surface
    and a.page.skids == b.page.skids
    and a.gathered == b.gathered
    and a.route == b.route
    and a.hops == b.hops
    and a.bookmark == b.bookmark
}

test "Undo buries a color that the skid uncovered, and keeps one that was gathered before" {
  var history = History(), game = fresh_game()
  hold(edit history, edit game, Input { steer: :right }, 30)
  before = copy game
  hold(edit history, edit game, Input { presses_skid: true }, 1)
  hold(edit history, edit game, Input {}, 60)
  expect game.gathered == [:newest, :middle] and game.route.size > before.route.size
  history.take_back(edit game)
  expect is_same_run(game, before) and game.gathered == [:newest] and game.page.skids == 0
  expect game.hare == Hare(before.hare.place) and not history.can_undo()
}

test "undoing a skid at the top of a climb takes the climb off the route, and puts its gold back" {
  page = page_of(newest: floor + [block(60, 150, 70, 300)], middle: floor, oldest: floor)
  up_the_wall = Course { ..course, color_spots: [Spot { x: 54, y: 240 }; 3] }
  var history = History(), game = Game(page, up_the_wall)
  hold(edit history, edit game, Input { steer: :right }, 110)
  expect game.hare.stance == :climbing and game.gathered == [:newest]
  hold(edit history, edit game, Input { presses_skid: true }, 1)
  history.take_back(edit game)
  expect game.hare.place.y == course.home.y and game.page.skids == 0
  expect game.route.all(place => place.y == course.home.y)
  expect game.gathered.is_empty()
}

test "undoing the second of two skids in a row leaves the first one's route and color" {
  var history = History(), game = fresh_game()
  hold(edit history, edit game, Input { steer: :right }, 30)
  hold(edit history, edit game, Input { presses_skid: true }, 20)
  sliding = copy game
  hold(edit history, edit game, Input { presses_jump: true, holds_jump: true }, 8)
  hold(edit history, edit game, Input { presses_skid: true }, 1)
  expect game.page.skids == 2
  history.take_back(edit game)
  expect is_same_run(game, sliding) and game.gathered == [:newest, :middle]
  expect game.hare == Hare(sliding.hare.place)
}

test "undoing a skid after a hop goes back to the bookmark, with a color from the leap before it" {
  up_high = Course { ..course, color_spots: [Spot { x: 25, y: 262 }; 3] }
  var history = History(), game = Game(fresh_game().page, up_high)
  expect game.lay_bookmark() and game.gathered.is_empty()
  hold(edit history, edit game, Input {}, 1)
  hold(edit history, edit game, Input { presses_jump: true, holds_jump: true }, 15)
  expect game.gathered == [:newest] and game.hop_back()
  hopped = copy game
  hold(edit history, edit game, Input { presses_jump: true }, 2)
  hold(edit history, edit game, Input { presses_skid: true }, 1)
  expect game.page.skids == 1
  history.take_back(edit game)
  expect is_same_run(game, hopped) and game.hare == Hare(course.home)
}

test "starting afresh can be undone when a color was gathered without a skid" {
  var history = History(), game = fresh_game()
  hold(edit history, edit game, Input { steer: :right }, 30)
  history.start_afresh(edit game, fresh_game())
  expect game.gathered.is_empty()
  history.take_back(edit game)
  expect game.gathered == [:newest] and game.page.skids == 0
}

test "Undo goes back 40 skids, each in its turn, and no further" {
  set_time_limit(120s)
  var history = History(), game = fresh_game(), runs = List<Game>()
  for _ in 0..42 {
    hold(edit history, edit game, Input { steer: :right }, 6)
    runs.push(game)
    hold(edit history, edit game, Input { presses_jump: true }, 1)
    hold(edit history, edit game, Input { presses_skid: true }, 1)
    while game.hare.stance != :standing { hold(edit history, edit game, Input {}, 1) }
  }

  for skids in reverse 2..42 {
    history.take_back(edit game)
    expect game.page.skids == skids and is_same_run(game, runs[skids])
  }

  expect not history.can_undo()
  history.take_back(edit game)
  expect is_same_run(game, runs[2])
}

type Move = left | right | leap | skid | take_back | start_afresh | lay_bookmark | hop_back
type Moves = List<Move> where it.size <= 40

table input_for(move: Move) -> (Input, Int) {
  :left  => (Input { steer: :left }, 12)
  :right => (Input { steer: :right }, 24)
  :leap  => (Input { presses_jump: true }, 2)
  else   => (Input { presses_skid: true }, 1)
}

// Each earlier run is listed with a copy of it from when the hare last stood, skidded or hopped.
test "Undo agrees with a plain list of earlier runs" (moves: Moves) {
  set_time_limit(120s)
  fresh = fresh_game()
  var history = History(), game = copy fresh, footed = copy fresh, earlier = List<(Game, Game)>()
  for move in moves {
    before = (copy game, copy footed)
    match move {
      :take_back => {
        history.take_back(edit game)
        (expected, expected_footed) = earlier.pop() else before
        expect is_same_run(game, expected) and game.hare.place == expected.hare.place
        footed = expected_footed
      }
      :start_afresh => {
        if game.page.skids > 0 or game.gathered.size > 0 { earlier.push(before) }
        history.start_afresh(edit game, fresh)
        expect is_same_run(game, fresh)
        footed = fresh
      }
      :lay_bookmark => if game.lay_bookmark() { footed = game }
      :hop_back => if game.hop_back() { footed = game }
      else => {
        (input, ticks) = input_for(move)
        for _ in 0..ticks {
          _ = history.play(edit game, input)
          if game.page.skids > footed.page.skids { earlier.push((footed, footed)) }
          if game.hare.stance is :standing | :skidding { footed = game }
        }
      }
    }

    expect history.can_undo() == not earlier.is_empty()
  }
}

// A moment of a run. Its page is told by the count of skids.
data Glimpse { place: Spot, route_size: Int, colors: List<Layer>, skids: Int }

fn glimpse_of(game: Game) -> Glimpse {
  (place, skids) = (game.hare.place, game.page.skids)
  Glimpse { place, route_size: game.route.size, colors: game.gathered, skids }
}

test "on any leaf, Undo goes back to a moment that the run really had" {
  set_time_limit(120s)
  var rng = random.new(each(0..5)), history = History(), game = each(Folio.all).leaf().new_game()
  var moments: List<Glimpse> = [glimpse_of(game)], undone = 0
  for _ in 0..150 {
    (steer, presses_jump, skids) = (rng.choice(Side.all), rng.chance(0.5), rng.chance(0.3))
    for tick in reverse 0..rng.between(1, 40) {
      input = Input { steer, presses_jump, holds_jump: true, presses_skid: skids and tick == 0 }
      _ = history.play(edit game, input)
      moments.push(glimpse_of(game))
    }

    if not history.can_undo() or rng.chance(0.8) { continue }
    route = copy game.route
    history.take_back(edit game)

    // A hare that had stood in a cramped place is moved out of it, and its route may follow.
    footing = game.last_footing
    is_moved = game.hare.place != footing.place
    expect is_moved != is_free(game.page, footing.place)
    var back = glimpse_of(game)
    if is_moved {
      back = Glimpse { ..back, place: footing.place, route_size: footing.route_size }
    }

    while moments.last() is some(moment) and moment != back { _ = moments.pop() }
    expect not moments.is_empty() and game.route[..back.route_size] == route[..back.route_size]
    moments.push(glimpse_of(game))
    undone += 1
  }

  expect undone >= 10
}

// Skids that are made near the ribbon put ink on it, and take its ground away.
test "on any leaf, a hop lands on the ribbon unless that's a trap, and loses nothing" {
  set_time_limit(120s)
  var rng = random.new(each(0..2)), history = History(), game = each(Folio.all).leaf().new_game()
  var hops = 0
  for _ in 0..100 {
    (steer, presses_jump, skids) = (rng.choice(Side.all), rng.chance(0.3), rng.chance(0.2))
    for tick in reverse 0..rng.between(1, 40) {
      input = Input { steer, presses_jump, holds_jump: true, presses_skid: skids and tick == 0 }
      _ = history.play(edit game, input)
    }

    if rng.chance(0.5) { _ = game.lay_bookmark() }
    before = copy game
    if rng.chance(0.6) or not game.hop_back() { continue }
    mark = try before.bookmark
    expect game.hare == Hare(game.hare.place) and is_free(game.page, game.hare.place)
    expect (game.hare.place == mark) == is_free(game.page, mark)
    expect game.page.surface == before.page.surface and game.gathered == before.gathered
    hops += 1
  }

  expect hops >= 10 and game.hops.size == hops
}
