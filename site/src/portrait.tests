// These decode the picture that's kept in the album, and compare it with a game that's played by
// the rules alone.
import test_tabs { TestColor, css, wait }
import ./body { body_at }
import ./book { Folio }
import ./canvas { enlarge, has_dot }
import ./game { Game }
import ./grid { Area, Spot, whole_page }
import ./packing { pack }
import ./paint {
  all_spots, fur, is_covered, is_dot, painted_as, plain_spots, route_mask, silk, state_of,
}
import ./play {
  colors_gathered, open_small, press_keys, reopen, shown_tally, shown_title, wait_for_album,
}
import ./png { Pixels, read_png }
import ./solutions { Step, nearly_winning, play_on, play_steps, solution, steps_of }

const scale = 3

fn color_at(picture: Pixels, x: F64, y: F64) -> TestColor {
  picture.color_at(pixel_at(x), pixel_at(y))
}

fn pixel_at(position: F64) -> Int {
  (position * F64(scale)).floor().to_int() else panic("it's on the page")
}

fn has_color(picture: Pixels, area: Area, is_wanted: fn(TestColor) -> Bool) -> Bool {
  inside = area.clipped()
  any y in scale * inside.top..scale * inside.bottom {
    any x in scale * inside.left..scale * inside.right { is_wanted(picture.color_at(x, y)) }
  }
}

fn expect_worn_page(picture: Pixels, game: Game) {
  on_route = route_mask(game)
  spots = plain_spots(game.page)
    .filter(spot => { not on_route[spot.index()] and not is_covered(game, spot) })

  expect spots.size > 100_000
  wrong = spots.first_where(spot => {
    painted_as(spot, (x, y) => color_at(picture, x, y)) != state_of(game.page, spot)
  })

  expect wrong == none
}

// There's a dot by every point of the route that the hare isn't drawn over, and no dot off it.
fn expect_route(picture: Pixels, game: Game) {
  resting = Area.around(body_at(game.hare.place).center(), 20)
  passed = game.route.map(place => body_at(place).center()).filter(spot => not resting.has(spot))
  expect passed.size > 200
  expect passed.first_where(spot => not has_color(picture, Area.around(spot, 2), is_dot)) == none

  on_route = route_mask(game)
  elsewhere = all_spots().filter(spot => not on_route[spot.index()])
  expect elsewhere.first_where(spot => has_color(picture, Area.around(spot, 0), is_dot)) == none
}

const gold = TestColor { r: 224, g: 168, b: 31, a: 255 }
const vermilion = TestColor { r: 208, g: 54, b: 31, a: 255 }
const lapis = TestColor { r: 35, g: 71, b: 158, a: 255 }

test "the kept picture has the worn page, the whole route, the painted initial and the hare"
    with test_tabs {
  set_time_limit(5m)
  folio = each(Folio.all)
  game = play_steps(folio, solution(folio))
  tab = open_small(folio: folio)
  press_keys(tab, solution(folio))
  wait(3s)
  tab.click("Download")
  expect tab.is_visible("Turn the leaf") == (folio.letter != "Z")
  if folio.next() is some(next) {
    tab.click("Turn the leaf")
    expect shown_title(tab) == next.title
  }

  // What's looked at is the album's copy, which has to outlast a reload.
  tab.reload()
  wait_for_album(tab, 1)
  tab.click("Album (1)")
  tab.click(css(".gallery li button"))
  tab.click("Download")
  [offered, kept] = tab.downloads() else panic("it was downloaded twice")
  expect offered == kept and kept.name == "{folio.title}, in {folio.par} skids.png"

  picture = read_png(kept.body)
  expect (picture.width, picture.height) == (1620, 1080)
  expect_worn_page(picture, game)
  expect_route(picture, game)
  for paint in [gold, vermilion, lapis] {
    expect has_color(picture, game.course.initial, color => color == paint)
  }

  expect has_color(picture, body_at(game.hare.place), color => color == fur)
}

test "the picture is of the won page, though the player starts afresh before the next frame"
    with test_tabs {
  set_time_limit(3m)
  tab = open_small(folio: :bell_tower)
  press_keys(tab, nearly_winning(:bell_tower))
  for key in ["left", "up"] { tab.key_down(key) }
  while tab.is_enabled("Undo") { wait(50ms) }
  tab.press("r")
  for key in ["left", "up"] { tab.key_up(key) }
  wait_for_album(tab, 1)
  tab.click("Album (1)")
  tab.click("The Bell Tower, in 3 skids")
  tab.click("Download")
  expect_worn_page(
    read_png(tab.downloads()[0].body),
    play_steps(:bell_tower, solution(:bell_tower)),
  )
}

test "a run that's reloaded halfway leaves a picture of both halves, and then a fresh leaf"
    with test_tabs {
  set_time_limit(5m)
  folio = Folio.compasses
  (first, second) =
    (solution(folio)[..27] + [Step { keys: [], tenths: 30 }], solution(folio)[27..].list())
  half = play_steps(folio, first)
  game = play_on(try folio.leaf().new_game().resumed(half.snapshot()), second)
  expect half.page.skids == 2 and game.page.skids == 4 and game.is_won
  expect half.route.size > 100 and game.route[..half.route.size] == half.route

  tab = open_small(folio: folio)
  press_keys(tab, first)
  reopen(tab)
  press_keys(tab, second)
  wait(3s)
  reopen(tab)
  expect shown_title(tab) == folio.title and shown_tally(tab) == "0 skids"
  expect colors_gathered(tab) == 0
  tab.click("Album (1)")
  tab.click("The Geometer's Proof, in 4 skids")
  tab.click("Download")
  picture = read_png(tab.downloads()[0].body)
  expect_worn_page(picture, game)
  expect_route(picture, game)
}

test "a picture has no ribbon, and no dots for a hop, with or without a reload" with test_tabs {
  set_time_limit(5m)
  folio = Folio.bell_tower
  (to_gold, to_higher_line) = (steps_of(">15"), solution(folio)[..4].list())
  var game = play_steps(folio, [])
  expect game.lay_bookmark()
  tab = open_small(folio: folio)
  tab.press("b")
  reloads = each(false, true)
  var left_from = game.hare.place
  for steps in [to_gold, to_higher_line] {
    game = play_on(game, steps)
    left_from = game.hare.place
    expect game.hop_back()
    press_keys(tab, steps)
    tab.press("h")
    wait(3s)
    if reloads { reopen(tab) }
  }

  // The second hop's line would cross skin that the hare never did.
  start = game.hare.place
  game = play_on(game, solution(folio))
  halfway =
    body_at(Spot { x: (start.x + left_from.x) / 2, y: (start.y + left_from.y) / 2 }).center()
  expect game.is_won and left_from.y < start.y - 50 and not route_mask(game)[halfway.index()]

  press_keys(tab, solution(folio))
  wait(3s)
  tab.click("Download")
  picture = read_png(tab.downloads()[0].body)
  expect_worn_page(picture, game)
  expect_route(picture, game)
  expect not has_color(picture, whole_page, color => color == silk)

  // The canvas traces the same route.
  tab.click("Close")
  enlarge(tab)
  expect has_dot(tab, game.route[game.route.size / 2]) and not has_dot(tab, halfway.shifted(-5, -5))
}

// Lays the bookmark on The Castle, and then runs left and right, with a hop after each minute.
fn run_to_and_fro(minutes: Int) -> Game {
  var game = play_steps(:castle, [])
  expect game.lay_bookmark()
  for _ in 0..minutes {
    game = play_on(game, steps_of("<30 >30 ".repeat(10)))
    expect game.hop_back()
  }

  game
}

test "after an hour's run, the picture and the page still have the whole route" with test_tabs {
  set_time_limit(5m)
  hour = run_to_and_fro(60)
  game = play_on(hour, solution(:castle))
  expect game.is_won and game.page.skids == 3 and game.route.size > 50_000

  tab = open_small(folio: :castle)
  tab.store_file("run/castle", pack(:castle, hour.snapshot()))
  reopen(tab)
  press_keys(tab, solution(:castle))
  wait(3s)
  tab.click("Download")
  picture = read_png(tab.downloads()[0].body)
  expect_worn_page(picture, game)
  expect_route(picture, game)

  tab.click("Close")
  enlarge(tab)
  last_lap = game.route[hour.route.size - 200..game.route.size - 20]
  for i in 0..last_lap.size by 10 { expect has_dot(tab, last_lap[i]) }
}
