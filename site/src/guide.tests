import ./book { Folio }
import ./solutions { play_steps, solution }

// The guide as it is at each of its stops.
pub fn stops_on(folio: Folio) -> List<Guide> {
  var guide = Guide(folio.leaf().new_game(), solution(folio)), stops = List<Guide>()
  while not guide.game.is_won and guide.ticks < 60 * ticks_a_second {
    guide.go_on()
    _ = guide.tick()
    if not guide.is_moving() { stops.push(guide) }
  }

  stops
}

test "each leaf's guide stops at one color after another, and wins at par within a minute" {
  set_time_limit(120s)
  folio = each(Folio.all)
  stops = stops_on(folio)
  expect stops.map(stop => (stop.found.size, stop.game.gathered.size, stop.game.is_won))
    == [(1, 1, false), (1, 2, false), (1, 3, false), (0, 3, true)]
  expect stops[3].game.page.skids == folio.par
}

test "a player who holds the keys that the guide shows goes just where it went, and wins" {
  set_time_limit(120s)
  folio = each(Folio.all)
  var guide = Guide(folio.leaf().new_game(), solution(folio)), shown = List<Step>()
  for tick in 0..60 * ticks_a_second {
    if guide.game.is_won { break }
    if tick % 6 == 0 { shown.push(Step { keys: guide.keys(), tenths: 1 }) }
    expect shown.last()?.keys == guide.keys()
    guide.go_on()
    _ = guide.tick()
  }

  played = play_steps(folio, shown)
  expect played.is_won and played.page.skids == folio.par
  expect played.route == guide.game.route and played.page.surface == guide.game.page.surface
}

// So it doesn't matter how long a player waits before the first key.
test "each leaf's hare is at rest before its solution begins" {
  set_time_limit(120s)
  var game = play_steps(each(Folio.all), [])
  settled = copy game.hare
  game.tick(Input {})
  expect game.hare == settled and game.gathered.is_empty()
}
