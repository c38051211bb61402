// Plays keys by the rules alone, as a player would press them.
import ./controls { Controls }
import ./game { Game }

// Plays the steps from half a second after the start, and calls `watch` after each tick.
pub fn play_steps(folio: Folio, steps: [Step], watch: fn(Game)) -> Game {
  play_on(folio.leaf().new_game(), steps, watch)
}

// The same, from half a second after a run has been opened.
pub fn play_on(take game: Game, steps: [Step], watch: fn(Game)) -> Game {
  var controls = Controls()
  for step in [settling] + steps {
    for key in Key.all {
      if key == :down or not step.keys.has(key) { controls.release(key.name) }
      if step.keys.has(key) { controls.press(key.name, key.control) }
    }

    for _ in 0..6 * step.tenths {
      game.tick(controls.next_input())
      watch(game)
    }
  }

  game
}
