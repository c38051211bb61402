// The leaf that's open, and the run that's under way on it.
import ./book { Folio }
import ./controls { Control, Controls }
import ./game { Game }
import ./hare { ticks_a_second }

const tick_ms = 1000.0 / F64(ticks_a_second)

pub var folio = Folio.wheel
pub var leaf = Folio.wheel.leaf()
pub var game: Game = @leaf.new_game()

var controls = Controls()
var unspent_ms = 0.0

pub fn press(holder: Str, control: Control) { @controls.press(holder, control) }

pub fn release(holder: Str) { @controls.release(holder) }

// A key that's let go in another window is never reported.
task release_all {
  loop {
    await Window.wait_for(["blur"])
    @controls = Controls()
  }
}

pub fn pass_time(ms: F64) {
  @unspent_ms += ms

  // Rounding keeps a screen that runs at the rate of the ticks to one tick for each frame.
  while @unspent_ms >= tick_ms / 2.0 {
    @unspent_ms -= tick_ms
    @game.tick(@controls.next_input())
  }
}
