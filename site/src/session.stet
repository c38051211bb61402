// Play on the open leaf: the keys that are held, the clock, and what each command does.
import ./advice { Refusal }
import ./book { Folio }
import ./controls { Control, Controls }
import ./happening { Happening }
import ./hare { Input, ticks_a_second }
import ./keeper
import ./parchment { Layer }
import ./runs

const tick_ms = 1000.0 / F64(ticks_a_second)

// While the player studies one layer by itself, or reads the contents, the run waits.
pub var studied: Layer? = none
pub var shows_contents = false
pub live is_paused = @studied is not none or @shows_contents

var controls = Controls()
var unspent_ms = 0.0

// Undo ends the guide, even with no step to take back.
pub live can_undo = runs.open.history.can_undo() or runs.is_guided

// On the player's won page the bookmark's keys do nothing at all, not even end a look at a layer.
live shows_own_win = runs.open.game.is_won and not runs.is_guided

// The bookmark's buttons end the guide too.
pub live can_bookmark = not @shows_own_win
pub live can_hop_back = runs.open.game.can_hop_back() or runs.is_guided

// Why a press has just done nothing, which the caption explains for a while.
pub var refusal: Refusal? = none

pub fn press(holder: Str, control: Control) {
  return_to_hare()
  @controls.press(holder, control)
}

pub fn release(holder: Str) { @controls.release(holder) }

pub fn release_all() { @controls = Controls() }

pub fn is_held(control: Control) -> Bool { @controls.is_held(control) }

// A key that's let go in another window is never reported.
task release_on_blur {
  loop {
    await Window.wait_for(["blur"])
    release_all()
  }
}

pub fn pass_time(ms: F64) -> List<Happening> {
  var happenings = List<Happening>()
  if not @is_paused { @unspent_ms += ms }

  // Rounding keeps a screen that runs at the rate of the ticks to one tick for each frame.
  while @unspent_ms >= tick_ms / 2.0 {
    @unspent_ms -= tick_ms
    happenings += tick()
  }

  happenings
}

fn tick() -> List<Happening> {
  if runs.is_guided { return runs.tick(Input {}) }
  (input, footing) = (@controls.next_input(), copy runs.open.game.last_footing)
  happenings = runs.tick(input)
  keeper.note_tick(input, footing, happenings)
  if happenings.has(:too_slow_to_skid) { explain(:needs_run_up) }
  if happenings.has(:skidded) and @refusal == :needs_run_up { @refusal = none }
  if happenings.has(:won) { @refusal = none }
  happenings
}

action explain(refusal: Refusal) {
  restart if running

  @refusal = refusal
  await sleep(3s)
  @refusal = none
}

pub fn take_back() {
  @studied = none
  if runs.take_back() { keeper.note_command(runs.folio) }
}

pub fn start_afresh() {
  @studied = none
  if runs.start_afresh() { keeper.note_command(runs.folio) }
}

pub fn lay_bookmark() {
  if @shows_own_win { return }
  @studied = none
  was_guided = runs.is_guided
  if runs.lay_bookmark() {
    keeper.note_command(runs.folio)
    if @refusal == :needs_ink { @refusal = none }
  } else if not was_guided {
    explain(:needs_ink)
  }
}

// With no bookmark its button is disabled, but H still ends a look at a layer.
pub fn hop_back() {
  if @shows_own_win { return }
  @studied = none
  if runs.hop_back() { keeper.note_command(runs.folio) }
}

pub fn turn_to(chosen: Folio) {
  return_to_hare()
  if chosen == runs.folio { return }
  runs.turn_to(chosen)
  keeper.note_turn(chosen)
}

pub fn toggle_study(layer: Layer) {
  runs.end_guide()
  @studied = if @studied == layer { none } else { layer }
}

pub fn show_contents() { @shows_contents = true }

pub fn hide_contents() { @shows_contents = false }

pub fn press_guide() {
  @studied = none
  if runs.is_guided { runs.urge_guide() } else { runs.begin_guide() }
}

pub fn return_to_hare() {
  @studied = none
  runs.end_guide()
}
