// The leaf that's open, and the run that's under way on it.
import extra/undo
import ./book { Folio }
import ./controls { Control, Controls }
import ./game { Game }
import ./happening { Happening, play_tick }
import ./hare { ticks_a_second }
import ./parchment { Layer }

const tick_ms = 1000.0 / F64(ticks_a_second)

// Each step holds a whole worn page, so there's a limit.
const undo_steps = 40

pub var folio = Folio.wheel
pub var leaf = Folio.wheel.leaf()
pub var game: Game = @leaf.new_game()

// While the player studies one layer by itself, the run waits.
pub var studied: Layer? = none

// The runs on the other leaves, so that turning to one and back loses nothing.
var set_aside = Map<Folio, Game>()
var history = undo.History<Game>.new(undo_steps)
var controls = Controls()
var unspent_ms = 0.0

pub live can_undo = @history.can_undo()
pub live needs_run_up = explain_run_up.running

pub fn press(holder: Str, control: Control) {
  @studied = none
  @controls.press(holder, control)
}

pub fn release(holder: Str) { @controls.release(holder) }

pub fn release_all() { @controls = Controls() }

pub fn is_held(control: Control) -> Bool { @controls.is_held(control) }

// A key that's let go in another window is never reported.
task release_on_blur {
  loop {
    await Window.wait_for(["blur"])
    release_all()
  }
}

pub fn pass_time(ms: F64) -> List<Happening> {
  var happenings = List<Happening>()
  if @studied is none { @unspent_ms += ms }

  // Rounding keeps a screen that runs at the rate of the ticks to one tick for each frame.
  while @unspent_ms >= tick_ms / 2.0 {
    @unspent_ms -= tick_ms
    happenings += tick()
  }

  happenings
}

fn tick() -> List<Happening> {
  input = @controls.next_input()
  before: Game? = if input.presses_skid { copy @game } else { none }
  happenings = play_tick(edit @game, input)
  if happenings.has(:skidded) and before is some(earlier) { remember(earlier) }
  if happenings.has(:too_slow_to_skid) { explain_run_up() }
  if happenings.has(:skidded) { explain_run_up.stop() }
  if happenings.has(:won) { @history.clear() }
  happenings
}

// The caption explains for as long as this runs.
action explain_run_up() {
  restart if running

  await sleep(3s)
}

// A skid is taken back to where the hare last stood, and not to the middle of a leap.
fn remember(take before_skid: Game) {
  before_skid.return_to_footing()
  @history.record(before_skid)
}

pub fn take_back() {
  @studied = none
  @history.undo(edit @game)
}

// This can be undone too, since its key is close to the others.
pub fn start_afresh() {
  @studied = none
  if @game.page.skids > 0 { @history.record(@game) }
  @game = @leaf.new_game()
}

pub fn turn_to(chosen: Folio) {
  @studied = none
  if chosen == @folio { return }
  @set_aside[@folio] = @game
  @folio = chosen
  @leaf = chosen.leaf()
  @game = @set_aside.swap_remove(chosen) else @leaf.new_game()
  @history.clear()
}

pub fn toggle_study(layer: Layer) {
  @studied = if @studied == layer { none } else { layer }
}

pub fn stop_studying() { @studied = none }
