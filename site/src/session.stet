// The leaf that's open, and the run that's under way on it.
import ./book { Folio }
import ./controls { Control, Controls }
import ./game { Game }
import ./happening { Happening }
import ./hare { ticks_a_second }
import ./history { History }
import ./parchment { Layer }

const tick_ms = 1000.0 / F64(ticks_a_second)

pub var folio = Folio.wheel
pub var leaf = Folio.wheel.leaf()
pub var game: Game = @leaf.new_game()

// While the player studies one layer by itself, the run waits.
pub var studied: Layer? = none

data Run { game: Game, history: History }

// The runs on the other leaves, so that turning to one and back loses nothing.
var set_aside = Map<Folio, Run>()
var history = History()
var controls = Controls()
var unspent_ms = 0.0

pub live can_undo = @history.can_undo()
pub live needs_run_up = explain_run_up.running

pub live has_unfinished_run =
  is_unfinished(@game) or @set_aside.any((_, run) => is_unfinished(run.game))

fn is_unfinished(game: Game) -> Bool { game.has_progress() and not game.is_won }

pub fn press(holder: Str, control: Control) {
  @studied = none
  @controls.press(holder, control)
}

pub fn release(holder: Str) { @controls.release(holder) }

pub fn release_all() { @controls = Controls() }

pub fn is_held(control: Control) -> Bool { @controls.is_held(control) }

// A key that's let go in another window is never reported.
task release_on_blur {
  loop {
    await Window.wait_for(["blur"])
    release_all()
  }
}

pub fn pass_time(ms: F64) -> List<Happening> {
  var happenings = List<Happening>()
  if @studied is none { @unspent_ms += ms }

  // Rounding keeps a screen that runs at the rate of the ticks to one tick for each frame.
  while @unspent_ms >= tick_ms / 2.0 {
    @unspent_ms -= tick_ms
    happenings += tick()
  }

  happenings
}

fn tick() -> List<Happening> {
  happenings = @history.play(edit @game, @controls.next_input())
  if happenings.has(:too_slow_to_skid) { explain_run_up() }
  if happenings.has(:skidded) { explain_run_up.stop() }
  happenings
}

// The caption explains for as long as this runs.
action explain_run_up() {
  restart if running

  await sleep(3s)
}

pub fn take_back() {
  @studied = none
  @history.take_back(edit @game)
}

pub fn start_afresh() {
  @studied = none
  @history.start_afresh(edit @game, @leaf.new_game())
}

pub fn turn_to(chosen: Folio) {
  @studied = none
  if chosen == @folio { return }
  @set_aside[@folio] = Run { game: @game, history: replace(edit @history, History()) }
  @folio = chosen
  @leaf = chosen.leaf()
  run = @set_aside.swap_remove(chosen) else Run { game: @leaf.new_game(), history: History() }
  @game = run.game
  @history = take run.history
}

pub fn toggle_study(layer: Layer) {
  @studied = if @studied == layer { none } else { layer }
}

pub fn stop_studying() { @studied = none }
