// The leaf that's open, and the run that's under way on it.
import ./book { Folio }
import ./controls { Control, Controls }
import ./game { Game }
import ./happening { Happening }
import ./hare { Input, ticks_a_second }
import ./history { History }
import ./keeper
import ./parchment { Layer }
import ./shelf

const tick_ms = 1000.0 / F64(ticks_a_second)

pub var folio = Folio.wheel
pub var leaf = Folio.wheel.leaf()
pub var game: Game = @leaf.new_game()

// While the player studies one layer by itself, the run waits.
pub var studied: Layer? = none

data Run { game: Game, history: History }

// The runs on the other leaves, so that turning to one and back loses nothing.
var set_aside = Map<Folio, Run>()
var history = History()
var controls = Controls()
var unspent_ms = 0.0

pub live can_undo = @history.can_undo()
pub live needs_run_up = explain_run_up.running

// The page waits for the stored runs, so that no key is pressed on the wrong one.
pub var is_ready = false

task resume {
  await shelf.load()
  if not keeper.has_played {
    @set_aside.clear()
    chosen = shelf.open_folio() else @folio
    if chosen == @folio { @game = stored_or(@game) } else { open(chosen) }
  }

  @is_ready = true
}

// A browser whose storage never answers can still play.
task stop_waiting {
  await sleep(3s)
  @is_ready = true
}

pub fn game_on(chosen: Folio) -> Game {
  if chosen == @folio { return @game }
  @set_aside.get(chosen)?.game else panic("the leaf has been open")
}

pub fn press(holder: Str, control: Control) {
  @studied = none
  @controls.press(holder, control)
}

pub fn release(holder: Str) { @controls.release(holder) }

pub fn release_all() { @controls = Controls() }

pub fn is_held(control: Control) -> Bool { @controls.is_held(control) }

// A key that's let go in another window is never reported.
task release_on_blur {
  loop {
    await Window.wait_for(["blur"])
    release_all()
  }
}

pub fn pass_time(ms: F64) -> List<Happening> {
  var happenings = List<Happening>()
  if @studied is none { @unspent_ms += ms }

  // Rounding keeps a screen that runs at the rate of the ticks to one tick for each frame.
  while @unspent_ms >= tick_ms / 2.0 {
    @unspent_ms -= tick_ms
    happenings += tick()
  }

  happenings
}

fn tick() -> List<Happening> {
  (input, footing) = (@controls.next_input(), copy @game.last_footing)
  happenings = @history.play(edit @game, input)
  if happenings.has(:won) { keeper.note_win(@folio) }
  if not @game.is_won {
    if input != Input {} { keeper.note_play(@folio) }
    if @game.last_footing != footing or @game.hare.stance == :skidding {
      keeper.note_change(@folio)
    }
  }

  if happenings.has(:too_slow_to_skid) { explain_run_up() }
  if happenings.has(:skidded) { explain_run_up.stop() }
  happenings
}

// The caption explains for as long as this runs.
action explain_run_up() {
  restart if running

  await sleep(3s)
}

pub fn take_back() {
  @studied = none
  if not @can_undo { return }
  @history.take_back(edit @game)
  keeper.note_command(@folio)
}

pub fn start_afresh() {
  @studied = none
  @history.start_afresh(edit @game, @leaf.new_game())
  keeper.note_command(@folio)
}

pub fn turn_to(chosen: Folio) {
  @studied = none
  if chosen == @folio { return }
  @set_aside[@folio] = Run { game: @game, history: replace(edit @history, History()) }
  open(chosen)
  keeper.note_turn(chosen)
}

fn open(chosen: Folio) {
  @folio = chosen
  @leaf = chosen.leaf()
  run = @set_aside.swap_remove(chosen)
    else Run { game: stored_or(@leaf.new_game()), history: History() }
  @game = run.game
  @history = take run.history
}

// A leaf opens fresh if it has no stored run, or one that's damaged.
fn stored_or(fresh: Game) -> Game {
  snapshot = shelf.run_on(@folio) else return fresh
  fresh.resumed(snapshot) else fresh
}

pub fn toggle_study(layer: Layer) {
  @studied = if @studied == layer { none } else { layer }
}

pub fn stop_studying() { @studied = none }
