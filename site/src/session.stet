// The leaf that's open, and the run that's under way on it.
import widgets/toasts
import ./advice { Refusal }
import ./book { Folio }
import ./closed_leaves { ClosedLeaves, Run }
import ./controls { Control, Controls }
import ./game { Game }
import ./guide { Guide }
import ./happening { Happening }
import ./hare { Input, ticks_a_second }
import ./history { History }
import ./keeper
import ./open_leaf { OpenLeaf }
import ./parchment { Layer }
import ./retry { keep_trying }
import ./shelf
import ./solutions { solution }

const tick_ms = 1000.0 / F64(ticks_a_second)

pub var folio = Folio.wheel
pub var leaf = Folio.wheel.leaf()
pub var open = OpenLeaf(@leaf.new_game(), History())

// While the player studies one layer by itself, or reads the contents, the run waits.
pub var studied: Layer? = none
pub var shows_contents = false
pub live is_paused = @studied is not none or @shows_contents

// The runs on the other leaves, so that turning to one and back doesn't lose them.
var set_aside = ClosedLeaves()
var controls = Controls()
var unspent_ms = 0.0

pub live is_guided = @open.guide is not none

// Undo ends the guide, even with no step to take back.
pub live can_undo = @open.history.can_undo() or @is_guided

// On the player's won page the bookmark's keys do nothing at all, not even end a look at a layer.
live shows_own_win = @open.game.is_won and not @is_guided

// The bookmark's buttons end the guide too.
pub live can_bookmark = not @shows_own_win
pub live can_hop_back = @open.game.can_hop_back() or @is_guided

// Why a press has just done nothing, which the caption explains for a while.
pub var refusal: Refusal? = none

// The page waits for the stored runs, so that no key is pressed on the wrong one. It stops waiting
// once it has tried to read them, or after three seconds, so some may be unread even then.
pub var has_begun = false

task read_stored_runs {
  await keep_trying(() => {
    take_up(await shelf.read_unread())
    begin()
    shelf.unread.is_empty()
  })
}

// A browser whose storage never answers can still play.
task stop_waiting {
  await sleep(3s)
  begin()
}

fn begin() {
  if not @has_begun and not shelf.unread.is_empty() {
    toasts.show("Your stored runs can't be read yet.", kind: :warning)
  }

  @has_begun = true
}

// These leaves' stored runs have just been read, and play may have begun without them.
fn take_up(read: [Folio]) {
  if read.is_empty() { return }
  if keeper.has_chosen_leaf {
    keeper.note_turn(@folio)
  } else if shelf.last_open() is some(last) and last != @folio {
    open_at(last, none)
  }

  for chosen in read.filter(other => has_been_open(other)) {
    if prevailing_run(chosen) is some(stored) {
      replace_run(chosen, stored)
      keeper.note_resumed(chosen)
    } else {
      keeper.note_change(chosen)
    }
  }
}

// A leaf's stored run, unless this tab has won the leaf or has more skids on it.
fn prevailing_run(chosen: Folio) -> Game? {
  game = game_on(chosen)
  stored = try game.resumed(try shelf.run_on(chosen))
  if keeper.won.has(chosen) or game.page.skids > stored.page.skids { none } else { stored }
}

// Undo's steps go with the run that they belonged to. A guide plays on.
fn replace_run(chosen: Folio, take game: Game) {
  if chosen != @folio {
    @set_aside.replace(chosen, game)
    return
  }

  watched = copy @open.guide
  @open = OpenLeaf(game, History())
  if watched is some(guide) { @open.begin_guide(guide) }
}

fn has_been_open(chosen: Folio) -> Bool {
  chosen == @folio or @set_aside.game_on(chosen) is not none
}

pub fn game_on(chosen: Folio) -> Game {
  if chosen == @folio { return @open.game }
  @set_aside.game_on(chosen) else panic("the leaf has been open")
}

// Whether a leaf has an unfinished run with a skid or a color. It's too slow to open each to see.
pub fn is_under_way(chosen: Folio) -> Bool {
  if not has_been_open(chosen) { return shelf.run_on(chosen)?.has_progress() else false }
  game = game_on(chosen)
  game.has_progress() and not game.is_won
}

pub fn press(holder: Str, control: Control) {
  return_to_hare()
  @controls.press(holder, control)
}

pub fn release(holder: Str) { @controls.release(holder) }

pub fn release_all() { @controls = Controls() }

pub fn is_held(control: Control) -> Bool { @controls.is_held(control) }

// A key that's let go in another window is never reported.
task release_on_blur {
  loop {
    await Window.wait_for(["blur"])
    release_all()
  }
}

pub fn pass_time(ms: F64) -> List<Happening> {
  var happenings = List<Happening>()
  if not @is_paused { @unspent_ms += ms }

  // Rounding keeps a screen that runs at the rate of the ticks to one tick for each frame.
  while @unspent_ms >= tick_ms / 2.0 {
    @unspent_ms -= tick_ms
    happenings += tick()
  }

  happenings
}

fn tick() -> List<Happening> {
  if @is_guided { return @open.tick(Input {}) }
  (input, footing) = (@controls.next_input(), copy @open.game.last_footing)
  happenings = @open.tick(input)
  if happenings.has(:won) { keeper.note_win(@folio) }
  if not @open.game.is_won {
    if input != Input {} { keeper.note_play(@folio) }
    if @open.game.last_footing != footing or @open.game.hare.stance == :skidding {
      keeper.note_change(@folio)
    }
  }

  if happenings.has(:too_slow_to_skid) { explain(:needs_run_up) }
  if happenings.has(:skidded) and @refusal == :needs_run_up { @refusal = none }
  if happenings.has(:won) { @refusal = none }
  happenings
}

action explain(refusal: Refusal) {
  restart if running

  @refusal = refusal
  await sleep(3s)
  @refusal = none
}

pub fn take_back() {
  @studied = none
  if @open.take_back() { keeper.note_command(@folio) }
}

pub fn start_afresh() {
  @studied = none
  if @open.start_afresh(@leaf.new_game()) { keeper.note_command(@folio) }
}

pub fn lay_bookmark() {
  if @shows_own_win { return }
  @studied = none
  was_guided = @is_guided
  if @open.lay_bookmark() {
    keeper.note_command(@folio)
    if @refusal == :needs_ink { @refusal = none }
  } else if not was_guided {
    explain(:needs_ink)
  }
}

// With no bookmark its button is disabled, but H still ends a look at a layer.
pub fn hop_back() {
  if @shows_own_win { return }
  @studied = none
  if @open.hop_back() { keeper.note_command(@folio) }
}

pub fn turn_to(chosen: Folio) {
  return_to_hare()
  if chosen == @folio { return }
  closing = Run { game: @open.game, history: @open.history }
  open_at(chosen, @set_aside.turn(@folio, closing, chosen))
  keeper.note_turn(chosen)
}

fn open_at(chosen: Folio, take kept: Run?) {
  @folio = chosen
  @leaf = chosen.leaf()
  run = kept else Run { game: stored_or(@leaf.new_game()), history: History() }
  @open = OpenLeaf(take run.game, take run.history)
}

// A leaf opens fresh if it has no stored run, or one that's damaged.
fn stored_or(fresh: Game) -> Game {
  snapshot = shelf.run_on(@folio) else return fresh
  fresh.resumed(snapshot) else fresh
}

pub fn toggle_study(layer: Layer) {
  _ = @open.end_guide()
  @studied = if @studied == layer { none } else { layer }
}

pub fn show_contents() { @shows_contents = true }

pub fn hide_contents() { @shows_contents = false }

pub fn press_guide() {
  @studied = none
  if @is_guided {
    @open.urge_guide()
  } else {
    @open.begin_guide(Guide(@leaf.new_game(), solution(@folio)))
  }
}

pub fn return_to_hare() {
  @studied = none
  _ = @open.end_guide()
}
