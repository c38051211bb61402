// Which leaf is open, and the run that this tab has on each. A leaf that hasn't been open yet has
// the run that's on the shelf.
import ./book { Folio }
import ./closed_leaves { ClosedLeaves, Run }
import ./game { Game }
import ./guide { Guide }
import ./happening { Happening }
import ./hare { Input }
import ./history { History }
import ./open_leaf { OpenLeaf }
import ./shelf
import ./solutions { solution }

pub var folio = Folio.wheel
pub var leaf = Folio.wheel.leaf()
pub var open = OpenLeaf(@leaf.new_game(), History())
var closed = ClosedLeaves()

pub live is_guided = @open.guide is not none

pub fn has_been_open(chosen: Folio) -> Bool {
  chosen == @folio or @closed.game_on(chosen) is not none
}

pub fn game_on(chosen: Folio) -> Game {
  if chosen == @folio { return @open.game }
  @closed.game_on(chosen) else panic("the leaf has been open")
}

// Whether a leaf has an unfinished run with a skid or a color. It's too slow to open each to see.
pub fn is_under_way(chosen: Folio) -> Bool {
  if not has_been_open(chosen) { return shelf.run_on(chosen)?.has_progress() else false }
  game = game_on(chosen)
  game.has_progress() and not game.is_won
}

pub fn turn_to(chosen: Folio) {
  closing = Run { game: @open.game, history: @open.history }
  open_at(chosen, @closed.turn(@folio, closing, chosen))
}

// The open leaf mustn't have been played, since it's then as if it had never been open.
pub fn open_instead(chosen: Folio) { open_at(chosen, none) }

fn open_at(chosen: Folio, take kept: Run?) {
  @folio = chosen
  @leaf = chosen.leaf()
  run = kept else Run { game: stored_or(@leaf.new_game()), history: History() }
  @open = OpenLeaf(take run.game, take run.history)
}

// A leaf opens fresh if it has no stored run, or one that's damaged.
fn stored_or(fresh: Game) -> Game {
  snapshot = shelf.run_on(@folio) else return fresh
  fresh.resumed(snapshot) else fresh
}

// Undo's steps go with the run that they belonged to. A guide plays on.
pub fn replace_run(chosen: Folio, take game: Game) {
  if chosen != @folio {
    @closed.replace(chosen, game)
    return
  }

  watched = copy @open.guide
  @open = OpenLeaf(game, History())
  if watched is some(guide) { @open.begin_guide(guide) }
}

// Only this file can change the open leaf, so play reaches it through these.

pub fn tick(input: Input) -> List<Happening> { @open.tick(input) }

pub fn take_back() -> Bool { @open.take_back() }

pub fn start_afresh() -> Bool { @open.start_afresh(@leaf.new_game()) }

pub fn lay_bookmark() -> Bool { @open.lay_bookmark() }

pub fn hop_back() -> Bool { @open.hop_back() }

pub fn begin_guide() { @open.begin_guide(Guide(@leaf.new_game(), solution(@folio))) }

pub fn urge_guide() { @open.urge_guide() }

pub fn end_guide() { _ = @open.end_guide() }
