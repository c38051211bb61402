// What Undo goes back to: the run as it was before each skid, and before each fresh start.
import extra/undo
import ./game { Game, is_at_footing }
import ./happening { Happening, play_tick }
import ./hare { Input }

// Each step holds a whole worn page, so there's a limit.
const undo_steps = 40

pub type History { steps: undo.History<Game> }
  claim @steps.max_steps == 40

pub fn History.new() -> History {
  claim not result.can_undo()

  History { steps: undo.History<Game>.new(undo_steps) }
}

pub fn History.can_undo(self) -> Bool { @steps.can_undo() }

pub fn History.take_back(edit self, edit game: Game) {
  claim if not old @can_undo() { identical(game, old game) }

  @steps.undo(edit game)
}

// The run that Undo would bring back in place of this one, for claims to name.
fn History.undone(self, game: Game) -> Game {
  var history = copy self, earlier = copy game
  history.take_back(edit earlier)
  earlier
}

// Plays one tick, and keeps a step if a skid begins in it.
pub fn History.play(edit self, edit game: Game, input: Input) -> List<Happening> {
  claim identical(game, (old game).ticked(input))

  // A win is final. Otherwise a skid's step brings back the same run, however this one goes on.
  claim if game.is_won and not old game.is_won {
    not @can_undo()
  } else if game.page.skids > old game.page.skids {
    @can_undo() and every later: Game { is_at_footing(old game, @undone(later)) }
  } else {
    identical(self, old self)
  }

  before: Game? = if input.presses_skid { copy game } else { none }
  happenings = play_tick(edit game, input)
  if happenings.has(:skidded) and before is some(earlier) { @remember(earlier) }
  if happenings.has(:won) { @steps.clear() }
  happenings
}

// A skid is taken back to the hare's last footing, and not to the middle of a leap.
fn History.remember(edit self, take before_skid: Game) {
  proved require not before_skid.is_won

  before_skid.return_to_footing()
  @steps.record(before_skid)
}

// This can be undone too, since its key is close to the others.
pub fn History.start_afresh(edit self, edit game: Game, take fresh: Game) {
  claim identical(game, old fresh)

  // No skid and no color is lost for good, and a run that has neither doesn't use up a step.
  claim if old game.page.skids > 0 or not old game.gathered.is_empty() {
    @can_undo() and every later: Game { identical(@undone(later), old game) }
  } else {
    identical(self, old self)
  }

  if game.has_progress() { @steps.record(game) }
  game = fresh
}
