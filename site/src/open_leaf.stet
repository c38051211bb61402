// The player's run on the leaf that's open, and the guide that it may be set aside for.
import ./game { Game }
import ./guide { Guide }
import ./happening { Happening }
import ./hare { Input }
import ./history { History }

// Only this file can change a run or its Undo, and nothing here does while there's a guide.
pub type OpenLeaf {
  pub readonly game: Game,
  pub readonly history: History,
  pub readonly guide: Guide? = none,
}

pub fn OpenLeaf.new(take game: Game, take history: History) -> OpenLeaf {
  claim result.guide is none

  OpenLeaf { game, history }
}

spec fn is_same_run(before: OpenLeaf, after: OpenLeaf) -> Bool {
  identical(after.game, before.game) and identical(after.history, before.history)
}

// The run that's on the canvas.
pub fn OpenLeaf.shown(self) -> read Game {
  if @guide is some(guide) { guide.game } else { @game }
}

// The guide doesn't hear the player's keys.
pub fn OpenLeaf.tick(edit self, input: Input) -> List<Happening> {
  claim if old @guide is none {
    identical(@game, (old @game).ticked(input)) and @guide is none
  } else {
    is_same_run(old self, self) and @guide is not none
  }

  if edit @guide is some(guide) { guide.tick() } else { @history.play(edit @game, input) }
}

// Returns whether the run has changed.
pub fn OpenLeaf.take_back(edit self) -> Bool {
  claim @guide is none
  claim result == (old @guide is none and old @history.can_undo())
  claim if not result { is_same_run(old self, self) }

  if @end_guide() or not @history.can_undo() { return false }
  @history.take_back(edit @game)
  true
}

// Returns whether the run has changed.
pub fn OpenLeaf.start_afresh(edit self, take fresh: Game) -> Bool {
  claim @guide is none and result == (old @guide is none)
  claim if result { identical(@game, old fresh) } else { is_same_run(old self, self) }

  if @end_guide() { return false }
  @history.start_afresh(edit @game, fresh)
  true
}

// Returns whether the run has changed.
pub fn OpenLeaf.lay_bookmark(edit self) -> Bool {
  claim @guide is none and identical(@history, old @history)
  claim if old @guide is not none { not result }
  claim if not result { is_same_run(old self, self) }

  not @end_guide() and @game.lay_bookmark()
}

// Returns whether the run has changed.
pub fn OpenLeaf.hop_back(edit self) -> Bool {
  claim @guide is none and identical(@history, old @history)
  claim result == (old @guide is none and old @game.can_hop_back())
  claim if not result { is_same_run(old self, self) }

  not @end_guide() and @game.hop_back()
}

pub fn OpenLeaf.begin_guide(edit self, take guide: Guide) {
  claim is_same_run(old self, self) and identical(@guide, some(old guide))

  @guide = guide
}

// Lets the guide go on from a color, or ends it at the initial.
pub fn OpenLeaf.urge_guide(edit self) {
  claim is_same_run(old self, self)
  claim if old @guide is some(guide) and guide.is_moving() { identical(self, old self) }
  claim if old @guide is some(guide) and not guide.game.is_won {
    @guide is some(urged) and urged.is_moving() and identical(urged.game, guide.game)
  } else {
    @guide is none
  }

  if edit @guide is some(guide) and not guide.game.is_won { guide.go_on() } else { @guide = none }
}

// Returns whether there was one.
pub fn OpenLeaf.end_guide(edit self) -> Bool {
  claim is_same_run(old self, self) and @guide is none and result == (old @guide is not none)

  @guide.take() is not none
}
