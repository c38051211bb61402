// The runs on the leaves that have been open in this tab, and aren't now.
import ./book { Folio }
import ./game { Game }
import ./history { History }

// With the open leaf, that makes four. Each step of each holds a whole worn page.
const leaves_with_undo = 3

pub data Run { game: Game, history: History }

pub type ClosedLeaves {
  games: Map<Folio, Game> = Map(),
  // The leaf that was open last comes last.
  histories: List<(Folio, History)> = [],
}
  claim @histories.size <= 3

pub fn ClosedLeaves.new() -> ClosedLeaves { ClosedLeaves {} }

pub fn ClosedLeaves.game_on(self, folio: Folio) -> read Game? { @games.get(folio) }

// Closes one leaf, and gives back another's run if that has been open.
pub fn ClosedLeaves.turn(edit self, from: Folio, take run: Run, to: Folio) -> Run? {
  require from != to

  // No run is ever dropped to make room, or changed.
  claim @games.get(from) is some(game) and identical(game, old run.game)
  claim every folio, game in old @games {
    if folio == to {
      result is some(opened) and identical(opened.game, game)
    } else if folio != from {
      @games.get(folio) is some(kept) and identical(kept, game)
    }
  }

  // The steps of the leaf that's being closed are kept.
  claim @histories.last() is some(last) and last.0 == from and identical(last.1, old run.history)

  // The other leaf comes out first, so that its own steps are never the ones to go.
  opened = @take_out(to)
  Run { game, history } = take run
  @games[from] = game
  if @histories.size == leaves_with_undo { _ = @histories.remove(0) }
  @histories.push((from, history))
  opened
}

// Gives a leaf another run, which has no steps for Undo.
pub fn ClosedLeaves.replace(edit self, folio: Folio, take game: Game) {
  claim @games.get(folio) is some(kept) and identical(kept, old game)
  claim every steps in @histories { steps.0 != folio }
  claim every other, run in old @games {
    other == folio or (@games.get(other) is some(kept) and identical(kept, run))
  }

  @games[folio] = game
  @histories.retain(steps => steps.0 != folio)
}

fn ClosedLeaves.take_out(edit self, folio: Folio) -> Run? {
  game = try @games.swap_remove(folio)
  at = @histories.find_where(kept => kept.0 == folio) else return Run { game, history: History() }
  (_, history) = @histories.remove(at)
  Run { game, history }
}
