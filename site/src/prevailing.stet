// Which run stays on a leaf that was played before its stored run could be read.
import ./game { Game, Snapshot }

pub type Prevailing = played | stored(Game)

// The run with more skids stays, and a tie goes to the stored one. A win stands, though, even if
// the leaf has been started afresh since.
pub fn prevailing_run(played: Game, was_won: Bool, stored: Snapshot?) -> Prevailing {
  // A stored run never takes a win or a skid from the player.
  claim if result is :stored(game) { not was_won and game.page.skids >= played.page.skids }

  // And short of a win, one that's sound gives way only to more skids.
  claim if not was_won and stored is some(snapshot) and played.resumed(snapshot) is some(game) {
    played.page.skids > snapshot.skids or (result is :stored(kept) and identical(kept, game))
  }

  if was_won { return :played }
  snapshot = stored else return :played
  game = played.resumed(snapshot) else return :played
  if played.page.skids > game.page.skids { :played } else { :stored(game) }
}
