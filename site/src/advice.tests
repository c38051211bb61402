import ./book { Folio }
import ./game { Course, Snapshot }
import ./grid { Spot }
import ./hare { Input }
import ./samples { block, page_of }
import ./solutions { nearly_winning, play_steps, solution, watch_steps }

// Each different thing that's said along a leaf's solution.
fn advice_along(folio: Folio) -> List<Text> {
  var said = List<Text>()
  _ = watch_steps(folio, solution(folio), game => {
    if said.last() != advice(game) { said.push(advice(game)) }
  })

  said
}

test "the advice teaches the moves, and then points to each color in turn" {
  expect advice_along(:wheel) == [
    "Run along the line, then press ↓ to skid and scrape it away.",
    "Push against a red column to climb it. Jump, then skid, to scrape what's above you.",
    "Skid over the same place twice to reach the blue diagrams.",
    "Look at one layer to see what's buried, and undo any skid that you regret.",
    "The lapis is 2 skids deep, under its glint.",
    "The lapis is 1 skid deep, under its glint.",
    "The lapis lies loose. Go and fetch it.",
    "You have all three colors. Carry them up to the initial.",
    "The initial is painted. Look at the blue diagrams to see what lay beneath.",
  ]
}

test "the initial says which colors it still needs" {
  home = Spot { x: 20, y: 349 }
  course = Course { home, initial: block(0, 300, 60, 360), color_spots: [home; 3] }
  var game = Game(page_of(), course)
  game.tick(Input {})
  expect advice(game) == "The initial still needs vermilion and lapis."
}

test "a color that's in sight is pointed out" {
  game = Folio.wheel.leaf().new_game()
  expect where_to_look(game, :newest) == "The gold lies loose. Go and fetch it."
  expect where_to_look(game, :middle) == "The vermilion is 1 skid deep, under its glint."
}

const no_way_up = " If there's no way up left, undo or start afresh."

fn after_skids(game: Game, skids: Int) -> Game {
  game.resumed(Snapshot { ..game.snapshot(), skids }) else panic("only the count has changed")
}

test "from 12 skids on, whatever the advice is, it ends with a warning until the leaf is won" {
  home = Spot { x: 20, y: 349 }
  course = Course { home, initial: block(0, 300, 60, 360), color_spots: [home; 3] }
  nearly_won = play_steps(:wheel, nearly_winning(:wheel))
  (game, said) = each(
    (Folio.wheel.leaf().new_game(), "The gold lies loose. Go and fetch it."),
    (Game(page_of(), course), "The initial still needs gold and vermilion and lapis."),
    (nearly_won, "You have all three colors. Carry them up to the initial."),
  )

  expect advice(after_skids(game, 11)) == said
  for skids in [12, 13, 500] { expect advice(after_skids(game, skids)) == said + no_way_up }

  var won = after_skids(nearly_won, 12)
  for _ in 0..200 { won.tick(Input { steer: :left }) }
  expect advice(won) == "The initial is painted. Look at the blue diagrams to see what lay beneath."
}
