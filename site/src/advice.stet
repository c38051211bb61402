// The words under the page, which say what to try next.
import ./color { color_of }
import ./game { Game, is_uncovered }
import ./guide { Guide }
import ./parchment { Layer }

const warning = "If there's no way up left, undo or start afresh."

pub table Refusal | advice: Str {
  needs_run_up    | "A skid needs speed. Take a run-up, or jump first."
  needs_ink       | "Stand on ink to lay the bookmark."
}

// This goes only by the count, and doesn't look for a way up.
pub fn needs_warning(game: Game) -> Bool { game.page.skids >= 12 and not game.is_won }

pub fn advice(game: Game) -> Text {
  if needs_warning(game) { "{hint(game)} {warning}" } else { hint(game) }
}

pub fn hint(game: Game) -> Text {
  missing = Layer.all.filter(layer => not game.gathered.has(layer))
  if game.is_won {
    return "The initial is painted. Look at the blue diagrams to see what lay beneath."
  }

  if missing.is_empty() {
    return "You have all three colors. Carry them up to the initial."
  }

  if game.is_at_initial() {
    names = missing.map(layer => color_of(layer).name).join(" and ")
    return "The initial still needs {names}."
  }

  match game.page.skids {
    0 => "Run along the line, then press ↓ to skid and scrape it away."
    1 => "Push against a red column to climb it. Jump, then skid, to scrape what's above you."
    2 => "Skid over the same place twice to reach the blue diagrams."
    3 => "Look at one layer to see what's buried, and undo any skid that you regret."
    else => where_to_look(game, missing[0])
  }
}

pub fn guide_advice(guide: Guide) -> Text {
  if guide.game.is_won {
    return "The guide is at the initial. Press Guide to go back to your run."
  }

  if guide.is_moving() {
    return "The guide is showing the way. Watch the keys that it holds."
  }

  names = guide.found.map(layer => color_of(layer).name).join(" and ")
  "The guide has the {names}. Press Guide to go on, or “Back to my run” to leave."
}

fn where_to_look(game: Game, layer: Layer) -> Text {
  name = color_of(layer).name
  if is_uncovered(game.page, game.course, layer) {
    return "The {name} lies loose. Go and fetch it."
  }

  skids = layer.depth - game.page.layer_at(game.course.color_spot(layer)).depth
  "The {name} is {skids.with_noun("skid", "skids")} deep, under its glint."
}
