// Skids along the rule at the foot of the page. The Labyrinth has a wall buried just above it.
import random
import test_tabs { BrowserTab, wait }
import ./body { body_at }
import ./book { Folio }
import ./canvas { color_of_spot }
import ./grid { Area, Spot, width }
import ./parchment { Layer }
import ./play { open_game, press_keys, shown_tally }
import ./solutions { Key, Step, play_steps, steps_of, watch_steps }

const rule_top = 343

// This runs off the bottom line, drops onto the rule, and skids twice over the same place.
const two_skids = ">10 <20 v .10 >4 v .14"

test "a wall that's uncovered on top of the hare leaves it above the rule" {
  keys =
    each(two_skids, ">10 <14 v .10 >4 v .14", ">10 <30 v .10 >4 v .14", ">10 <20 v .10 <3 >5 v .14")

  var lowest = 0
  game = watch_steps(:labyrinth, steps_of(keys), now => {
    lowest = max(lowest, body_at(now.hare.place).bottom)
  })

  expect game.page.skids == 2 and lowest == rule_top
}

test "once the wall is uncovered, the hare can get back to where it began" {
  game = play_steps(:labyrinth, steps_of("{two_skids} >20 <^2 <2 .5"))
  expect game.hare.stance == :standing and game.page.skids == 2
  expect body_at(game.hare.place).overlaps(Area.around(body_at(game.course.home).center(), 0))
}

test "every layer of every leaf has the rule right across it, below the hare's start" {
  leaf = each(Folio.all).leaf()
  writing = leaf.writing()
  expect leaf.course.home.y <= rule_top
  for layer in Layer.all {
    expect every x in 0..width { writing.has_ink(layer, Spot { x, y: rule_top }) }
  }
}

test "no keys put the hare under the rule on any leaf, and nor does taking back a skid" {
  set_time_limit(120s)
  folio = each(Folio.all)
  var rng = random.new(each(0..10)), skids = 0
  steps = List.filled_by(100, _ => {
    Step { keys: Key.all.filter(_ => rng.chance(0.4)), tenths: rng.between(1, 10) }
  })

  _ = watch_steps(folio, steps, now => {
    expect body_at(now.hare.place).bottom <= rule_top
    if now.page.skids > skids {
      var undone = copy now
      undone.return_to_footing()
      expect body_at(undone.hare.place).bottom <= rule_top
    }

    skids = now.page.skids
  })

  expect skids > 0
}

fn has_blue(tab: BrowserTab, y: Int, left: Int, right: Int) -> Bool {
  any x in left..right { color_of_spot(tab, x, y).b > color_of_spot(tab, x, y).r + 40 }
}

// Looks for fur, at the height of the back of a hare that stands on the rule.
fn shows_hare_on_rule(tab: BrowserTab) -> Bool {
  colors = List.filled_by(40, i => color_of_spot(tab, 290 + 3 * i, rule_top - 5))
  colors.any(color => color.r > 180 and color.g > 110 and color.b < 80)
}

test "the page shows the wall with the hare on the rule, and Undo buries the wall" with test_tabs {
  set_time_limit(120s)
  tab = open_game(folio: :labyrinth)
  expect not shows_hare_on_rule(tab)
  press_keys(tab, steps_of(two_skids))
  expect shown_tally(tab) == "2 skids" and has_blue(tab, 333, 325, 340)
  expect shows_hare_on_rule(tab)
  tab.press("z")
  wait(1s)
  expect shown_tally(tab) == "1 skid" and not has_blue(tab, 333, 325, 340)
  expect shows_hare_on_rule(tab)
}
