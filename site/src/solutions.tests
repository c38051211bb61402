// Plays keys by the rules alone, as a player would press them.
import ./controls { Controls }
import ./game { Game }
import ./hare { Input }

// Plays the steps on a fresh leaf, from half a second after the start.
pub fn play_steps(folio: Folio, steps: [Step]) -> Game { play_on(folio.leaf().new_game(), steps) }

// The same, from half a second after a run has been opened.
pub fn play_on(take game: Game, steps: [Step]) -> Game {
  for input in inputs_of(steps) { game.tick(input) }
  game
}

// Plays the steps on a fresh leaf, and calls `watch` after each tick.
pub fn watch_steps(folio: Folio, steps: [Step], watch: fn(Game)) -> Game {
  var game = folio.leaf().new_game()
  for input in inputs_of(steps) {
    game.tick(input)
    watch(game)
  }

  game
}

fn inputs_of(steps: [Step]) -> List<Input> {
  var controls = Controls(), inputs = List<Input>()
  for step in [settling] + steps {
    for key in Key.all {
      if key == :down or not step.keys.has(key) { controls.release(key.name) }
      if step.keys.has(key) { controls.press(key.name, key.control) }
    }

    for _ in 0..6 * step.tenths { inputs.push(controls.next_input()) }
  }

  inputs
}

// A leaf's solution without its last step, or without just so many tenths of it.
pub fn nearly_winning(folio: Folio, tenths_short: Int? = none) -> List<Step> {
  var steps = solution(folio)
  last = steps.pop() else panic("no leaf is won without a key")
  if tenths_short is some(tenths) { steps.push(Step { ..last, tenths: last.tenths - tenths }) }
  steps
}

// H, A and R can be won under par. The owner knows of these, and has kept the pars.
pub fn shorter_solution(folio: Folio) -> Str {
  match folio {
    :wheel => """
      <^27 >2 >^8 <6 >2 <4 >^31 <3 <^10 >^15 <^3 >2 >^4 <42 <^5 . <4 <^2 < >^23 <7 >3 ^4 >2 >^3
      >^v >27 <^2 <6 <^6 .4 <4 ^2 <v <14 <^18 >20 >^19 >7 <^7 < <^6 .3 <4 <^4 .2 < >^v >2 < <^ <20
      """
    :compasses => """
      <2 >^11 >10 >^ >v >3 <^v <5 <^2 < <^2 <7 <^5 <v >14 >^2 >24 <^15 > >^5
      """
    else => """
      <19 >^5 >4 <^5 <11 >^12 >8 >^26 <9 <v <^ <v >^14 <19 <^v <30 >^ >2 >^10 > >^9 > >^2
      """
  }
}
