// A hare that plays a leaf's solution on a page of its own, and stops at each color on the way.
import ./game { Game }
import ./happening { Happening, play_tick }
import ./hare { Input, Side, ticks_a_second }
import ./parchment { Layer }
import ./solutions { Key, Step, settling }

const ticks_a_tenth = ticks_a_second / 10

pub type Guide {
  pub readonly game: Game,
  // The colors that it has just gathered and stopped at, if it has.
  pub readonly found: List<Layer> = [],
  keys_by_tenth: List<List<Key>>,
  ticks: Int = 0,
}
  claim @ticks >= 0

pub fn Guide.new(take fresh: Game, solution: [Step]) -> Guide {
  claim identical(result.game, old fresh) and result.ticks == 0 and result.found.is_empty()

  steps = [settling] + solution
  Guide { game: fresh, keys_by_tenth: steps.flat_map(step => List.filled(step.tenths, step.keys)) }
}

pub fn Guide.is_moving(self) -> Bool { @found.is_empty() and not @game.is_won }

// The keys that it holds for its next tick.
pub fn Guide.keys(self) -> List<Key> { @keys_at(@ticks) }

fn Guide.keys_at(self, tick: Int) -> List<Key> {
  @keys_by_tenth.get(tick.floor_div(ticks_a_tenth)) else []
}

// A key is pressed in the first tick that it's held.
fn input_for(held: [Key], held_before: [Key]) -> Input {
  steer: Side? = if held.has(:left) { :left } else if held.has(:right) { :right } else { none }
  Input {
    steer,
    presses_jump: held.has(:up) and not held_before.has(:up),
    holds_jump: held.has(:up),
    presses_skid: held.has(:down) and not held_before.has(:down),
  }
}

pub fn Guide.tick(edit self) -> List<Happening> {
  // Nothing changes while it's stopped.
  claim if not old @is_moving() { identical(self, old self) and result.is_empty() }

  // Otherwise it plays one tick of the player's own game, with the keys that it shows.
  spec input = input_for(old @keys(), old @keys_at(@ticks - 1))
  claim if old @is_moving() {
    identical(@game, (old @game).ticked(input)) and @ticks == old @ticks + 1
  }

  // It stops just when it gathers a color or wins, and knows which color that was.
  claim if old @is_moving() {
    @game.gathered == old @game.gathered + @found
      and @is_moving() == (@game.gathered == old @game.gathered and not @game.is_won)
  }

  // Its keys change only at every sixth tick, which is ten times a second at most.
  claim @keys() == old @keys() or @ticks % 6 == 0

  if not @is_moving() { return [] }
  colors_before = @game.gathered.size
  happenings = play_tick(edit @game, input_for(@keys(), @keys_at(@ticks - 1)))
  @ticks += 1
  @found = @game.gathered[colors_before..]
  happenings
}

// Lets it go on from a color, just as if it hadn't stopped.
pub fn Guide.go_on(edit self) {
  claim identical(self, Guide { ..old self, found: [] })

  @found = []
}
