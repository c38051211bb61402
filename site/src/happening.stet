// What a tick did that's worth seeing or hearing, found by comparing the game before and after it.
import ./game { Game }
import ./hare { Input }
import ./parchment { Layer }

pub type Happening = jumped | landed | skidded | too_slow_to_skid | gathered(Layer) | won

// Only a jump rises faster than this, and only a real drop falls faster.
const brisk = 200

// Plays one tick.
pub fn play_tick(edit game: Game, input: Input) -> List<Happening> {
  if game.is_won { return [] }
  (hare, skids, colors_before) = (copy game.hare, game.page.skids, game.gathered.size)
  game.tick(input)

  var happenings = game.gathered[colors_before..].map(layer => Happening.gathered(layer))
  is_standing = game.hare.stance == :standing
  if game.hare.speed_y < min(hare.speed_y, -brisk) { happenings.push(:jumped) }
  if is_standing and hare.speed_y > brisk { happenings.push(:landed) }
  if game.page.skids > skids { happenings.push(:skidded) }
  if is_standing and input.presses_skid { happenings.push(:too_slow_to_skid) }
  if game.is_won { happenings.push(:won) }
  happenings
}
