import ./game { Course }
import ./grid { Spot }
import ./samples { block, page_of }

fn play(edit game: Game, input: Input, ticks: Int) -> List<Happening> {
  var happenings = List<Happening>()
  for _ in 0..ticks { happenings += play_tick(edit game, input) }
  happenings
}

test "each thing that the hare does is reported once" {
  floor = [block(0, 300, 540, 310)]
  spot = Spot { x: 100, y: 295 }
  course = Course {
    home: Spot { x: 20, y: 289 },
    initial: block(400, 270, 430, 300),
    color_spots: [spot; 3],
  }

  var game = Game(page_of(newest: floor, middle: floor, oldest: floor), course)
  expect play(edit game, Input { presses_skid: true }, 1) == [:too_slow_to_skid]
  expect play(edit game, Input { presses_jump: true }, 1) == [:jumped]
  expect play(edit game, Input { holds_jump: true }, 60) == [:landed]
  expect play(edit game, Input { steer: :right }, 45) == [:gathered(:newest)]
  expect play(edit game, Input { presses_skid: true }, 1) == [:gathered(:middle), :skidded]
  expect play(edit game, Input { presses_jump: true }, 1) == [:jumped]
  expect play(edit game, Input { presses_skid: true }, 1) == [:gathered(:oldest), :skidded]
  expect play(edit game, Input { steer: :right }, 300).count(it => it == :won) == 1
}
