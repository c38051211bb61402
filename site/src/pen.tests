// The top left corner of the page, with a # for each spot that has ink.
fn corner_of(stroke: Stroke) -> List<Text> {
  mask = mask_of([stroke])
  List.filled_by(4, y => {
    List.filled_by(6, x => if mask[Spot { x, y }.index()] { "#" } else { "." }).join("")
  })
}

test "a stroke inks the spots whose middles it covers" {
  stroke = Stroke { points: [at(1.0, 2.0), at(4.0, 2.0)], width: 2.0 }
  expect corner_of(stroke) == ["......", "#####.", "#####.", "......"]
}

test "a hairline has no gaps, and may start off the page" {
  stroke = Stroke { points: [at(-3.0, -3.0), at(9.0, 9.0)], width: 0.1 }
  expect corner_of(stroke) == ["#.....", ".#....", "..#...", "...#.."]
}

test "a dot is a stroke that goes nowhere" {
  stroke = Stroke { points: [at(2.5, 1.5), at(2.5, 1.5)], width: 2.2 }
  expect corner_of(stroke) == ["..#...", ".###..", "..#...", "......"]
}

expect paths_of("0,0 4,-1.5 | 1,1 2,2")
  == [[at(0.0, 0.0), at(4.0, -1.5)], [at(1.0, 1.0), at(2.0, 2.0)]]

expect cut_corners([at(0.0, 0.0), at(4.0, 0.0), at(4.0, 4.0)])
  == [at(0.0, 0.0), at(3.0, 0.0), at(4.0, 1.0), at(4.0, 4.0)]
