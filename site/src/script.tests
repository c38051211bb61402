import ./grid { Spot, spot_count }
import ./hare { Hare, Input }
import ./parchment { Layer, Parchment, Writing }
import ./pen { mask_of }

fn page_written(hand: Hand, track: Track, seed: Int) -> Parchment {
  var rng = random.new(seed)
  ink = mask_of(write(hand, track, edit rng))
  Parchment(
    Writing { newest: ink, middle: ink, oldest: ink },
    List.filled(spot_count, Layer.newest),
  )
}

test "the hare can run along any line of the book hand without breaking stride" {
  page = page_written(:book, :straight(at(10.0, 100.0), at(530.0, 100.0)), each(0..20))
  (start, input) = each((12, Input { steer: :right }), (517, Input { steer: :left }))
  var hare = Hare(Spot { x: start, y: 84 })
  for _ in 0..20 { hare.advance(page, Input {}) }
  for _ in 0..250 {
    hare.advance(page, input)
    expect hare.stance == :standing
  }

  expect (hare.place.x - start).abs() >= 485
}

test "the hare can climb either side of any column" {
  page = page_written(:column, :straight(at(100.0, 100.0), at(100.0, 360.0)), each(0..20))
  (start, input) = each((70, Input { steer: :right }), (120, Input { steer: :left }))
  var hare = Hare(Spot { x: start, y: 349 }), highest = 349
  for _ in 0..320 {
    hare.advance(page, input)
    highest = min(highest, hare.place.y)
  }

  expect highest <= 90
}

test "writing on an arc stays on it" {
  var rng = random.new(1)
  center = at(100.0, 100.0)
  points = write(:label, :arc(center, 50.0, 0.0, 90.0), edit rng).flat_map(stroke => stroke.points)
  expect points.size > 20
  expect points.all(p => (p.distance_to(center) - 50.0).abs() < 2.5 and p.x > 99.9 and p.y > 99.9)
}
