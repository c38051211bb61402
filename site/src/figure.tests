fn ends_of(marks: [Mark]) -> List<Text> {
  var rng = random.new(1)
  drawn(marks, edit rng).map(stroke => {
    stroke.points.map(it => "{(it.x + 0.001).to_fixed(1)},{(it.y + 0.001).to_fixed(1)}").join(" ")
  })
}

test "marks are placed, turned, sized and paired from the inside out" {
  tick = Mark.fine("1,0 3,1")
  expect ends_of([:at("10,20 30,20", [tick])]) == ["11.0,20.0 13.0,21.0", "31.0,20.0 33.0,21.0"]
  expect ends_of([:at("10,20", [:turned([90.0], [tick])])]) == ["10.0,21.0 9.0,23.0"]
  expect ends_of([:at("10,20", [:paired([:sized(2.0, [:at("1,1", [tick])])])])])
    == ["14.0,22.0 18.0,24.0", "6.0,22.0 2.0,24.0"]
}

test "shading stays inside a shape that has a notch in it" {
  shading = ends_of([:shaded("0,0 4,0 4,4 8,4 8,0 12,0 12,7 0,7", 0.0)])[1..].list()
  expect shading == ["0.0,1.8 4.0,1.8", "8.0,1.8 12.0,1.8", "0.0,5.4 12.0,5.4"]
}

test "a ribbon keeps to its curve, from end to end" {
  var rng = random.new(1)
  points = drawn([:ribbon("@100,100 50,50 0,90")], edit rng).flat_map(stroke => stroke.points)
  expect points.all(it => (it.distance_to(at(100.0, 100.0)) - 50.0).abs() < 4.1)
  expect points.all(it => it.x > 99.5 and it.y > 99.5)
  expect points.any(it => it.x < 100.5) and points.any(it => it.y < 100.5)
}
