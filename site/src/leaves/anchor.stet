// An anchor on its rope, beside a compass rose.
import random
import ../figure { Mark, drawn }
import ../game { Course }
import ../leaf { Leaf, columns, initial_at, lines, spaced, spot, worn_once, worn_twice }
import ../pen { at }

const rose: List<Mark> = [
  :turned([45.0, 135.0, 225.0, 315.0], [:shaded("0,0 8,-6 30,0 8,6", 0.0)]),
  :turned([0.0, 90.0, 180.0, 270.0], [:shaded("0,0 9,-9 50,0", 90.0), :bold("0,0 9,9 50,0")]),
]

const marks: List<Mark> = [
  :at("330,0", [
    :scale("@0,156 13,13 0,360"),
    :ribbon("0,171 0,318 | -58,192 -5,192 | 5,192 58,192"),
    :paired([
      :ribbon("@0,238 92,82 14,76"),
      :shaded("94,234 106,270 76,260", 0.0),
      :planets("64,192"),
    ]),
    :shaded("-8,318 8,318 0,329", 90.0),
  ]),
  :scale("~346,150 400,138 452,160 440,200 470,226 506,214"),
  :at("110,232", rose),
  :stars("140,40 190,60 236,30 380,56 430,34 470,62"),
  :suns("70,46"),
]

pub fn leaf() -> Leaf {
  var rng = random.new(15)
  Leaf {
    course: Course {
      home: spot(34, 304),
      initial: initial_at(272, top: 16),
      color_spots: [spot(500, 48), spot(492, 312), spot(210, 312)],
    },
    newest: lines([22.0, 56.0], 26.0, 262.0, edit rng)
      + lines([22.0, 56.0], 346.0, 514.0, edit rng)
      + lines([146.0], 26.0, 200.0, edit rng)
      + lines([146.0], 250.0, 514.0, edit rng)
      + lines([236.0, 264.0, 292.0], 70.0, 514.0, edit rng)
      + lines([320.0], 26.0, 514.0, edit rng),
    middle: columns([100.0, 150.0, 200.0, 410.0, 460.0], 14.0, 160.0, edit rng)
      + columns(spaced(84.0, 58.0, 8), 234.0, 326.0, edit rng),
    oldest: drawn(marks, edit rng),
    patches: worn_twice(at(110.0, 250.0), 48.0, 30.0) + worn_once(at(434.0, 110.0), 76.0, 28.0),
  }
}
