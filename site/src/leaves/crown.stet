// A crown of five points, over a row of lilies.
import random
import ../figure { Mark, drawn }
import ../game { Course }
import ../leaf { Leaf, columns, initial_at, lines, spaced, spot, worn_once, worn_twice }
import ../pen { at }

const point: List<Mark> = [:shaded("-17,0 -9,-30 0,-76 9,-30 17,0", 90.0), :roundels("0,-85")]

const lily: List<Mark> = [
  :shaded("0,8 -4,-4 0,-14 4,-4", 0.0),
  :paired([:bold("~0,6 8,-10 16,-4 11,2 | 0,4 6,4 | 0,6 5,12")]),
]

const marks: List<Mark> = [
  :at("214,0", [
    :at("0,148", [:sized(1.2, point)]),
    :bold("0,36 0,16 | -7,23 7,23"),
    :paired([
      :at("60,150", [:turned([10.0], point)]),
      :at("116,156", [:turned([22.0], point)]),
      :ribbon("~44,153 90,156 134,167 | ~16,204 70,205 122,216"),
      :roundels("52,179 104,186"),
    ]),
    :ribbon("-22,153 22,153"),
    :shaded("0,168 11,179 0,190 -11,179", 45.0),
  ]),
  :bold("452,214 476,128"),
  :at("480,114", [:turned([15.0], [:sized(1.3, lily)])]),
  :planets("451,218 464,171"),
  :at("60,314 164,314 376,314 480,314", lily),
]

pub fn leaf() -> Leaf {
  var rng = random.new(18)
  Leaf {
    course: Course {
      home: spot(290, 282),
      initial: initial_at(440),
      color_spots: [spot(34, 47), spot(486, 198), spot(110, 313)],
    },
    newest: lines([22.0, 56.0], 26.0, 430.0, edit rng)
      + lines([176.0], 26.0, 514.0, edit rng)
      + lines([206.0], 90.0, 450.0, edit rng)
      + lines([298.0], 150.0, 390.0, edit rng)
      + lines([322.0], 26.0, 514.0, edit rng),
    middle: columns(spaced(60.0, 58.0, 7), 14.0, 76.0, edit rng)
      + columns([190.0, 230.0, 320.0, 410.0], 174.0, 326.0, edit rng),
    oldest: drawn(marks, edit rng),
    patches: worn_twice(at(214.0, 50.0), 44.0, 34.0) + worn_once(at(320.0, 196.0), 50.0, 26.0),
  }
}
