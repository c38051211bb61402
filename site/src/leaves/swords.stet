// Two swords that are crossed, between two shields.
import random
import ../figure { Mark, drawn }
import ../game { Course }
import ../leaf { Leaf, columns, initial_at, lines, spot, worn_once, worn_twice }
import ../pen { at }

const sword: List<Mark> = [
  :shaded("-64,-7 120,-6 140,0 120,6 -64,7", 90.0),
  :bold("-64,0 116,0"),
  :ribbon("~-62,-30 -72,-14 -72,14 -62,30"),
  :scale("-76,0 -106,0"),
  :roundels("-115,0"),
]

const shield: List<Mark> = [
  :paired([:shaded("0,-28 26,-28 26,0 22,16 12,28 0,36", 45.0)]),
  :bold("0,-28 0,36 | -26,-6 26,-6"),
]

const marks: List<Mark> = [
  :at("270,122", [:paired([:turned([-44.0], sword)])]),
  :at("70,140 470,140", shield),
  :stars("270,30 490,40"),
]

pub fn leaf() -> Leaf {
  var rng = random.new(24)
  Leaf {
    course: Course {
      home: spot(494, 305),
      initial: initial_at(24),
      color_spots: [spot(500, 47), spot(40, 313), spot(270, 333)],
    },
    newest: lines([22.0, 56.0], 98.0, 170.0, edit rng)
      + lines([22.0, 56.0], 380.0, 514.0, edit rng)
      + lines([174.0], 26.0, 200.0, edit rng)
      + lines([174.0], 340.0, 514.0, edit rng)
      + lines([200.0], 26.0, 514.0, edit rng)
      + lines([296.0], 120.0, 420.0, edit rng)
      + lines([321.0], 26.0, 514.0, edit rng),
    middle: columns([118.0, 440.0, 480.0], 14.0, 76.0, edit rng)
      + columns([110.0, 170.0, 370.0, 430.0], 172.0, 326.0, edit rng),
    oldest: drawn(marks, edit rng),
    patches: worn_twice(at(366.0, 34.0), 44.0, 26.0) + worn_once(at(440.0, 40.0), 36.0, 24.0),
  }
}
