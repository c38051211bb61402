// A longbow that's drawn, and the target that it's aimed at.
import random
import ../figure { Mark, drawn }
import ../game { Course }
import ../leaf { Leaf, columns, initial_at, lines, spot, worn_once, worn_twice }
import ../pen { at }

const arrow: List<Mark> = [
  :bold("0,0 170,0"),
  :shaded("168,-7 190,0 168,7", 90.0),
  :shaded("-4,-9 22,-9 30,0 4,0", 50.0),
  :shaded("-4,9 22,9 30,0 4,0", -50.0),
]

const marks: List<Mark> = [
  :ribbon("~126,18 132,34 176,60 188,98 | ~188,128 176,166 132,192 126,208"),
  :fine("124,20 72,98 | 72,128 124,206"),
  :at("58,113", arrow),
  :ribbon("@440,138 50,50 106,254 | @440,138 50,50 286,434"),
  :scale("@440,138 24,24 0,360"),
  :bold("@440,138 14,14 0,360"),
  :planets("440,138"),
  :scale("410,184 400,208 | 470,184 480,208"),
]

pub fn leaf() -> Leaf {
  var rng = random.new(25)
  Leaf {
    course: Course {
      home: spot(264, 282),
      initial: initial_at(410, top: 14),
      color_spots: [spot(326, 26), spot(496, 314), spot(40, 47)],
    },
    newest: lines([22.0, 56.0], 26.0, 200.0, edit rng)
      + lines([22.0, 56.0], 482.0, 514.0, edit rng)
      + lines([170.0, 196.0], 26.0, 514.0, edit rng)
      + lines([298.0], 100.0, 440.0, edit rng)
      + lines([323.0], 26.0, 514.0, edit rng),
    middle: columns([66.0, 110.0, 150.0], 14.0, 76.0, edit rng)
      + columns([160.0, 230.0, 310.0, 380.0], 168.0, 326.0, edit rng),
    oldest: drawn(marks, edit rng),
    patches: worn_twice(at(140.0, 34.0), 40.0, 24.0) + worn_once(at(230.0, 320.0), 44.0, 24.0),
  }
}
