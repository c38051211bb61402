// A fish that fills the sea, with bubbles rising from its mouth.
import random
import ../figure { Mark, drawn }
import ../game { Course }
import ../leaf { Leaf, columns, initial_at, lines, spaced, spot, worn_once, worn_twice }
import ../pen { at }

const wave: List<Mark> = [:bold("~-30,6 -12,6 -4,-8 8,-8 | ~8,-8 0,-2 10,6 30,6")]

const marks: List<Mark> = [
  :at("0,238", [
    :ribbon("~76,-14 110,-48 170,-64 214,-64 | ~236,-63 310,-54 370,-22 404,-14"),
    :ribbon("~76,14 110,48 170,64 214,64 | ~236,63 310,54 370,22 404,14"),
    :scale("~414,-18 450,-52 492,-62 | ~414,18 450,52 492,62"),
    :scale("~492,-62 474,-36 470,-12 | ~492,62 474,36 470,12"),
    :fine("430,-18 466,-42 | 430,18 466,42 | 432,0 452,0"),
    :shaded("246,-68 270,-96 330,-78 318,-55", -50.0),
    :shaded("264,66 296,88 326,76 316,54", 50.0),
    :roundels("122,-16"),
    :scale("~156,-38 174,-4 156,38"),
    :shaded("192,12 232,22 220,38", 30.0),
    :at("212,-22 252,-24 256,8 292,-14 292,22 330,0", [
      :fine("@-6,0 11,9 -80,80 | @-6,0 7,5 -80,80"),
    ]),
  ]),
  :planets("50,214 38,184 56,156"),
  :at("120,50 180,50 240,50 300,50 360,50 420,50 480,50", wave),
]

pub fn leaf() -> Leaf {
  var rng = random.new(8)
  Leaf {
    course: Course {
      home: spot(116, 302),
      initial: initial_at(20),
      color_spots: [spot(500, 140), spot(494, 310), spot(420, 46)],
    },
    newest: lines([22.0, 56.0], 94.0, 514.0, edit rng)
      + lines([148.0, 180.0], 26.0, 514.0, edit rng)
      + lines([256.0, 288.0, 318.0], 26.0, 160.0, edit rng)
      + lines([256.0, 288.0, 318.0], 200.0, 340.0, edit rng)
      + lines([256.0, 288.0, 318.0], 380.0, 514.0, edit rng),
    middle: columns(spaced(116.0, 64.0, 7), 14.0, 192.0, edit rng)
      + columns(spaced(46.0, 56.0, 9), 254.0, 326.0, edit rng),
    oldest: drawn(marks, edit rng),
    patches: worn_twice(at(156.0, 224.0), 70.0, 70.0) + worn_once(at(436.0, 116.0), 60.0, 34.0),
  }
}
