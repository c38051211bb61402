// A ship with three masts, under full sail.
import random
import ../figure { Mark, drawn }
import ../game { Course }
import ../leaf { Leaf, columns, initial_at, lines, spaced, spot, worn_once, worn_twice }
import ../pen { at }

const sail: List<Mark> = [
  :scale("-34,0 34,0"),
  :shaded("-30,2 -35,12 -37,22 -35,32 -30,42 -16,37 0,35 16,37 30,42 26,32 25,22 26,12 30,2", 90.0),
]

const pennant: List<Mark> = [:shaded("0,0 -26,5 0,10", 90.0)]

const marks: List<Mark> = [
  :ribbon("~112,158 130,204 170,226 238,226 | ~270,226 350,226 392,208 404,150"),
  :scale("112,156 168,156 | 168,174 240,174 | 268,174 334,174 | 362,148 412,148 | 60,132 112,156"),
  :bold("168,156 168,174 | 362,148 362,162"),
  :planets("178,200 218,200 296,200 336,200"),
  :bold("184,52 184,172 | 276,14 276,172 | 378,70 378,146"),
  :at("184,74", sail),
  :at("276,34", [:sized(0.9, sail)]),
  :at("276,96", [:sized(1.25, sail)]),
  :at("184,52 276,14 378,62", pennant),
  :scale("346,118 420,76"),
  :shaded("384,100 420,79 425,104 420,128 384,128", 90.0),
  :fine("66,132 132,84"),
  :suns("484,130"),
  :stars("60,50 120,30 40,200 480,206"),
  :at("60,312 120,312 180,312 300,312 360,312 420,312 480,312", [
    :bold("~-24,6 -10,6 -4,-8 8,-8 | ~8,-8 0,-2 8,6 22,6"),
  ]),
]

pub fn leaf() -> Leaf {
  var rng = random.new(9)
  Leaf {
    course: Course {
      home: spot(30, 278),
      initial: initial_at(450, top: 20),
      color_spots: [spot(250, 313), spot(44, 30), spot(500, 304)],
    },
    newest: lines([22.0, 56.0], 26.0, 440.0, edit rng)
      + lines([160.0, 190.0, 220.0], 26.0, 514.0, edit rng)
      + lines([294.0, 322.0], 26.0, 514.0, edit rng),
    middle: columns(spaced(70.0, 44.0, 9), 14.0, 86.0, edit rng)
      + columns(spaced(100.0, 70.0, 6), 158.0, 326.0, edit rng),
    oldest: drawn(marks, edit rng),
    patches: worn_twice(at(184.0, 122.0), 64.0, 80.0) + worn_once(at(380.0, 262.0), 50.0, 30.0),
  }
}
