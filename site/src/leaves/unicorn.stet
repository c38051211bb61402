// A unicorn that rears up, in a meadow of flowers.
import random
import ../figure { Mark, drawn }
import ../game { Course }
import ../leaf { Leaf, columns, initial_at, lines, spaced, spot, worn_once, worn_twice }
import ../pen { at }

const flower: List<Mark> = [
  :turned([0.0, 72.0, 144.0, 216.0, 288.0], [:fine("@0,-6 3.5,4 0,360")]),
  :dots("0,0"),
  :fine("0,8 0,18"),
]

const marks: List<Mark> = [
  :shaded("176,52 132,14 182,46", 120.0),
  :shaded("196,42 202,28 206,46 222,62 206,84 186,82 160,96 150,86 176,54", 30.0),
  :dots("184,62"),
  :ribbon("~216,56 244,80 254,112 280,120 | ~304,122 350,116 382,136 378,168"),
  :ribbon("~196,84 200,112 196,142 226,168 280,174 | 306,174 340,170"),
  :at("220,52 236,64 248,80 257,97", [:shaded("~0,0 12,-10 28,-2 16,0 8,8 0,0", 20.0)]),
  :scale("192,126 156,116 | 156,116 146,144 | 200,152 170,156 | 170,156 172,182"),
  :scale("378,170 396,186 | 396,186 392,208 | 340,172 352,190 | 352,190 338,208"),
  :at("145,148 172,186 391,211 336,211", [:shaded("-4,-3 4,-3 6,4 -6,4", 0.0)]),
  :shaded("~380,130 410,100 440,116 436,156 456,172 418,164 418,124 380,130", 70.0),
  :stars("70,120 100,60 320,50"),
  :at("60,308 170,308 370,308 480,308", flower),
]

pub fn leaf() -> Leaf {
  var rng = random.new(21)
  Leaf {
    course: Course {
      home: spot(200, 280),
      initial: initial_at(448, top: 20),
      color_spots: [spot(40, 47), spot(492, 313), spot(40, 313)],
    },
    newest: lines([22.0, 56.0], 26.0, 150.0, edit rng)
      + lines([22.0, 56.0], 330.0, 438.0, edit rng)
      + lines([178.0], 26.0, 380.0, edit rng)
      + lines([203.0], 160.0, 514.0, edit rng)
      + lines([296.0], 26.0, 330.0, edit rng)
      + lines([322.0], 26.0, 514.0, edit rng),
    middle: columns([60.0, 110.0, 356.0, 410.0], 14.0, 76.0, edit rng)
      + columns(spaced(66.0, 104.0, 5), 176.0, 326.0, edit rng),
    oldest: drawn(marks, edit rng),
    patches: worn_twice(at(184.0, 58.0), 48.0, 30.0) + worn_once(at(378.0, 198.0), 50.0, 24.0),
  }
}
