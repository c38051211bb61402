// A winged dragon that breathes fire.
import random
import ../figure { Mark, drawn }
import ../game { Course }
import ../leaf { Leaf, columns, initial_at, lines, spaced, spot, worn_once, worn_twice }
import ../pen { at }

const foot: List<Mark> = [:fine("0,0 -12,5 | 0,0 -8,9 | 0,0 6,8")]

const spine: List<Mark> = [:shaded("-6,0 2,-12 6,0", 90.0)]

const marks: List<Mark> = [
  :shaded("92,74 112,66 122,56 140,56 152,68 148,84 132,90 104,98 100,92 124,80 96,81", 20.0),
  :bold("~138,56 146,42 162,36 | ~128,56 132,42 144,32"),
  :dots("126,66"),
  :fine("~88,86 70,76 56,90 34,78 | ~88,88 72,92 58,104 30,100 | ~90,91 78,106 62,112 44,124"),
  :ribbon("~152,72 180,78 184,112 190,138 226,142"),
  :scale("~142,104 154,126 156,164 196,190 236,190 | ~264,190 300,190 336,186 360,190"),
  :ribbon("~252,142 310,134 350,156 392,172 | ~418,172 456,166 472,128 446,100"),
  :shaded("450,96 424,82 436,110", 45.0),
  :at("322,136 350,148 378,160", [:turned([24.0], spine)]),
  :at("176,76", [:turned([40.0], spine)]),
  :at("186,102", [:turned([80.0], spine)]),
  :ribbon("~232,122 224,76 246,38 268,24"),
  :shaded(
    "270,26 330,26 392,48 370,52 358,64 352,84 334,76 316,82 300,104 282,96 262,100 238,116 232,80 246,46",
    35.0,
  ),
  :bold("~270,26 322,46 352,84 | ~270,26 290,62 300,104"),
  :scale("~196,194 186,204 190,212 | ~316,190 330,200 318,212"),
  :at("190,212 318,212", foot),
  :at("214,164 240,166 266,164 292,162", [:fine("@0,-3 7,7 0,180")]),
  :stars("60,170 500,200 60,36"),
  :at("84,316 208,316 332,316 456,316", [
    :shaded("0,8 -9,5 -12,-3 -9,-14 -5,-7 -3,-16 2,-26 3,-14 6,-8 10,-16 12,-3 9,5", 80.0),
  ]),
]

pub fn leaf() -> Leaf {
  var rng = random.new(7)
  Leaf {
    course: Course {
      home: spot(496, 270),
      initial: initial_at(452),
      color_spots: [spot(36, 174), spot(140, 310), spot(54, 100)],
    },
    newest: lines([22.0, 56.0], 26.0, 442.0, edit rng)
      + lines([150.0, 182.0, 212.0], 26.0, 250.0, edit rng)
      + lines([150.0, 182.0, 212.0], 290.0, 514.0, edit rng)
      + lines([286.0, 318.0], 26.0, 514.0, edit rng),
    middle: columns(spaced(44.0, 46.0, 9), 14.0, 78.0, edit rng)
      + columns(spaced(66.0, 58.0, 8), 148.0, 326.0, edit rng),
    oldest: drawn(marks, edit rng),
    patches: worn_twice(at(256.0, 106.0), 84.0, 84.0) + worn_once(at(414.0, 250.0), 70.0, 36.0),
  }
}
