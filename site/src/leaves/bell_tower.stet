// A tower with its bell ringing, beside the nave of a church.
import random
import ../figure { Mark, drawn }
import ../game { Course }
import ../leaf { Leaf, columns, initial_at, lines, spaced, spot, worn_once, worn_twice }
import ../pen { at }

const bell: List<Mark> = [
  :shaded("~-21,34 -13,27 -13,8 -7,0 7,0 13,8 13,27 21,34", 90.0),
  :bold("-22,35 22,35 | 0,0 0,-7"),
  :dots("0,39"),
]

const window: List<Mark> = [:shaded("~-6,26 -6,8 -5,3 0,-4 5,3 6,8 6,26", 45.0)]

const marks: List<Mark> = [
  :at("384,0", [
    :shaded("-44,64 0,26 44,64", 0.0),
    :bold("0,26 0,10 | -6,16 6,16"),
    :ribbon("-62,70 62,70"),
    :at("0,82", bell),
    :paired([
      :ribbon("52,75 52,112 | 52,143 52,226"),
      :scale("20,139 56,139 | ~18,226 18,204 14,192 0,184"),
      :fine("@0,98 74,74 -12,12 | @0,98 81,81 -15,15 | @0,98 88,88 -18,18"),
    ]),
    :roundels("0,168"),
  ]),
  :shaded("128,150 150,128 306,128 306,150", 60.0),
  :bold("150,128 150,110 | 144,116 156,116"),
  :ribbon("140,168 140,226"),
  :at("184,172 232,172 280,172", window),
  :scale("166,224 296,224"),
  :suns("70,128"),
  :fine("~214,66 220,59 226,66 | ~226,66 232,59 238,66"),
  :fine("~256,44 262,37 268,44 | ~268,44 274,37 280,44"),
  :stars("140,44 486,40 500,170 60,196"),
  :at("90,298 210,298 330,298 450,298", [:sized(0.6, bell)]),
]

pub fn leaf() -> Leaf {
  var rng = random.new(5)
  Leaf {
    course: Course {
      home: spot(40, 274),
      initial: initial_at(24),
      color_spots: [spot(170, 282), spot(70, 113), spot(384, 130)],
    },
    newest: lines([22.0, 56.0], 98.0, 514.0, edit rng)
      + lines([89.0, 122.0], 26.0, 514.0, edit rng)
      + lines([213.0], 26.0, 514.0, edit rng)
      + lines([290.0, 320.0], 26.0, 514.0, edit rng),
    middle: columns(spaced(126.0, 48.0, 9), 14.0, 134.0, edit rng)
      + columns(spaced(78.0, 48.0, 10), 210.0, 326.0, edit rng),
    oldest: drawn(marks, edit rng),
    patches: worn_once(at(246.0, 254.0), 90.0, 92.0) + worn_twice(at(440.0, 176.0), 52.0, 104.0),
  }
}
